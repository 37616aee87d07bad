<svg xmlns="http://www.w3.org/2000/svg" viewBox="0 0 32 32">
  <rect width="32" height="32" rx="7" fill="#0b5f7c"/>
  <ellipse cx="16" cy="17" rx="12" ry="6" fill="#7a4be0"/>
  <path d="M3 14Q5 4 16 4T29 14l-4-2-4 2-5-2-5 2-4-2ZM3 20l4 2 4-2 5 2 5-2 4 2 4-2Q27 28 16 28T3 20" fill="#fff0dc"/>
  <circle cx="12.5" cy="17" r="2" fill="#fff"/>
  <circle cx="19.5" cy="17" r="2" fill="#fff"/>
</svg>
