@import "stet/look";

@palette { color: #19b5c9 }

:root {
  --radius: 10px;
  --font-size: 14px;
  --font-heading: ui-rounded, "SF Pro Rounded", Nunito, "Trebuchet MS", var(--font-sans);

  --abyss: #062a3f;
  --foam: #eafcff;
  --mist: #a9d6e2;
  --sun: #ffd968;
  --coral: #ff7a66;
  --calm: #6fe3c1;

  /* The width of the column of labels beside the water, which the gauge lines up with. */
  --gutter: 4rem;
}

body {
  margin: 0;
  background: var(--abyss);
}

.reef {
  display: flex;
  flex-direction: column;
  min-height: 100dvh;
  overflow-x: clip;
  color: var(--foam);
  background: linear-gradient(#0b7892, #0a5f82 14rem, #0a4a6e 26rem);
}

.score { padding-right: 1rem }

@media (prefers-reduced-motion: reduce) {
  *, ::before, ::after {
    animation: none !important;
    transition: none !important;
  }
}
