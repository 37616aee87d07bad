.water {
  user-select: none;
}

.lane {
  display: grid;
  grid-template-columns: var(--gutter) repeat(32, minmax(0, 1fr));
  height: clamp(22px, 6vh - 20px, 44px);
}

.note-name {
  position: sticky;
  left: 0;
  z-index: 2;
  align-content: center;
  padding-right: 0.9rem;
  font-weight: 700;
  text-align: right;
}

.spot {
  position: relative;
  height: 100%;
  min-height: 0;
  padding: 0;
  border-radius: 0;
  background: radial-gradient(circle, rgb(255 255 255 / 0.2) 1.2px, transparent 2px);
  cursor: pointer;
}

.spot.downbeat {
  box-shadow: inset 1px 0 rgb(255 255 255 / 0.16);
}

.spot:hover {
  background: radial-gradient(closest-side, rgb(255 255 255 / 0.35) 70%, transparent 80%);
}

.spot.marked { background-color: rgb(255 122 102 / 0.24) }

.spot.lit { background-color: rgb(255 244 190 / 0.22) }

.spot:focus-visible {
  outline: 2px solid white;
  outline-offset: -2px;
}

.swimmer {
  position: absolute;
  inset: 0 -4%;
  z-index: 1;
  display: grid;
  align-content: center;
  pointer-events: none;
  transition: scale 0.5s;
  animation: bob 1.4s ease-in-out infinite alternate;
}

/* A lantern fish and the regular fish share a beat, and this one won't sound next time. */
.swimmer.away { opacity: 0.45 }

.sounding .swimmer {
  scale: 1.35;
  transition: none;
}

.swimmer small {
  position: absolute;
  top: -0.5rem;
  right: -0.3rem;
  color: var(--sun);
  font-size: 0.7rem;
  font-weight: 700;
}

@keyframes bob {
  from { translate: 0 -1.5px }
  to { translate: 0 1.5px }
}

@media (pointer: coarse) {
  .lane { height: 2.2rem }
}

@media (width < 1120px) {
  .note-name { background: #0a5f82 }
}
