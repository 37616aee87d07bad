@import "stet/look";

@palette { color: #19b5c9 }

:root {
  --radius: 10px;
  --font-size: 14px;
  --font-heading: ui-rounded, "SF Pro Rounded", Nunito, "Trebuchet MS", var(--font-sans);

  --abyss: #062a3f;
  --foam: #eafcff;
  --mist: #a9d6e2;
  --sun: #ffd968;
  --coral: #ff7a66;
  --calm: #6fe3c1;

  /* The width of the column of labels beside the water, which the strip lines up with. */
  --gutter: 4rem;
}

/* The look's controls and popups take the colors of the water, in place of its grays. */
@media screen {
  .reef {
    --background: #08364f;
    --popover: #08364f;
    --card: #08364f;
    --secondary: #14536f;
    --muted: #14536f;
    --accent: #1a617f;
    --border: #24647f;
    --input: #62a0b5;
    --muted-foreground: var(--mist);
  }
}

body {
  margin: 0;
  background: var(--abyss);
}

.reef {
  display: flex;
  flex-direction: column;
  overflow-x: clip;
  color: var(--foam);
  background: linear-gradient(#0b7892, #0a5f82 14rem, #0a4a6e 26rem);
}

/* The chart has three figures beside each lap. */
.reef.charted { --gutter: 7.2rem }

/* A tooltip lies over the next rows of the chart, and mustn't catch the mouse on its way to them. */
.reef.charted .floating-panel:has([role="tooltip"]) { pointer-events: none }

/* Each reaction's color, in the strip, the chart, their legend and a picked cell's offers. */
.is-rest { --tone: var(--mist) }
.is-relax, .is-accept { --tone: var(--calm) }
.is-flinch { --tone: var(--sun) }
.is-snap { --tone: var(--coral) }

.side-panels {
  display: grid;
  gap: 0.6rem;
}

.panel {
  z-index: 1;
  display: grid;
  grid-template-columns: minmax(0, 1fr);
  gap: 0.55rem;
  padding: 0.8rem 1rem;
  border: 1px solid rgb(255 255 255 / 0.12);
  border-radius: 14px;
  outline: none;
  background: rgb(6 42 63 / 0.93);
  box-shadow: 0 8px 24px rgb(4 28 46 / 0.25);
}

.panel header {
  display: flex;
  gap: 0.5rem;
  align-items: center;
  justify-content: space-between;
}

.panel :is(h2, p) { margin: 0 }

.panel h2 { font-size: 1.05rem }

.slider {
  display: flex;
  gap: 0.6rem;
  align-items: center;
  white-space: nowrap;
}

.slider input {
  flex: 1;
  min-width: 0;
}

.slider output {
  min-width: 3ch;
  font-variant-numeric: tabular-nums;
}

@media (width < 1120px) {
  :root { --gutter: 3.3rem }
}

@media (prefers-reduced-motion: reduce) {
  *, ::before, ::after {
    animation: none !important;
    transition: none !important;
  }
}
