@import "stet/look";

@palette { color: #79aee6 }

/* These match the inks in src/paint/pen.stet. */
:root {
  --chalk: #dcefff;
  --copper: #ffb784;
  --mint: #a5f5d2;
  --faint: #9dbde2;
  --rule: #79aee659;
  --radius: 2px;
  --font-size: 14px;
  --font-sans: "Iowan Old Style", "Palatino Linotype", Palatino, Georgia, serif;
  --font-heading: var(--font-sans);
}

html,
body {
  background: #06142b;
}

main {
  display: grid;
  grid-template: minmax(20rem, 1fr) 10rem / minmax(0, 1fr);
  height: 100dvh;
  background: none;
  color: var(--chalk);
}

/* A high-contrast theme can't change what's drawn on a canvas, so it mustn't change its ground. */
canvas {
  forced-color-adjust: none;
}

/* The canvas is clear, and this is the blueprint under it, lit from one corner by the moon. */
#field {
  width: 100%;
  height: 100%;
  cursor: crosshair;
  outline-offset: -3px;
  background:
    linear-gradient(90deg, #79aee60f 1px, transparent 1px) center / 100px 100px,
    linear-gradient(90deg, #79aee608 1px, transparent 1px) center / 20px 20px,
    radial-gradient(130% 130% at 68% 12%, #143766, #0c2548 50%, #06142b);
}

/* This shows only while the keyboard is on the field. */
#keys {
  display: none;
  position: fixed;
  inset: 0.375rem 0 auto;
  width: fit-content;
  margin: 0 auto;
  padding: 0 0.75rem;
  border: 1px solid var(--rule);
  background: #081b38;
  pointer-events: none;
}

#field:focus-visible + #keys {
  display: block;
}

.title-block {
  display: grid;
  grid-template: minmax(0, 1fr) / minmax(0, 5fr) minmax(0, 6fr) minmax(0, 7fr);
  margin: 0 0.5rem 0.5rem;
  border: 3px double var(--rule);
  background: #081b38;

  > section {
    display: grid;
    align-content: space-between;
    gap: 0.25rem;
    padding: 0.5rem 1rem;
  }

  > section + section {
    border-left: 1px solid var(--rule);
  }

  p {
    color: var(--faint);
    line-height: 1.3;
  }

  button:not(.primary),
  input {
    border: 1px solid var(--rule);
    background: transparent;
  }

  button:not(.primary):hover,
  button[aria-pressed="true"] {
    background: #79aee640;
  }
}

h1 {
  font-size: clamp(1rem, 1.45vw, 1.4rem);
  font-weight: 400;
  letter-spacing: 0.12em;
  text-transform: uppercase;
  white-space: nowrap;
}

.mirrored {
  display: inline-block;
  color: var(--copper);
  scale: -1 1;
}

.legend ul {
  display: grid;
  grid-template-columns: 1fr 1fr;
  margin: 0;
  padding: 0;
  list-style: none;
  white-space: nowrap;
}

.legend li {
  margin: 0;
}

.legend b {
  display: inline-block;
  min-width: 3ch;
  font-variant-numeric: lining-nums tabular-nums;
  text-align: right;
}

.forward { color: var(--chalk) }
.backward { color: var(--copper) }
.shrouded { color: var(--faint) }
.lain { color: var(--mint) }

.controls form {
  display: grid;
  grid-template-columns: minmax(0, 1fr) auto auto;
  gap: 0.5rem;
}

.controls .row {
  --gap: 0.5rem;

  flex-wrap: nowrap;

  button {
    flex: auto;
    white-space: nowrap;
  }
}

/* Its height is fixed, so that the buttons stay put as the news changes. */
#news {
  height: 2.7em;
  overflow-y: auto;
  font-style: italic;
}

.title-block > .detail {
  grid-template: minmax(0, 1fr) auto / 10.5rem minmax(0, 1fr);
  gap: 0 0.875rem;
  min-height: 0;
  padding: 0 0.75rem 0 0;
}

#detail {
  grid-row: span 2;
  width: 100%;
  height: 100%;
  border-right: 1px solid var(--rule);
  background: #0f2c55;
  contain: size;
}

.caption {
  padding-top: 0.625rem;
  overflow-y: auto;
  overflow-wrap: anywhere;

  h2 {
    font-size: 1.05rem;
    font-weight: 400;
  }

  .doing {
    margin-bottom: 0.375rem;
    color: var(--chalk);
    font-style: italic;
  }
}

.prompt {
  display: flex;
  align-items: center;
  justify-content: space-between;
  gap: 0.5rem;
  padding-bottom: 0.5rem;
  color: var(--faint);
  line-height: 1.15;

  button {
    flex: none;
  }
}

/* On a smaller screen the page scrolls, and the legend goes above the field. */
@media (width < 66rem) {
  main {
    grid-template: auto max(19rem, 100svh - 17rem) 10rem / repeat(2, minmax(0, 1fr));
    height: auto;
  }

  #field,
  .legend {
    grid-column: 1 / -1;
  }

  .title-block {
    display: contents;
  }

  .legend {
    order: -1;
    border-bottom: 3px double var(--rule);
  }

  .legend ul {
    grid-template-columns: repeat(auto-fit, minmax(9rem, 1fr));
  }

  .controls,
  .detail {
    border-top: 3px double var(--rule);
  }
}

/* On a phone the legend goes last, so that the field, the controls and the detail show together. */
@media (width < 46rem), (width < 66rem) and (height < 36rem) {
  main {
    grid-template: max(19rem, 100svh - 20rem) 9.5rem 10.5rem auto / minmax(0, 1fr);
  }

  .title-block > .controls {
    padding-block: 0.25rem 0.125rem;
  }

  .legend {
    order: 1;
    border-top: 3px double var(--rule);
    border-bottom: 0;
  }

  .title-block > section + section {
    border-left: 0;
  }

  .title-block > .detail {
    grid-template-columns: 9rem minmax(0, 1fr);
  }
}

/* On an upright phone the prompt goes under the drawing, and the caption runs down beside both.
   Room is kept for a long one, since a page that changed its height could shift under a finger. */
@media (width < 36rem) {
  main {
    grid-template-rows: max(19rem, 100svh - 20rem) 9.5rem auto auto;
  }

  .title-block > .detail {
    grid-template-rows: 10.25rem 1fr;
    min-height: 19rem;
  }

  #detail {
    grid-row: 1;
  }

  .caption {
    grid-row: span 2;
    align-self: start;
    overflow-y: visible;
  }

  .prompt {
    flex-direction: column;
    align-items: start;
    justify-content: start;
    padding: 0.75rem 0 0.5rem 1rem;
    border-top: 1px solid var(--rule);
  }
}

/* A phone on its side has room for just the field, one row of controls and the news. */
@media (36rem <= width < 66rem) and (height < 36rem) {
  main {
    grid-template: 19rem auto 10.5rem auto / minmax(0, 1fr);
  }

  .title-block > .controls {
    grid-template-columns: minmax(0, 1fr) auto;
    gap: 0.125rem 0.5rem;
  }

  #news {
    grid-column: 1 / -1;
    height: auto;
  }
}

/* Where the controls are short of width, the buttons give up room to the sentence. */
@media (width < 22rem), (36rem <= width < 44rem) and (height < 36rem) {
  .controls button {
    padding-inline: 0.5rem;
  }

  .controls svg {
    display: none;
  }
}
