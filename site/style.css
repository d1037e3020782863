@import "stet/look";

@palette { color: #9a4a1c }

:root {
  --paper: #f8efd9;
  --ink: #3d2c22;
  --faded-ink: #735b47;
  --rust: #9a4a1c;
  --rule: #dccaa3;
  --font-sans: "Iowan Old Style", "Palatino Linotype", Palatino, Georgia, "Liberation Serif", serif;
  --font-heading: var(--font-sans);
  --font-size: 17px;
  --radius: 8px;
}

main { color: var(--ink); outline: none }
h1, h2, p { margin: 0 }

.paper {
  background: var(--paper);
  border-radius: 12px;
  box-shadow: 0 4px 18px rgb(61 44 34 / 0.25);
}

.eyebrow {
  color: var(--rust);
  font-size: 0.8rem;
  letter-spacing: 0.14em;
  text-transform: uppercase;
}

/* The picture */

.scenery {
  position: fixed;
  inset: 0;
  width: 100%;
  height: 100%;
  touch-action: none;
  -webkit-user-select: none;
  user-select: none;
}

/* The welcome card keeps clear of the middle of the picture, where the bird is. */

.welcome {
  position: fixed;
  bottom: min(5vw, 6vh);
  left: min(5vw, 6vh);
  display: grid;
  gap: 0.8rem;
  width: min(26rem, 39vw);
  max-height: 88dvh;
  overflow-y: auto;
  padding: 1.75rem;
}

.welcome h1 { font-size: 2.9rem; line-height: 1 }

.instructions {
  display: grid;
  gap: 0.3rem;
  margin: 0;
  padding: 0.8rem 0 0;
  border-top: 1px solid var(--rule);
  color: var(--faded-ink);
  font-size: 0.95rem;
  list-style: none;
}

.instructions kbd + kbd { margin-left: 0.2rem }

@media (pointer: coarse) {
  .for-keys { display: none }
}

@media (max-width: 760px), (max-height: 560px) {
  .welcome { gap: 0.45rem; padding: 1rem; font-size: 0.95rem; line-height: 1.3 }
  .welcome h1 { font-size: 1.6rem }
  .instructions { padding-top: 0.45rem; font-size: 0.85rem }
}

@media (orientation: portrait) {
  .welcome { inset: auto 0.75rem 0.75rem; width: auto; max-width: 36rem; margin: auto }
}

/* The overlay lets presses through to the picture, except on its buttons. */

.bar {
  position: fixed;
  inset: 0.75rem 0.75rem auto;
  display: flex;
  justify-content: space-between;
  gap: 0.5rem;
  pointer-events: none;
}

.progress { display: flex; align-items: center; gap: 0 0.6rem; padding: 0.3rem 0.9rem }
.progress span { color: var(--faded-ink); font-style: italic; white-space: nowrap }
