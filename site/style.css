@import "stet/look";

@palette { color: #9a4a1c }

:root {
  --paper: #f8efd9;
  --ink: #3d2c22;
  --faded-ink: #735b47;
  --rust: #9a4a1c;
  --rule: #dccaa3;
  --font-sans: "Iowan Old Style", "Palatino Linotype", Palatino, Georgia, "Liberation Serif", serif;
  --font-heading: var(--font-sans);
  --font-size: 17px;
  --radius: 8px;
}

main { color: var(--ink); outline: none }
h1, h2, p { margin: 0 }

.paper {
  background: var(--paper);
  border-radius: 12px;
  box-shadow: 0 4px 18px rgb(61 44 34 / 0.25);
}

button:not(.primary, .ghost) { background: #ebdcb6; color: var(--ink) }
button:not(.primary):enabled:hover { background: var(--rule) }

.eyebrow {
  color: var(--rust);
  font-size: 0.8rem;
  letter-spacing: 0.14em;
  text-transform: uppercase;
}

#memory { color: var(--rust); font-style: italic }

/* The picture */

.scenery {
  position: fixed;
  inset: 0;
  width: 100%;
  height: 100%;
  touch-action: none;
  -webkit-user-select: none;
  user-select: none;
}

/* While the page is zoomed in, a finger on the picture has to be able to zoom it back out. */
.scenery.pinched { touch-action: auto }

.pinch-notice {
  position: fixed;
  translate: -50% -50%;
  padding: 0.7rem 1.2rem;
  white-space: nowrap;
  pointer-events: none;
}

/* The welcome card keeps clear of the middle of the picture, where the bird is. */

.welcome {
  position: fixed;
  bottom: min(5vw, 6vh);
  left: min(5vw, 6vh);
  display: grid;
  gap: 0.8rem;
  width: min(26rem, 39vw);
  max-height: 88dvh;
  overflow-y: auto;
  padding: 1.75rem;
}

.welcome h1 { font-size: 2.9rem; line-height: 1 }
.welcome button { position: sticky; bottom: 0; margin-top: 0.25rem }

.instructions {
  display: grid;
  gap: 0.3rem;
  margin: 0;
  padding: 0.8rem 0 0;
  border-top: 1px solid var(--rule);
  color: var(--faded-ink);
  font-size: 0.95rem;
  list-style: none;
}

.instructions kbd { border-color: var(--faded-ink); color: var(--ink) }
.instructions kbd + kbd { margin-left: 0.2rem }

@media (pointer: coarse) {
  .for-keys { display: none }
}

@media (max-width: 760px), (max-height: 560px) {
  .welcome { gap: 0.45rem; padding: 1rem; font-size: 0.95rem; line-height: 1.3 }
  .welcome h1 { font-size: 1.6rem }
  .instructions { padding-top: 0.45rem; font-size: 0.85rem }
}

@media (orientation: portrait) {
  .welcome { inset: 0.75rem 0.75rem auto; width: auto; max-width: 36rem; margin: auto }
}

@media (orientation: portrait) and (max-height: 700px) {
  .welcome { gap: 0.3rem; padding-block: 0.7rem }
}

/* The overlay lets presses through to the picture, except on its buttons. */

.bar {
  position: fixed;
  inset: 0.75rem 0.75rem auto;
  display: flex;
  justify-content: space-between;
  gap: 0.5rem;
  pointer-events: none;
}

.progress { display: flex; align-items: center; gap: 0 0.6rem; padding: 0.3rem 0.9rem }
.progress span { color: var(--faded-ink); font-style: italic; white-space: nowrap }

.tools { display: flex; align-items: center; padding: 0.25rem; pointer-events: auto }
.tools button { color: var(--ink) }
.tools button[aria-pressed="true"], .tools button[aria-pressed="true"]:enabled:hover { background: var(--rust); color: var(--paper) }

.count {
  min-width: 1.5em;
  border-radius: 1em;
  background: var(--rust);
  color: var(--paper);
  font-size: 0.85rem;
  line-height: 1.5;
}

@keyframes swell { from { scale: 1.8 } }

@media (prefers-reduced-motion: no-preference) {
  .count { animation: swell 0.6s ease-out }
}

.caption {
  position: fixed;
  inset: auto 0.75rem 1rem;
  width: fit-content;
  margin: auto;
  padding: 0.5rem 1.2rem;
  line-height: 1.35;
  text-align: center;
  pointer-events: none;
}

#supplies { font-size: 0.85rem; font-variant-numeric: tabular-nums }
#whereabouts { color: var(--faded-ink); font-size: 0.85rem; font-style: italic }

/* Five buttons have to fit beside the distance. */
@media (max-width: 800px) {
  .tools .wide-only { display: none }
}

@media (max-width: 560px) {
  .progress { flex-direction: column; align-items: start; justify-content: center; line-height: 1.1 }
  .progress span { font-size: 0.8rem }
  .tools button { padding-inline: 0.55rem }
}

@media (max-width: 359px) {
  .bar { gap: 0.25rem }
  .progress { padding-inline: 0.45rem }
  .tools button { gap: 0.2rem; padding-inline: 0.36rem }
}

@media (max-height: 700px) {
  .caption { bottom: 0.3rem; padding-block: 0.3rem; font-size: 0.95rem; line-height: 1.25 }
}

/* In a short window the caption is one row, so it can't cover an animal that counts as in view. */
@media (max-height: 560px) {
  .caption {
    bottom: 0.2rem;
    display: flex;
    align-items: center;
    gap: 0.6rem;
    padding: 0.2rem 0.8rem;
    font-size: 0.85rem;
    line-height: 1.15;
  }
}

/* At the nest, the buttons go in the top corners, to leave the nest and the ground in the clear. */

.chores {
  position: fixed;
  inset: 3.9rem 0.75rem auto;
  display: flex;
  gap: 0.3rem;
}

.chores button { gap: 0.3rem; padding-inline: 0.55rem; font-size: 0.85rem; white-space: nowrap; pointer-events: auto }
.chores button:nth-child(3) { margin-left: auto }
.chores button:disabled { opacity: 0.55 }
.chores .back { touch-action: none; -webkit-touch-callout: none; -webkit-user-select: none; user-select: none }
.chores kbd { border-color: var(--faded-ink); color: var(--ink) }

/* A touch screen has taller buttons, but they can't come more than 30% of the way down. */
@media (pointer: coarse) {
  .chores { top: 4.2rem }
  .chores button { min-height: min(2.75rem, 30.5dvh - 4.2rem); padding-block: 0 }
}

@media (max-width: 440px) {
  .chores kbd { display: none }
}

/* Where there's room under the picture, they go with the caption, and stay put as its words change. */
@media (min-height: 701px) and (min-width: 900px), (min-height: 640px) and (max-aspect-ratio: 2/3) {
  .discovery { display: flex; align-items: center; gap: 0.4rem 1rem; width: auto; max-width: 54rem; padding-inline: 0.7rem }
  .discovery > :first-child { flex: auto }
  .chores { position: static }
  .chores button { flex: auto; font-size: 0.95rem }
}

@media (min-height: 640px) and (max-aspect-ratio: 2/3) {
  .discovery { flex-direction: column; align-items: stretch; max-width: 30rem; font-size: 0.95rem; line-height: 1.25 }
}

/* The journal */

dialog { background: var(--paper); color: var(--ink) }

.tally { color: var(--faded-ink) }

.sightings { display: grid; gap: 0.5rem; margin: 0; padding: 0; list-style: none }
.sightings li { display: flex; align-items: center; gap: 0.8rem; margin: 0; line-height: 1.3 }
.sightings canvas { flex: none; width: 3.4rem; height: auto; border-radius: 8px; background: #d9c27f }
.sightings div { display: flex; flex-wrap: wrap; align-items: baseline; gap: 0 0.5rem }
.sightings small { color: var(--faded-ink); font-size: 0.85rem }
.sightings p { width: 100%; font-size: 0.95rem; font-style: italic }

/* The ending */

.ending {
  --zoom-strip: 2.6rem;
  display: grid;
  grid-template-columns: minmax(0, calc(100dvh - 3rem - var(--zoom-strip))) 27rem;
  justify-content: center;
  align-content: center;
  align-items: center;
  gap: 1.5rem;
  min-height: 100dvh;
  padding: 1.5rem;
  background: radial-gradient(circle at 35% 30%, #6b4a33, #33241d);
}

.map { box-shadow: 0 8px 30px rgb(0 0 0 / 0.4) }

/* The zoom buttons get a strip of their own under the sheet, so they cover none of its ink. */
.map canvas { display: block; width: 100%; height: auto; padding-bottom: var(--zoom-strip); background: var(--paper) }

.report {
  display: flex;
  flex-direction: column;
  gap: 0.7rem;
  max-height: calc(100dvh - 3rem);
  padding: 1.4rem;
}

.report h1 { font-size: 1.6rem; line-height: 1.1; outline: none }
.report .sightings { overflow-y: auto }
.report .row { --gap: 0.4rem; margin-top: 0.3rem }
.report .row button { flex: auto; padding-inline: 0.6rem }

.haul, .figures {
  display: flex;
  justify-content: space-between;
  gap: 0.5rem;
  margin: 0;
  padding: 0.6rem 0;
  border-block: 1px solid var(--rule);
}

.haul { padding-bottom: 0; border-bottom: none }
.haul dt, .figures dt { color: var(--faded-ink); font-size: 0.8rem }
.haul dd, .figures dd { margin: 0; font-size: 1.25rem }

/* In a small window the report goes under the map, which leaves room for its heading. */
@media (max-width: 900px), (max-height: 560px) {
  .ending { grid-template-columns: minmax(0, 44rem); gap: 0.75rem; padding: 0.75rem }
  .map { justify-self: center; width: min(100%, 100dvh - 11rem) }
  .report { max-height: none; padding: 1rem }
}

/* If it's also wide, the report goes beside the map, and scrolls by itself. */
@media (min-aspect-ratio: 4/3) and (max-width: 900px), (min-aspect-ratio: 4/3) and (max-height: 560px) {
  .ending { grid-template-columns: min(100dvh - 1.5rem - var(--zoom-strip), 50vw) minmax(0, 27rem) }
  .map { width: 100% }
  .report { max-height: calc(100dvh - 1.5rem); overflow-y: auto }
  .report .sightings { overflow-y: visible }
  .report .row { position: sticky; bottom: -1rem; margin-bottom: -1rem; padding-block: 0.5rem; background: var(--paper) }
}
