@import "stet/look";

@palette { color: #f7e58b; gray: neutral }

:root {
  --slate: #1d2728;
  --pale-slate: #243030; /* Lists and dialogs. */
  --graphite: #66736f; /* The edges of controls, and a rest among the next beats. */
  --chalk: #f3f0e6;
  --dust: #b3bfba;
  --yolk: #f7d774;
  --ember: #ff8a3d;
  --frost: #a9dcff;
  --font-sans: "Iowan Old Style", "Palatino Linotype", Palatino, Georgia, "Liberation Serif", serif;
  --font-heading: var(--font-sans);
  --font-size: 1.0625rem;
}

html, body { background: var(--slate) }

main {
  display: grid;
  grid-template: "telling stage choices" auto "memory stage choices" min-content "gauges stage choices" auto / 16.5rem minmax(0, 100dvh) 16.5rem;
  align-items: center;
  justify-content: center;
  gap: 1.3rem .5rem;
  min-height: 100dvh;
  padding: .5rem 1.5rem;
  overflow-x: clip;
  background: var(--slate);
  color: var(--chalk);
}

.telling { grid-area: telling; align-self: end; display: grid; gap: .8rem }
.memory { grid-area: memory }
.gauges { grid-area: gauges; align-self: start; display: grid; gap: 1.1rem }
.choices { grid-area: choices; display: grid; gap: 1.1rem }
.stage { grid-area: stage }

main.replaying::after { content: ""; position: fixed; inset: 0; z-index: 4; border: 3px solid var(--frost); pointer-events: none }

/* Specks of slate over the drawing make its lines look like chalk. A filter would do that too, but
   would have to run again on every frame. */
.stage, h1 { position: relative }
.stage::after, h1::after {
  content: "";
  position: absolute;
  inset: 0;
  background: url(./grain.svg);
  opacity: .6;
  pointer-events: none;
  will-change: transform;
}

h2 { margin: 0 0 .4rem; font-size: 1.1rem; font-style: italic; font-weight: 400; color: var(--dust) }

button, select { border-radius: 14px 6px 12px 7px / 7px 13px 6px 12px }
button.primary { min-height: 3rem; background: var(--yolk); color: var(--slate); font-size: 1.25rem; font-weight: 700 }
.transport { display: flex; gap: .6rem }
.transport .primary { flex: 1 }

/* The egg stays in the middle of the window, even if the column beside it grows too long for that. */
@media not (max-width: 68rem) {
  .stage { align-self: start; top: max(50dvh - .5rem, 16rem); translate: 0 -50% }

  /* Nor does it move when that brings on a scroll bar, which takes its room from the padding. */
  main { padding-right: calc(1.5rem - (100vw - 100%)) }

  /* Even at its longest, that column has to fit a window that's 800 high. */
  main.crowded, .crowded .gauges { row-gap: .8rem }
}

@media (max-width: 68rem) {
  main {
    grid-template: "telling telling" "stage stage" "memory choices" auto "gauges choices" 1fr / minmax(0, 22rem) minmax(0, 22rem);
    align-items: start;
    align-content: start;
    gap: .8rem 2.5rem;
    padding: 1rem 1rem 2rem;
    --above-board: 11rem;
  }

  main.replaying {
    grid-template: "telling telling" "memory memory" "stage stage" "gauges choices" / minmax(0, 22rem) minmax(0, 22rem);
    --above-board: 19rem;
  }

  .telling { grid-template-columns: 2fr 3fr; align-items: center; gap: .6rem 1.2rem; --narration-height: 4.05em }
  .telling h1 { grid-row: span 2 }
  .telling .alert { grid-column: 1 / -1 }
}

/* A phone, held either way. The title and Play stay in a bar at the top as the rest scrolls. */
@media (max-width: 40rem), (max-width: 68rem) and (max-height: 32rem) {
  :root { --bar-left: 0px; --title-width: 7.5rem; scroll-padding-top: 5rem }
  main { grid-template: "telling" "stage" "memory" "gauges" "choices" / minmax(0, 1fr); padding-top: 4.8rem }

  /* A replay's controls take the place of the words above the egg, so that both are in sight. */
  main.replaying { grid-template: "memory" "stage" "telling" "gauges" "choices" / minmax(0, 1fr) }

  .telling { grid-template-columns: 1fr; font-size: .95rem }
  .telling h1 { position: fixed; top: 2.1rem; left: calc(var(--bar-left) + 1rem); z-index: 3; width: var(--title-width); translate: 0 -50% }
  .transport {
    position: fixed;
    inset: 0 0 auto var(--bar-left);
    z-index: 2;
    padding: .6rem 1rem .6rem calc(var(--title-width) + 1.8rem);
    background: var(--slate);
    box-shadow: 0 .4rem .4rem -.2rem var(--slate);
  }
  .transport .primary { padding-inline: .5rem; font-size: 1.05rem }
  .gauges { grid-template-columns: 1fr 1fr }

  /* The egg fills the width so that a finger fits its cells, even though that crops the wings. */
  .stage { margin-inline: calc(-1rem - 15vw) }
}

/* Held sideways, the egg fills the height and stays put, and the rest scrolls beside it. */
@media (max-width: 68rem) and (max-height: 32rem) and (min-aspect-ratio: 8 / 5) {
  :root { --bar-left: min(100dvh, 46vw); --title-width: min(7.5rem, 15vw) }
  main { grid-template: "telling" "memory" "gauges" "choices" / minmax(0, 1fr); padding-left: calc(var(--bar-left) + 1rem) }
  main.replaying { grid-template: "memory" "telling" "gauges" "choices" / minmax(0, 1fr) }

  .stage {
    position: fixed;
    top: -3dvh;
    left: calc(var(--bar-left) / 2 - 50dvh);
    width: 100dvh;
    margin: 0;
    clip-path: inset(0 calc(50dvh - var(--bar-left) / 2));
    pointer-events: none;
    --note-top: 3.5dvh;
    --note-size: .8rem;
  }
}

@media (prefers-reduced-motion: reduce) {
  .stage * { animation: none !important; transition: none !important }
}

/* A high-contrast theme replaces backgrounds, but not the colors of a drawing. So a drawing keeps the
   slate that it's drawn for, and the title, which is words, takes the theme's color. */
@media (forced-colors: active) {
  .stage, main svg:not(h1 svg, .glyph, .board) { forced-color-adjust: none; border-radius: 7px; background: var(--slate) }
  .waiting-note { forced-color-adjust: auto }
  h1::after { content: none }

  /* The theme has a color of its own for what's locked. */
  main :disabled { opacity: 1 }
}
