@import "stet/look";

@palette { color: #a8351f; gray: warm }

:root {
  --plaster: #f8eed8;
  --gold: #f0c25a;
  --secondary: light-dark(#f5e8c8, #332b27);
  --accent: light-dark(#f5e8c8, #332b27);
  --popover: light-dark(#fffaee, #241e1b);
  --red: #a8351f;
  --soot: #2b211f;
  --blueprint: #123c69;
  --radius: 6px;
  --font-heading: "Iowan Old Style", "Palatino Linotype", Palatino, Georgia, serif;
}

main {
  display: flex;
  flex-direction: column;
  min-height: 100dvh;
  background: var(--plaster);
  color: var(--soot);
}

main > header {
  display: flex;
  flex-wrap: wrap;
  align-items: center;
  gap: 0.25rem 0.5rem;
  padding: 0.5rem 1rem;
}

main > header > [aria-pressed="true"] { background: var(--gold) }
main > header > .draft:disabled { background: var(--blueprint); color: white; opacity: 1 }

h1 {
  margin: 0 auto 0 0;
  color: var(--red);
  font-size: 1.6rem;
  letter-spacing: 0.01em;
}

.stage {
  position: relative;
  flex: 1;
  min-height: 15rem;
}

.stage canvas {
  position: absolute;
  inset: 0;
  width: 100%;
  height: 100%;
  touch-action: none;
}

#moving { outline-offset: -3px }

.tally {
  display: flex;
  gap: 1rem;
  margin: 0 0.75rem 0 0;
  padding: 0;
  list-style: none;
  font-family: var(--font-heading);
  font-size: 1.1rem;
  font-variant-numeric: tabular-nums;
  white-space: nowrap;
}

.tally li { margin: 0 }

.toasts { --toasts-inset: 7.5rem 1rem auto auto }

/* This keeps the bar to one line in a narrow laptop window. */
@media (max-width: 74rem) {
  main > header { column-gap: 0.25rem }
  main > header > .ghost { padding-inline: 0.4rem }
  h1 { font-size: 1.35rem }
  .tally { gap: 0.75rem; font-size: 1rem }
}

/* On a phone, the title shares a line with the menu, and the tally with the other buttons. */
@media (max-width: 40rem) {
  main > header { display: grid; grid-template-columns: 1fr repeat(4, auto); gap: 0; padding-block: 0.4rem 0.1rem }
  main > header > .palace-menu { grid-area: 1 / 2 / 2 / 6 }
  h1 { font-size: 1.2rem }
  main > header > .ghost { padding-inline: min(2.2vw, 0.75rem) }
  main > header > .draft svg { display: none }
  .tally { gap: min(2vw, 0.6rem); margin: 0; font-size: min(3.6vw, 0.9rem) }
}

/* A draft's band leaves the picture shorter, so on a small phone the zoom buttons go up in the sky. */
@media (orientation: portrait) and (max-height: 44rem) {
  .drafting .stage { min-height: 11rem }
  .drafting .stage .zoomable-buttons { inset: 0.25rem 0.25rem auto auto }
}

/* A short picture has no room for the zoom buttons below the east wing, so they stand beside it. */
@media (orientation: landscape) and (max-height: 44rem) {
  .stage { margin-right: 3.25rem }
  .stage .zoomable-buttons { inset: auto auto 0.25rem 100%; flex-direction: column; align-items: center; width: 3.25rem }
}

/* With a draft's band, that can be so in a taller window too. */
@media (orientation: landscape) {
  .drafting .stage { min-height: 7rem; margin-right: 3.25rem; box-shadow: 3.25rem 0 var(--blueprint) }
  .drafting .stage .zoomable-buttons { inset: auto auto 0.25rem 100%; flex-direction: column; align-items: center; width: 3.25rem }
}

/* On a sideways phone each bar is one low row, and news only covers words. */
@media (orientation: landscape) and (max-height: 36rem) {
  main > header { display: flex; flex-wrap: nowrap; gap: 0 0.25rem; padding: 0.1rem 0.5rem }
  main > header .wide-only { display: none }
  main > header > .ghost { padding-inline: 0.6rem }
  main > header > .draft svg { display: none }
  h1 { font-size: clamp(0.9rem, 2.6vw, 1.3rem); line-height: 1.1 }
  .tally { gap: 0.6rem; margin: 0 0.25rem 0 0; font-size: 0.9rem }
  .stage { min-height: 9rem }

  .toasts { --toasts-inset: 0 auto auto 0; width: calc(100vw - 19rem); max-height: 5.25rem !important; padding: 0; overflow-y: auto }
  .toast { width: auto; min-height: 0; margin: 0; padding: 0 0.6rem; font-size: 0.8rem; line-height: 1.2 }
  #notices { inset: auto 0.25rem 0.25rem auto; width: 36vw; margin: 0; padding: 0; translate: none; transform: none }
  #notices p { padding: 0.3rem 0.6rem; font-size: 0.8rem; line-height: 1.2 }
}
