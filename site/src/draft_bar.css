/* There's room for the longest words, so that the picture doesn't move as they change. */
.draft-bar {
  display: flex;
  align-items: center;
  gap: 1rem;
  min-height: 3.6rem;
  padding: 0 1rem;
  border-top: 1px solid #9fd0f0;
  background: var(--blueprint);
  color: #f2f9ff;
}

.words { flex: 1; line-height: 1.3 }
.words p { margin: 0 }
.words strong { font-family: var(--font-heading); font-size: 1.2em; line-height: 1 }
.verdict { color: #c4e2f7 }
.obstacle { color: #ffd2a8; font-weight: 600 }

.buttons { display: flex; gap: 0.4rem }
.buttons button { border: 1px solid #7fb2d9; background: none; color: inherit }
.buttons button:hover:enabled { background: rgb(255 255 255 / 0.16) }
.buttons button:focus-visible { outline-color: white }
.buttons .build { border-color: var(--gold); background: var(--gold); color: var(--soot); font-weight: 600 }
.buttons .build:hover:enabled { background: #ffd95e }

@media (max-width: 64rem) {
  .draft-bar { font-size: 0.82rem }
  .words { line-height: 1.2 }
  .buttons span { display: none }
}

@media (max-width: 40rem) {
  .draft-bar { flex-direction: column; align-items: stretch; gap: 0.15rem; min-height: 7.75rem; padding: 0.25rem 0.6rem 0.35rem; font-size: min(3.4vw, 0.82rem) }
  .buttons button { flex: 1; padding-inline: 0.4rem; font-size: 0.9rem }
  .buttons span { display: inline }
}

@media (max-width: 40rem) and (max-height: 44rem) {
  .draft-bar { min-height: 6.1rem; padding-block: 0.15rem 0.25rem; font-size: 0.7rem }
  .words { line-height: 1.1 }
  .buttons button { min-height: 2.25rem; padding-block: 0; font-size: 0.8rem }
}

@media (orientation: landscape) and (max-height: 36rem) {
  .draft-bar { flex-direction: row; align-items: center; gap: 0.5rem; min-height: 2.6rem; padding: 0 0.5rem; font-size: clamp(0.66rem, 1.75vw, 0.8rem) }
  .words { line-height: 1.1 }
  .words strong { font-size: 1.05em }
  .buttons { gap: 0.25rem }
  .buttons button { flex: none; min-height: 2.25rem; padding: 0 0.55rem; font-size: 0.8rem }
  .buttons span { display: none }
}
