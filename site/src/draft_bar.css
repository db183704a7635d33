/* The height is fixed, so that the picture doesn't move as the words change. */
.draft-bar {
  display: flex;
  align-items: center;
  gap: 1rem;
  height: 3.6rem;
  padding: 0 1rem;
  border-top: 1px solid #9fd0f0;
  background: var(--blueprint);
  color: #f2f9ff;
}

.words { flex: 1; max-height: 100%; overflow-y: auto; line-height: 1.3 }
.words p { margin: 0 }
.words strong { font-family: var(--font-heading); font-size: 1.2em }
.verdict { color: #c4e2f7 }
.obstacle { color: #ffd2a8; font-weight: 600 }

.buttons { display: flex; gap: 0.4rem }
.buttons button { border: 1px solid #7fb2d9; background: none; color: inherit }
.buttons button:hover:enabled { background: rgb(255 255 255 / 0.16) }
.buttons button:focus-visible { outline-color: white }
.buttons .build { border-color: var(--gold); background: var(--gold); color: var(--soot); font-weight: 600 }
.buttons .build:hover:enabled { background: #ffd95e }
