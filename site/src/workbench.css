.workbench {
  display: flex;
  flex-wrap: wrap;
  align-items: center;
  justify-content: center;
  gap: 0.4rem 1.5rem;
  padding: 0.6rem 1rem;
}

.tools {
  display: grid;
  flex: 0 1 37rem;
  grid-auto-columns: minmax(min-content, 1fr);
  grid-auto-flow: column;
}

.tool, .mirror {
  position: relative;
  display: flex;
  flex-direction: column;
  align-items: center;
  justify-content: start;
  gap: 0.3rem;
  padding: 0.45rem 0.1rem 0.3rem;
  border-radius: var(--radius);
  font-size: clamp(0.6rem, 2.5vw, 0.85rem);
  white-space: nowrap;
}

.tool:hover, .mirror:hover, .mirror[aria-expanded="true"] { background: #ecdcb8 }
.tool[aria-pressed="true"] { background: var(--red); color: white }

.emblem {
  display: grid;
  place-items: center;
  width: min(100%, 3.9rem, 9.5vw);
  height: auto;
  aspect-ratio: 6 / 5;
  border-radius: 3px;
  background: #eadab4;
  color: #6b4028;
}

.emblem :global(svg) { width: 1.6rem; height: 1.6rem }

.spare {
  position: absolute;
  top: 0;
  right: 0;
  padding: 0 0.4em;
  border-radius: 1em;
  background: var(--soot);
  color: white;
  font-size: 0.7rem;
}

/* The height is fixed, so that the picture doesn't move as the words change. */
.readout {
  flex: 1 1 24rem;
  max-width: 44rem;
  height: 5.6rem;
  overflow-y: auto;
  line-height: 1.35;
}

.readout h2 { margin: 0.2rem 0; font-size: 1.15rem }
.readout p { margin: 0; font-size: 0.9rem }
.refusal { color: var(--red); font-weight: 600 }
.readout small { font-size: 0.9rem; font-style: italic; font-weight: normal }

@media (max-width: 40rem) {
  .workbench { padding-inline: 0.5rem }
}

@media (orientation: landscape) and (max-height: 36rem) {
  .workbench { flex-wrap: nowrap; gap: 0.5rem; padding: 0.15rem 0.5rem }
  .tools { flex: 0 0 min(60vw, 28rem) }
  .tool, .mirror { gap: 0.15rem; padding-block: 0.3rem 0.15rem; font-size: clamp(0.6rem, 1.5vw, 0.75rem) }
  .emblem { width: min(100%, 2.7rem, 6vw) }
  .choice { min-height: 2rem; padding-block: 0 }
  .readout { height: 4.1rem; line-height: 1.2 }
  .readout h2 { margin: 0.1rem 0; font-size: 0.9rem }
  .readout p, .readout small { font-size: 0.75rem }
}
