.herald {
  display: flex;
  align-items: center;
  justify-content: space-between;
  gap: 1rem;
  min-height: 3.6rem;
  padding: 0.35rem 1rem;
  border-bottom: 3px solid var(--gold);
  background: var(--red);
  color: #fff7e4;
}

.herald p { margin: 0; line-height: 1.3 }
.herald strong { margin-right: 0.25em; font-family: var(--font-heading); font-size: 1.2em }
.herald button { flex: none; background: var(--gold); color: var(--soot); font-weight: 600 }
.herald button:hover { background: #ffd95e }
.herald button:focus-visible { outline-color: white }

.list small { white-space: normal }
.progress { flex: none; white-space: nowrap }

.herald .progress {
  margin-left: 0.25em;
  padding: 0.1em 0.6em;
  border-radius: 1em;
  background: rgb(0 0 0 / 0.28);
}

@media (max-width: 40rem) {
  .herald { gap: 0.5rem; min-height: 5.4rem; font-size: 0.82rem }
  .herald button { padding-inline: 0.6rem; font-size: inherit }
}

@media (orientation: landscape) and (max-height: 36rem) {
  .herald { gap: 0.5rem; min-height: 2.9rem; padding: 0.1rem 0.5rem; font-size: 0.8rem }
  .herald button { min-height: 2.25rem; padding: 0 0.6rem; font-size: inherit }
}
