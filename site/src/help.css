p { color: var(--soot) }
.losses { padding: 0.5rem 1rem; border-radius: var(--radius); background: var(--plaster); list-style: none }
.losses b { margin-right: 0.5rem; color: var(--red) }
