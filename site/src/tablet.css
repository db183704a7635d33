.tablet { width: min(42rem, 100vw - 1.5rem); max-width: none }
header { display: flex; align-items: center; justify-content: space-between }
h2 { margin: 0; color: var(--red); font-family: var(--font-heading); font-size: 1.5rem }
