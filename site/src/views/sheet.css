.sheet { --gap: 1.1rem; outline: none }
.sheet > header { flex-wrap: nowrap; align-items: start }
.field { display: grid; gap: 0.4rem }
h3 { font-family: var(--font-sans); font-size: 0.9rem }
