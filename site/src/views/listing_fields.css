.listing-fields { --gap: 1.1rem; outline: none }
.listing-fields > header { --gap: 0.5rem }
.name { margin-inline-end: auto }
.reach { flex-basis: 100%; max-width: none; margin: 0 }
.field { display: grid; gap: 0.4rem }
h3 { font-family: var(--font-sans); font-size: 0.9rem }
footer { display: grid; gap: 0.4rem; padding-top: 0.8rem; border-top: 1px solid var(--border) }
