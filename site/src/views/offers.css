.offers { outline: none }
.offer, .no-offer { --gap: 0.6rem }
.offer { border-color: color-mix(in srgb, var(--primary) 45%, var(--border)); box-shadow: 0 6px 20px -12px var(--primary) }
h2 { display: flex; align-items: center; gap: 0.45rem }
h2 :global(svg) { color: var(--primary-text) }

.proposed {
  padding: 0.6rem 0.75rem;
  border-radius: 0.5rem;
  background: var(--paper);
  font-family: var(--font-letters);
  line-height: 1.75;
  overflow-wrap: anywhere;
}

ins { padding: 0.1rem 0.15rem; border-radius: 3px; background: var(--good-tint); color: var(--good); font-weight: 700; text-decoration: none }
.offer p { margin: 0 }
