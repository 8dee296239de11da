.languages { --gap: 0.4rem }
.languages button { border-radius: 2rem }
.languages [aria-pressed="true"] { background: var(--foreground); color: var(--background) }
.flag { width: 0.5rem; height: 0.5rem; border-radius: 50%; background: #e5483f }

.bench { display: grid; gap: 1rem; align-items: start; grid-template-columns: minmax(0, 1fr) }

@media (width >= 1200px) {
  .bench { grid-template-columns: minmax(0, 1fr) 22.5rem; grid-template-rows: auto 1fr }
  .bench > :global(.offers) { grid-area: 1 / 2 / span 2 }
}
