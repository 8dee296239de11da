.phrase { display: flex; align-items: center; gap: 0.5rem; font-weight: 500; white-space: nowrap }
.phrase :global(svg) { width: 0.8rem; height: 0.8rem; opacity: 0.45 }
.phrase:hover { color: var(--primary-text) }

.not-wanted { padding-inline: 0.7rem; color: var(--muted-foreground) }

.standing {
  display: grid;
  grid-template-columns: auto 1fr;
  align-items: center;
  gap: 0 0.45rem;
  min-width: 7.25rem;
  padding: 0.25rem 0.55rem;
  border: 1px dashed var(--free-edge);
  border-radius: 0.45rem;
  line-height: 1.25;
  text-align: start;
}

.standing :global(svg) { grid-row: span 2 }
.standing b { font-size: 0.82rem; font-weight: 600 }
.standing small { color: inherit; font-size: 0.72rem; white-space: normal }
.covered { border-color: transparent; background: var(--good-tint); color: var(--good) }
.apart { border-color: transparent; background: var(--unsure-tint); color: var(--unsure) }
.blocked { border-color: transparent; background: var(--bad-tint); color: var(--bad) }
