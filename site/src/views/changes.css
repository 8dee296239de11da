.changes { display: grid; gap: 1rem; align-items: start; grid-template-columns: minmax(0, 1fr) }

@media (width >= 1200px) {
  .changes { grid-template-columns: minmax(0, 1fr) 26rem }
}

.listing { --gap: 0.8rem; outline: none }
.listing > header { margin: 0 }
h2 label { align-items: center; font: inherit }
.change { display: grid; gap: 0.4rem; padding-top: 0.7rem; border-top: 1px solid var(--border) }
h3 { font-family: var(--font-sans); font-size: 0.9rem }

dl { display: grid; grid-template-columns: 3.6rem minmax(0, 1fr); align-items: baseline; gap: 0.35rem 0.6rem; margin: 0 }

.words { display: flex; flex-wrap: wrap; gap: 0.25rem; font-family: var(--font-letters) }
ins, del { padding: 0 0.3rem; border-radius: 3px }
ins { background: var(--good-tint); color: var(--good); text-decoration: none }
del { background: var(--bad-tint); color: var(--bad) }
