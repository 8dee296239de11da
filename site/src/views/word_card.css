.word-card {
  --gap: 0.6rem;
  margin-top: 0.4rem;
  padding: 0.8rem 1rem 1rem;
  border: 1px solid var(--free-edge);
  border-radius: 0.6rem;
  outline: none;
  background: var(--paper);
}

strong { font-family: var(--font-letters); font-size: 1.1rem }
.verdict { padding: 0.1rem 0.5rem; border: 0; border-radius: 1rem; font-size: 0.78rem; font-weight: 600 }
