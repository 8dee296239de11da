.app-icon {
  display: inline-grid;
  flex: none;
  place-items: center;
  width: 1.65em;
  height: 1.65em;
  border-radius: 26%;
  background-image: linear-gradient(160deg, #fff3, transparent 60%);
  color: white;
  font-family: var(--font-heading);
  font-weight: 700;
  line-height: 1;
}

.coverage-bar {
  display: inline-grid;
  grid-template-columns: 7rem 2.4rem;
  align-items: center;
  gap: 0.4rem;
  font-variant-numeric: tabular-nums;
  text-align: end;
}

.track { height: 0.5rem; overflow: hidden; border-radius: 1rem; background: var(--border) }
.track > span { display: block; height: 100%; background: var(--primary); transition: width 0.3s }

.counter { color: var(--muted-foreground); font-size: 0.82rem; font-variant-numeric: tabular-nums; font-weight: 400 }
.counter.over { color: var(--bad); font-weight: 700 }

dt { color: var(--muted-foreground); font-size: 0.78rem; font-weight: 400 }
dd { margin: 0; font-size: 0.85rem; overflow-wrap: anywhere }

/* A change may be no more than a space, so each one is drawn. */
.text { padding: 0.3rem 0.5rem; border-radius: 0.4rem; background: var(--paper); font-family: var(--font-letters); white-space: pre-wrap }

del { padding: 0 0.3rem; border-radius: 3px; background: var(--bad-tint); color: var(--bad) }
