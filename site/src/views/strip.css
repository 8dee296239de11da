.strip {
  /* Where there's room, the usual 30 characters of a title fill one row. */
  --box-width: clamp(0.95rem, 100cqw / 30.2, 1.5rem);
  container-type: inline-size;
  display: flex;
  flex-wrap: wrap;
  gap: 0.45rem 0;
  font-family: var(--font-letters);
  font-size: 1rem;
}

.box {
  display: grid;
  place-items: center;
  min-width: var(--box-width);
  height: 2rem;
  border-inline-end: 1px solid color-mix(in srgb, var(--card) 60%, transparent);
  background: color-mix(in srgb, var(--foreground) 4%, transparent);
  color: var(--muted-foreground);
}

.box.free { min-width: calc(var(--box-width) - 2px); margin-inline: 1px; border: 1px dashed var(--free-edge); border-radius: 3px; background: none }

.word {
  position: relative;
  display: flex;
  flex-wrap: wrap;
  gap: 0;
  width: auto;
  min-height: 0;
  padding: 0;
  border-radius: 4px;
  font: inherit;
  cursor: pointer;
  transition: translate 0.1s;
}

.word .box { background: none; color: inherit }
.word:hover { translate: 0 -2px }
.word[aria-expanded="true"] { z-index: 1; outline: 2px solid var(--foreground); outline-offset: 1px }

.pin {
  position: absolute;
  inset: -0.45rem -0.45rem auto auto;
  display: grid;
  place-items: center;
  width: 1.05rem;
  height: 1.05rem;
  border-radius: 50%;
  background: var(--foreground);
  color: var(--background);
}

.pin :global(svg) { width: 0.7rem; height: 0.7rem; rotate: 35deg }

.counter { color: var(--muted-foreground); font-size: 0.82rem; font-variant-numeric: tabular-nums; font-weight: 400 }
.counter.over { color: var(--bad); font-weight: 700 }

.legend { display: flex; flex-wrap: wrap; gap: 0.3rem 1rem; margin: 0; padding: 0; font-size: 0.82rem }
.legend li { display: flex; align-items: center; gap: 0.35rem; margin: 0; cursor: help }
.swatch { width: 0.9rem; height: 1rem; border-radius: 3px }
