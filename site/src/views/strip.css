.strip {
  /* Where there's room, the usual 30 characters of a title fill one row. */
  --box-width: clamp(0.95rem, 100cqw / 30.2, 1.5rem);
  container-type: inline-size;
  display: flex;
  flex-wrap: wrap;
  gap: 0.45rem 0;
  font-family: var(--font-letters);
  font-size: 1rem;
}

.box {
  display: grid;
  place-items: center;
  min-width: var(--box-width);
  height: 2rem;
  border-inline-end: 1px solid color-mix(in srgb, var(--card) 60%, transparent);
  background: color-mix(in srgb, var(--foreground) 4%, transparent);
  color: var(--muted-foreground);
}

.box.free { min-width: calc(var(--box-width) - 2px); margin-inline: 1px; border: 1px dashed var(--free-edge); border-radius: 3px; background: none }

.word {
  position: relative;
  display: flex;
  flex-wrap: wrap;
  border-radius: 4px;
  cursor: pointer;
  user-select: none;
  transition: translate 0.1s;
}

.word .box { background: none; color: inherit }
.word:hover { translate: 0 -2px }
.word[aria-expanded="true"] { z-index: 1; outline: 2px solid var(--foreground); outline-offset: 1px }

/* Boxes in a row all go one way. So a field with anything that reads from the right is set as a line
   of text, which the browser orders just as it does in a form. Padding makes up each box's width. */
.as-text { display: block; font-family: var(--font-letters), "Courier New"; line-height: 2.6rem; white-space: break-spaces; overflow-wrap: anywhere }
.as-text .word, .as-text .box { display: inline; padding-block: 0.45rem }
.as-text .box { padding-inline: calc((var(--letters, 1) * (var(--box-width) - 1ch) - 1px) / 2) }
.as-text .box.free { display: inline-block; padding: 0; vertical-align: middle }
.strip:not(.as-text) wbr { display: none }

/* An element in that line would part the numbers in "24/7" and swap them, so a pin is only painted. */
.as-text .pin { display: none }
.as-text .word:has(.pin) { background-image: url(/pin.svg); background-position: right top; background-size: 0.7rem; background-repeat: no-repeat }

.pin {
  position: absolute;
  inset: -0.45rem -0.45rem auto auto;
  display: grid;
  place-items: center;
  width: 1.05rem;
  height: 1.05rem;
  border-radius: 50%;
  background: var(--foreground);
  color: var(--background);
}

.pin :global(svg) { width: 0.7rem; height: 0.7rem; rotate: 35deg }

.legend { display: flex; flex-wrap: wrap; gap: 0.3rem 1rem; margin: 0; padding: 0; font-size: 0.82rem }
.legend li { display: flex; align-items: center; gap: 0.35rem; margin: 0; cursor: help }
.swatch { width: 0.9rem; height: 1rem; border-radius: 3px }
