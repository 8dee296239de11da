bdi { display: block }

/* This holds for as long as the opened ban has no chip. */
.in-place:not(:has(.opened)) {
  :global(.chip:has(.earlier)) { order: -1 }

  :global(input) {
    order: -1;
    flex: none;
    width: var(--chip-width);
    min-width: var(--chip-width);
    max-width: 100%;
    height: auto;
    min-height: 0;
    padding-block: 0;
    border-radius: 4px;
    background: var(--good-tint);
    font-size: 0.93em;

    @supports (field-sizing: content) { width: auto; field-sizing: content }
  }

  /* The input's usual place is kept too, so that the page doesn't get shorter and scroll. */
  :global(.multi-select)::after { content: ""; flex: 1 1 5em; height: 24px }
}
