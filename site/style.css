@import "stet/look";

@palette { color: #14665a; gray: warm }

:root {
  --font-heading: "Iowan Old Style", Charter, Georgia, "Liberation Serif", serif;
  --font-letters: ui-monospace, "SF Mono", Menlo, Consolas, "DejaVu Sans Mono", monospace;
  --paper: light-dark(#faf7f0, #1d1b18);
  --good: light-dark(#0d5a41, #8fe0bd);
  --good-tint: light-dark(#cdeedd, #16402f);
  --bad: light-dark(#a3201c, #ffb0a8);
  --bad-tint: light-dark(#fcdad6, #55201c);
}

h1 { font-size: 2.1rem; letter-spacing: -0.01em }
h2 { font-size: 1.3rem }

.shell > header { background: var(--paper) }
.brand { font-family: var(--font-heading); font-size: 1.2rem }

.client-name {
  margin: 1rem 0.6rem 0.2rem;
  color: var(--muted-foreground);
  font-size: 0.72rem;
  font-weight: 600;
  letter-spacing: 0.06em;
  text-transform: uppercase;
}

.app-name { display: inline-flex; align-items: center; gap: 0.6rem; font-weight: 600 }
