@import "stet/look";

@palette { color: #14665a; gray: warm }

:root {
  --font-heading: "Iowan Old Style", Charter, Georgia, "Liberation Serif", serif;
  --font-letters: ui-monospace, "SF Mono", Menlo, Consolas, "DejaVu Sans Mono", monospace;
  --paper: light-dark(#faf7f0, #24211d);
  --free-edge: light-dark(#c9c2b6, #57524a);
  --good: light-dark(#0d5a41, #8fe0bd);
  --good-tint: light-dark(#cdeedd, #16402f);
  --unsure: light-dark(#754d00, #f5d27c);
  --unsure-tint: light-dark(#fde9b8, #4c3a0c);
  --bad: light-dark(#a3201c, #ffb0a8);
  --bad-tint: light-dark(#fcdad6, #55201c);
}

h1 { font-size: 2.1rem; letter-spacing: -0.01em }
h2 { font-family: var(--font-heading); font-size: 1.3rem }

.shell > header { background: var(--paper) }
.shell > header nav { flex: 0 1 auto; min-height: 0; overflow-y: auto }
.brand { font-family: var(--font-heading); font-size: 1.2rem }

.client-name {
  margin: 1rem 0.6rem 0.2rem;
  color: var(--muted-foreground);
  font-size: 0.72rem;
  font-weight: 600;
  letter-spacing: 0.06em;
  text-transform: uppercase;
}

.app-name { display: inline-flex; align-items: center; gap: 0.6rem; font-weight: 600 }

/* A word's verdict has the same look wherever it's drawn. The underlines differ too, for those who can't tell the colors apart. */
.earning { background: var(--good-tint); color: var(--good); border-bottom: 3px solid }
.backup { background: light-dark(#d8e7fa, #1c3552); color: light-dark(#1b4c8a, #a9ccf7); border-bottom: 3px double }
.stranded { background: var(--unsure-tint); color: var(--unsure); border-bottom: 3px dashed }
.unused { background: light-dark(#e7e3dc, #37342f); color: light-dark(#59544c, #c4beb4); border-bottom: 3px solid transparent }
.repeated { background: light-dark(#ebddf8, #3d2856); color: light-dark(#62329a, #d6b8f7); border-bottom: 3px dotted }
.banned { background: light-dark(#b92b25, #ff9d94); color: light-dark(white, #3c0a07); border-bottom: 3px solid transparent }

.panel { padding: 1.1rem 1.25rem; border: 1px solid var(--border); border-radius: 0.8rem; background: var(--card) }
.tools { --gap: 0.2rem; flex-wrap: nowrap }

/* It hangs from the top, so that its fields stay put as a preview grows. */
dialog.roomy {
  width: min(44rem, 100vw);
  max-width: none;
  max-height: 90dvh;
  margin-block: 5dvh auto;
}
dialog .delete { margin-inline-end: auto; color: var(--bad) }
dialog .columns { --column-width: 11rem; --gap: 1rem }
.picker { display: grid; gap: 0.35rem }
.picker > span { font-weight: 500 }
textarea.letters { font-family: var(--font-letters) }
textarea.tall { min-height: 9rem }

/* The field of bans tells a screen reader that each entry was added, even one that's refused. */
.bans:has(.alert) [role="status"] { display: none }

main > .alert { max-width: none; margin-bottom: 1.25rem }
h1, h2 { overflow-wrap: anywhere }

/* The columns of markets sit close together, so that more of them fit. */
@media (width >= 900px) {
  td.market { padding-inline-end: 0 }
}

/* The five sections just fit across a phone. */
@media (width < 440px) {
  [role="tablist"] { gap: 0.4rem; justify-content: space-between }
}
