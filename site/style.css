@import "stet/look";

@palette { color: #3f6f45; gray: warm }

:root {
  --font-heading: "Iowan Old Style", "Palatino Linotype", Palatino, Georgia, serif;
  --paper: light-dark(#f6f2e7, #1c1e1a);
  --veil: light-dark(#fffdf7e0, #1c1e1ad9);
  --alarm: light-dark(#a8451c, #f2a071);
}

h1, h2, h3, p { margin: 0 }
h2, h3 { font-family: var(--font-heading); letter-spacing: 0 }

.app {
  display: grid;
  grid-template: auto minmax(0, 1fr) / minmax(0, 1fr) 22.5rem;
  block-size: 100dvh;
  min-block-size: 40rem;
  background: var(--paper);
}

.masthead {
  grid-column: 1 / -1;
  display: flex;
  gap: 0.25rem;
  align-items: center;
  min-block-size: 3rem;
  padding-inline: 0.9rem;
  border-block-end: 1px solid var(--border);
}

.masthead h1 { flex: 1; font-size: 1.25rem; letter-spacing: 0; color: var(--primary-text); white-space: nowrap }
.masthead h1 svg { margin-inline-end: 0.45rem; vertical-align: -0.12em }
.masthead h1 span { font-style: italic; font-weight: 400 }

/* Stripes stand for hidden flowers wherever there's a bar. */
.hatched { background: repeating-linear-gradient(135deg, #8b867b 0 1.5px, #8b867b26 1.5px 4.5px) }
