@import "stet/look";

@palette { color: #3f6f45; gray: warm }

:root {
  --font-heading: "Iowan Old Style", "Palatino Linotype", Palatino, Georgia, serif;
  --background: light-dark(#f6f2e7, #1c1e1a);
  --veil: light-dark(#fffdf7e0, #1c1e1ad9);
  --backdrop: light-dark(#d9e0cf, #3a4338);
  --alarm: light-dark(#a8451c, #f2a071);
}

h1, h2, h3, p { margin: 0 }
h2, h3 { font-family: var(--font-heading); letter-spacing: 0; text-wrap: wrap }

.screen {
  block-size: 100%;
  margin: 0;
  padding: 1.4rem max(0.9rem, (100% - 72rem) / 2) 2rem;
}

.screen[data-screen="design"] { display: grid; grid-template: minmax(0, 1fr) / minmax(0, 1fr) 22.5rem; padding: 0 }

/* A wide window holds the whole design at once. */
@media screen and (width >= 60rem) {
  .app { display: grid; grid-template: auto minmax(0, 1fr) / minmax(0, 1fr); block-size: 100dvh; min-block-size: 38rem }
  .screen { overflow-y: auto }
}

/* Anywhere else, the panels go below the plan, and the page scrolls. */
@media print, (width < 60rem) {
  .screen[data-screen="design"] { grid-template: min(88vw + 14.5rem, 50rem) auto / minmax(0, 1fr) }
}

/* A phone's view has rows for its controls. */
@media (width <= 480px) {
  .screen[data-screen="design"] { grid-template-rows: calc(88vw + 17.5rem) auto }
}

@media print {
  .app { print-color-adjust: exact }
  .app:has([data-screen="planting"]) > :not(main) { display: none }
  .screen[data-screen="planting"] { padding: 0 }
}

/* Stripes stand for hidden flowers wherever there's a bar. */
.hatched { background: repeating-linear-gradient(135deg, #8b867b 0 1.5px, #8b867b26 1.5px 4.5px) }

.tab-row { flex: none; margin: 0; padding-inline: 0.9rem }

/* Toasts keep clear of the selected group's settings, which are in the other corner. */
.toasts { --toasts-inset: auto auto 1rem 1rem }
.toast { overflow-wrap: anywhere }
