.planting { display: grid; grid-template-columns: minmax(0, 1fr); gap: 1rem }
header { display: flex; gap: 1rem; align-items: end; justify-content: space-between }
h2 { font-size: clamp(1.1rem, 5vw, 1.35rem); white-space: nowrap }
h2 small { display: block; font: 0.85rem var(--font-sans) }
section { margin: 0 }

.key { margin: 0.6rem 0 0; padding: 0; list-style: none; columns: 19rem; column-gap: 2rem }

.key li {
  display: grid;
  grid-template-columns: minmax(0, 1fr) auto auto;
  gap: 0.15rem 0.8rem;
  align-items: start;
  margin: 0;
  padding-block: 0.45rem;
  border-block-start: 1px solid var(--border);
  break-inside: avoid;
}

.about { overflow-wrap: anywhere }
.about i { display: block; font-family: var(--font-heading); line-height: 1.2 }
.key :global(label) { display: flex; gap: 0.35rem; align-items: center; font: inherit }
.places { grid-column: 1 / -1; font-variant-numeric: tabular-nums }
.places span { margin-inline-end: 0.4rem; white-space: nowrap }

@media print {
  .planting { font-size: 9pt }
  header button { display: none }
  section > :is(h3, p) { break-after: avoid }
  .key { columns: 2 }
}
