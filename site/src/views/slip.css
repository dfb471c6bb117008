.slip {
  flex: 2 1 20rem;
  display: grid;
  gap: 0.8rem;
  padding: 1.2rem 1.4rem;
  border-radius: 4px;
  background: var(--card);
  box-shadow: 0 1px 2px #0002, 0 6px 18px -8px #0004;
}

@media screen { .slip.held { block-size: var(--held-height); align-content: start; overflow-y: auto } }

h2 { font-size: 1.35rem }
footer { display: flex; gap: 0.4rem }
ul { margin: 0; padding: 0; list-style: none }
li { display: flex; gap: 0.8rem; align-items: center; margin: 0; padding-block: 0.25rem; border-block-start: 1px dotted var(--border) }
li > button { flex: none }
.names { flex: 1; display: flex; flex-wrap: wrap; column-gap: 0.8rem; align-items: baseline; justify-content: space-between; overflow-wrap: anywhere }
li i { font-family: var(--font-heading); font-size: 0.9rem }

@media screen and (width < 30rem) { .names { display: grid } }

@media print {
  footer, li > button { display: none }
  .slip { box-shadow: none }
}
