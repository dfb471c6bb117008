.shop { display: flex; flex-wrap: wrap-reverse; gap: 1.5rem 2rem; align-items: flex-end }
h2 { font-size: 1.35rem }
.stock { flex: 3 1 28rem; display: grid; gap: 0.5rem; min-inline-size: 0 }
.plant { display: flex; gap: 0.6rem; align-items: center; white-space: normal; overflow-wrap: anywhere; line-height: 1.15 }
.thumb { --portrait-size: 2.1rem }
input { inline-size: 4rem; text-align: end }

.slip {
  flex: 2 1 20rem;
  display: grid;
  gap: 0.8rem;
  padding: 1.2rem 1.4rem;
  border-radius: 4px;
  background: var(--card);
  box-shadow: 0 1px 2px #0002, 0 6px 18px -8px #0004;
}

@media screen { .slip.held { block-size: var(--held-height); align-content: start; overflow-y: auto } }

footer { display: flex; gap: 0.4rem }
ul { margin: 0; padding: 0; list-style: none }
li { display: flex; gap: 0.8rem; align-items: center; margin: 0; padding-block: 0.25rem; border-block-start: 1px dotted var(--border) }
li > button { flex: none }
.names { flex: 1; display: flex; flex-wrap: wrap; column-gap: 0.8rem; align-items: baseline; justify-content: space-between; overflow-wrap: anywhere }
li i { font-family: var(--font-heading); font-size: 0.9rem }

@media (width < 576px) {
  .stock :global(:is(td, th)) { padding-inline: 0 0.25rem }
  .stock :global(th *) { white-space: normal }
  input { inline-size: 3.2rem; padding-inline: 0.2rem }
}

@media (width < 30rem) { .thumb { display: none } }
@media screen and (width < 30rem) { .names { display: grid } }

@media print {
  .stock, footer, li > button { display: none }
  .slip { box-shadow: none }
}
