.calendar { display: grid; grid-template-columns: minmax(0, 1fr); gap: 0.8rem }
header { display: flex; flex-wrap: wrap; gap: 0.5rem 1.2rem; align-items: center }
h2 { flex: 1; font-size: 1.35rem; white-space: nowrap }

.postcards { display: grid; grid-template-columns: repeat(4, minmax(0, 1fr)); gap: 0.8rem; margin-block-end: 1rem }
.postcard { display: grid; grid-template-columns: 1fr auto; gap: 0.15rem; align-items: baseline; text-align: start }
.postcard b { font-family: var(--font-heading); font-size: 1rem }
.picture { grid-column: 1 / -1; aspect-ratio: 2; overflow: hidden; border-radius: 0.5rem; container-type: size }
.postcard:hover .picture { box-shadow: 0 0 0 2px var(--primary) }
small { color: var(--muted-foreground) }
small.bare { color: var(--alarm); font-weight: 600 }

.legend { display: flex; gap: 0.35rem; align-items: center; font-size: 0.82rem }
.legend i { inline-size: 1.4rem; margin: 0 }
.legend i:not(:first-child) { margin-inline-start: 0.7rem }
.legend :is(.seen, .hatched) { block-size: 0.7rem; border-radius: 3px }
.seen { background: #dd4f9e }
.leafy { display: block; block-size: 3px; border-radius: 2px; background: #7fa86866 }

.chart :global(table) { min-inline-size: 50rem }
.chart :global(td) { padding-block: 0 }
.chart :global(:is(td, th):not(:first-child)) { padding-inline: 2px; text-align: center }
.bloom { display: grid; grid-template-columns: 1fr; gap: 1px; inline-size: 100%; padding-block-start: 0.3rem; line-height: 1.2; text-align: center }
.bloom small { font-size: 0.7rem }
.bar { display: flex; block-size: 0.7rem; overflow: hidden; border-radius: 3px; outline: 1px solid #0002; outline-offset: -1px }

@media (width < 56rem) {
  .postcards { grid-template-columns: repeat(2, minmax(0, 1fr)) }
}
