.plant { display: flex; gap: 0.6rem; align-items: center; white-space: normal; overflow-wrap: anywhere; line-height: 1.15 }
.thumb { --portrait-size: 2.1rem }
input { inline-size: 4rem; text-align: end }

@media (width < 576px) {
  .stock-table :global(:is(td, th)) { padding-inline: 0 0.25rem }
  .stock-table :global(th *) { white-space: normal }
  input { inline-size: 3.2rem; padding-inline: 0.2rem }
}

@media (width < 30rem) { .thumb { display: none } }
