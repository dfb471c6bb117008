.inspector {
  display: grid;
  gap: 0.55rem;
  padding: 0.8rem 0.9rem;
  border-block-start: 1px solid var(--border);
  background: var(--card);
  box-shadow: 0 -6px 14px -10px #0005;
}

header { display: grid; grid-template-columns: auto minmax(0, 1fr) auto; gap: 0.7rem; align-items: center }
h2 { font-size: 1.1rem; overflow-wrap: anywhere }
p, label { font-size: 0.82rem }
.settings { display: grid; grid-template-columns: 4.6rem 6rem minmax(0, 1fr); gap: 0.5rem }
.settings label { gap: 0.15rem }
.settings :is(input, select) { inline-size: 100%; min-inline-size: 0 }

/* This row is as tall without the years as with them, so the box stays under the pointer. */
.ground { display: flex; gap: 0.5rem; align-items: center; justify-content: space-between; min-block-size: 2.5rem }
.ground :global(label) { display: flex; gap: 0.4rem; align-items: center; font-size: 0.82rem }
.ground input { inline-size: 4rem }

.short { color: var(--alarm) }
footer { display: flex; flex-wrap: wrap; gap: 0.3rem }
