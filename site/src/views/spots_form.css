.spots-form { --gap: 0.6rem; font-size: 0.87rem; outline: none }

.spot {
  display: grid;
  grid-template-columns: repeat(2, minmax(0, 1fr));
  gap: 0.5rem;
  padding: 0.7rem 0.8rem;
  border: 1px solid var(--border);
  border-radius: var(--radius);
  background: var(--card);
}

.chosen { border-color: var(--primary) }
header, small { grid-column: 1 / -1 }
header { display: grid; grid-template-columns: auto minmax(0, 1fr) auto; gap: 0.5rem; align-items: center }
label { gap: 0.15rem; font-size: 0.82rem }
label :is(input, select) { inline-size: 100% }
