.timeline { display: flex; gap: 0.9rem; align-items: center; padding: 0.4rem 0.9rem; background: var(--card) }
.play { flex: none; border-radius: 50% }
.months { flex: 1; display: grid; grid-template-columns: repeat(12, minmax(0, 1fr)); gap: 2px }

.month {
  display: grid;
  gap: 2px;
  justify-content: stretch;
  padding: 4px 5px 2px;
  border-radius: 7px;
  font-size: 0.78rem;
  text-align: center;
}

.month:hover { background: var(--muted) }
.month[aria-pressed="true"] { background: var(--muted); box-shadow: inset 0 0 0 1.5px var(--primary); font-weight: 700 }
.bar { display: flex; flex-direction: column-reverse; block-size: 2.7rem; border-block-end: 1px solid var(--border) }
.bar > span { min-block-size: 2px; transition: height 0.2s }
.bar > [data-color="white"] { box-shadow: inset 0 0 0 1px #0000001f }
.bare { color: var(--alarm); font-family: var(--font-heading); font-weight: 400 }

@media (width < 44rem) {
  .timeline { flex-wrap: wrap; gap: 0.1rem 0.8rem; padding-inline: 0.4rem }
  .months { order: -1; flex-basis: 100%; gap: 0 }
  .month { padding-inline: 2px; font-size: 0.68rem }
  .bar { block-size: 1.9rem }
  .timeline > :global(.year) { flex: 1; display: flex; gap: 0.6rem; align-items: center; white-space: nowrap }
}
