.sidebar { display: flex; flex-direction: column; min-block-size: 0; border-inline-start: 1px solid var(--border) }
.panel { flex: 1; min-block-size: 0; margin: 0; padding: 0.75rem 0.9rem; overflow-y: auto }
.badge { margin-inline-start: 0.1rem }

@media (width < 60rem) {
  .sidebar { min-block-size: 24rem; border: 0 }
  .sidebar > :global(.inspector) { order: -1; border-block-end: 1px solid var(--border) }
}

@media print { .sidebar { display: none } }
