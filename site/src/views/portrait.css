.portrait { flex: none; inline-size: 3rem; block-size: 3rem; border-radius: 0.5rem; background: var(--backdrop) }
