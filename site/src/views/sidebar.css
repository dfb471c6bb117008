.sidebar { display: flex; flex-direction: column; min-block-size: 0; border-inline-start: 1px solid var(--border) }
