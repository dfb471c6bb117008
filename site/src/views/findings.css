.findings { display: grid; gap: 0.6rem; font-size: 0.87rem; outline: none }

article {
  display: grid;
  gap: 0.35rem;
  padding: 0.7rem 0.8rem 0.75rem 2.3rem;
  border: 1px solid var(--border);
  border-radius: var(--radius);
  background: var(--card);
  overflow-wrap: anywhere;
}

article[data-kind="hidden"] { --tone: light-dark(#7a4bb5, #c0a4ee) }
article[data-kind="bare"] { --tone: light-dark(#3b6ea5, #94bbe6) }
article:is([data-kind="short"], [data-kind="inside"]) { --tone: var(--alarm) }
article[data-kind="crowded"] { --tone: light-dark(#b86a08, #ffb960) }
h3 { position: relative; font-size: 1rem; line-height: 1.25 }
h3 :global(svg) { position: absolute; inset: 0.1rem auto auto -1.55rem; color: var(--tone) }
article p { color: var(--muted-foreground); line-height: 1.4 }
footer { display: flex; flex-wrap: wrap; gap: 0.35rem; margin-block-start: 0.15rem }
footer button { block-size: auto; max-inline-size: 100%; white-space: normal; text-align: start }
.all-clear { display: grid; justify-items: center; gap: 0.5rem; padding: 1.5rem 1rem; text-align: center }
.all-clear :global(svg) { font-size: 2rem; color: var(--primary-text) }
