.filters { display: grid; grid-template-columns: minmax(0, 1fr) auto auto; gap: 0.4rem }
.hint { margin-block: 0.5rem; font-size: 0.8rem }
.nursery { margin: 0; padding: 0; list-style: none }
li { display: flex; gap: 0.3rem; align-items: center; margin: 0; padding-block: 0.4rem; border-block-start: 1px solid var(--border) }
.grip { display: flex; cursor: grab; touch-action: none; user-select: none }
.about { flex: 1; display: grid; min-inline-size: 0; margin-inline: 0.4rem; line-height: 1.3; overflow-wrap: anywhere }
.about b { font-family: var(--font-heading); font-size: 1rem }
.season { display: flex; gap: 2px; max-inline-size: 9rem; margin-block-start: 0.25rem }
.season i { flex: 1; block-size: 6px; border-radius: 2px; background-color: color-mix(in oklab, var(--border) 70%, transparent) }
.season .on { box-shadow: inset 0 0 0 1px #0005 }
.carried { position: fixed; z-index: 10; translate: -50% -50%; filter: drop-shadow(0 3px 5px #0005); pointer-events: none }
