/* The drawing is black on white, as it will be on paper. `--point` is the unit of its lines. */
.drawing { position: relative; display: grid; grid-template-columns: minmax(0, 1fr); gap: 0.4rem; margin: 0 }

/* The zoom buttons go in the corner of the nearest positioned element, and so beside the caption. */
.drawing > :global(.zoomable) { position: static }

#sheet { display: block; inline-size: 100%; border-radius: 4px; background: #fff }

text { fill: #000; font-size: 9.5px; text-anchor: middle; dominant-baseline: central }
.down text { text-anchor: end }
.sideways text { rotate: 90deg }
:is(.size, .tag) text { font-weight: 700 }
.grid { stroke: #b5b5b5; stroke-width: calc(0.5 * var(--point)) }
.outline { fill: none; stroke: #000; stroke-width: calc(1.3 * var(--point)); stroke-linejoin: round }
.measure, .leader, .links { fill: none; stroke: #000; stroke-width: calc(0.5 * var(--point)) }
.origin { fill: #000 }
.tag rect { fill: #fff; stroke: #000; stroke-width: calc(0.5 * var(--point)) }

.plant { fill: #fff; stroke: #000; stroke-width: calc(0.75 * var(--pen)) }
.center { fill: #000 }
.in-ground .plant { fill: #333 }
.in-ground :is(.center, text) { fill: #fff }

figcaption { display: flex; flex-wrap: wrap; align-content: start; min-block-size: 2.6rem; padding-inline-end: 7.5rem; gap: 0.1rem 1.2rem; font-size: 0.85rem }
figcaption span { display: flex; gap: 0.4rem; align-items: center }
figcaption i { flex: none; inline-size: 0.9rem; block-size: 0.9rem; border: 1px solid light-dark(#000, #fff); border-radius: 50%; background: radial-gradient(#000 1.5px, #fff 2px) }
figcaption .in-ground { background: radial-gradient(#fff 1.5px, #333 2px) }
figcaption .corner { scale: 0.7; rotate: 45deg; border-radius: 0; background: #000 }

@media screen { #sheet { max-block-size: max(90vh, 30rem) } }

/* Paper gets the whole bed on its first sheet, however far the screen is zoomed in. */
@media print {
  .drawing { break-inside: avoid }
  .drawing :global(.zoomable > :not(.zoomable-frame)) { display: none }
  .drawing :global(.zoomable-picture) { translate: none !important; scale: none !important }
  #sheet { max-block-size: 20cm }
  figcaption { min-block-size: 0; padding: 0 }
}
