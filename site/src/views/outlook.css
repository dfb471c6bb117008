.outlook { display: grid; grid-template: minmax(0, 1fr) auto / minmax(0, 1fr); block-size: 100% }
.picture { position: relative; overflow: hidden; container-type: size }

/* From a window, the picture gets a painted frame. */
.picture[data-setting="window"]::after {
  content: "";
  position: absolute;
  inset: 0;
  box-shadow: inset 0 0 0 6px #f7f3e8, inset 0 0 0 7px #b9b09a, inset 0 0 22px 6px #0003;
  pointer-events: none;
}

.caption, .corner, .marks { position: absolute; z-index: 1 }
.caption, .marks { padding: 0.25rem 0.65rem; border-radius: var(--radius); background: var(--veil) }
.caption { inset: 0.7rem auto auto 0.7rem; display: flex; gap: 0.7rem; align-items: baseline; pointer-events: none }
.caption h2 { font-size: 1.15rem }
.caption p { font-size: 0.85rem; font-variant-numeric: tabular-nums }
.corner { inset: 0.7rem 0.7rem auto auto; max-inline-size: calc(100% - 26rem) }
.marks { inset: auto auto 0.7rem 0.7rem; font-size: 0.8rem }

@container (width < 40rem) {
  .caption { inset: 0.4rem auto auto 0.4rem; padding-block: 0.1rem }
  .caption h2 { font-size: 0.95rem }
  .caption p { font-size: 0.75rem }
  .corner { inset: auto auto 0.4rem 0.4rem; max-inline-size: calc(100% - 8.5rem) }
  .marks { inset: 2.3rem auto auto 0.4rem; padding-block: 0.1rem; font-size: 0.7rem }
}

/* On a phone, the controls go above and below the picture, where they can't cover any of it. */
@media (width <= 480px) {
  .picture {
    display: grid;
    grid-template: auto minmax(0, 1fr) 3rem / minmax(0, 1fr) auto;
    background: var(--card);
  }

  /* The zoom buttons go in the corner of the nearest positioned element, and so in the last row. */
  .picture > :global(.zoomable) { position: static; grid-area: 2 / 1 / 3 / 3 }
  .picture :global(.zoomable-frame) { container-type: size }
  .picture[data-setting="window"]::after { grid-area: 2 / 1 / 3 / 3 }
  .caption, .marks { position: static; align-self: center; background: none }
  .caption { display: block; padding: 0.25rem 0 0.2rem 0.65rem; white-space: nowrap }
}
