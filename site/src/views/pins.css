/* A pin that would be out of sight, such as a distant window, is held at the edge of the frame. */
.pin {
  position: absolute;
  left: clamp(50% - 50cqw + 1.1rem, var(--across), 50% + 50cqw - 1.1rem);
  top: clamp(50% - 50cqh + 1.1rem, var(--down), 50% + 50cqh - 1.1rem);
  display: flex;
  align-items: center;
  justify-content: center;
  min-block-size: 0;
  translate: -50% -50%;
  border-radius: 1rem;
  box-shadow: 0 1px 3px #0006;
  background: #fffdf7;
  color: #2b2a24;
  cursor: grab;
  touch-action: none;
}

.pin:active { cursor: grabbing }
.pin[aria-pressed="true"] { z-index: 2; background: #28502f; color: #fff; box-shadow: 0 0 0 2px #fff, 0 1px 5px 2px #0006 }
.label { inline-size: 1.2rem; block-size: 1.2rem; font-size: 0.68rem; font-weight: 700 }
.label.short { background: #b3391a; color: #fff }
.label.in-ground { inline-size: auto; gap: 1px; padding-inline: 2px; border-radius: 3px; cursor: pointer }
.label:hover { z-index: 3 }
.corner { z-index: 1; inline-size: 0.85rem; block-size: 0.85rem; border-radius: 2px; box-shadow: 0 0 0 2px #28502f }
.edge { inline-size: 0.55rem; block-size: 0.55rem }

/* The small handles are easier to hit than they look. */
.corner::before, .edge::before { content: ""; position: absolute; inset: -0.35rem }

.spot { inline-size: 1.7rem; block-size: 1.7rem; font-size: 0.85rem }

.name {
  display: none;
  position: absolute;
  inset-block-end: calc(100% + 5px);
  padding: 0 0.45rem;
  border-radius: 0.4rem;
  background: #1d251ae0;
  color: #fff;
  font-size: 0.75rem;
  font-weight: 500;
  white-space: nowrap;
  pointer-events: none;
}

.spot .name { inset: auto auto auto calc(100% + 6px) }
.pin:is(:hover, :focus-visible, [aria-pressed="true"]) .name { display: block }

@container (width < 34rem) {
  .label { inline-size: 0.95rem; block-size: 0.95rem; font-size: 0.58rem }
}
