.masthead {
  display: flex;
  flex-wrap: wrap;
  gap: 0.25rem;
  align-items: center;
  min-block-size: 3rem;
  padding-inline: 0.9rem;
  border-block-end: 1px solid var(--border);
}

.masthead h1 { font-size: 1.25rem; letter-spacing: 0; color: var(--primary-text); white-space: nowrap }
.masthead h1 :global(svg) { margin-inline-end: 0.45rem; vertical-align: -0.12em }
.masthead h1 span { font-style: italic; font-weight: 400 }
.alert { display: flex; flex-wrap: wrap; gap: 0.4rem 0.7rem; align-items: center; flex-basis: 100%; margin-block: 0.4rem }
.screens { flex: 1; align-self: stretch; margin: 0 0 0 2rem; border: 0; box-shadow: none }

@media print { .masthead > :global(:not(h1)) { display: none } }

@media (width < 70rem) {
  .masthead { column-gap: 0; padding-block-start: 0.3rem }
  .masthead h1 { flex: 1 }
  .screens { order: 1; flex-basis: 100%; margin: 0 }
}

@media (width < 44rem) {
  .masthead h1 { font-size: 1.05rem }
  .masthead h1 span { display: none }
  .masthead > :global(button) { inline-size: 2.1rem; min-inline-size: 0; padding-inline: 0 }
}
