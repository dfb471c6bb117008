.portrait {
  flex: none;
  inline-size: var(--portrait-size, 3rem);
  block-size: var(--portrait-size, 3rem);
  border-radius: 0.5rem;
  background: var(--backdrop);
}
