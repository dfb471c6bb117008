.species-form { inline-size: 50rem; max-inline-size: calc(100vw - 1rem) }
form { max-inline-size: none; gap: 0.8rem }
.particulars { display: grid; grid-template-columns: repeat(4, minmax(0, 1fr)); gap: 0.6rem 0.8rem; align-items: start }
.particulars :is(select, input:not([type="checkbox"])) { inline-size: 100% }
.double { grid-column: span 2 }
.evergreen { align-self: end; margin-block-end: 0.5rem }
.year { display: grid; grid-template-columns: repeat(12, minmax(0, 1fr)); row-gap: 0.6rem }
.month { display: grid; grid-template-columns: minmax(0, 1fr); gap: 0.3rem; justify-items: center; align-content: start }
.month svg { inline-size: 100%; block-size: 6.5rem; border-block-end: 4px solid #7a5f48; background: var(--backdrop) }
.month > input { inline-size: 88%; min-inline-size: 0; padding-inline: 0; text-align: center }
.month label { gap: 0.25rem; font-size: 0.8rem }
footer { justify-content: end }
.discard-question { inline-size: 22rem }
.delete { margin-inline-end: auto; color: var(--alarm) }

@media (width < 44rem) {
  .particulars { grid-template-columns: repeat(2, minmax(0, 1fr)) }
  .year { grid-template-columns: repeat(4, minmax(0, 1fr)) }
  .month svg { block-size: 4.5rem }
}
