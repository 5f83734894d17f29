/* With no room for a sidebar, the controls go under the plot. */
@media (width < 62rem) {
  :root .page { padding-inline: 0.6rem }
  :root main { grid-template-columns: minmax(0, 1fr) }
  :root .controls { position: static; grid-area: auto; max-height: none; overflow: visible }
  .controls .running-count { display: flex; justify-content: space-between; font-size: 0.87rem }
  .controls .track input { height: 2rem }
}

/* On a phone, the counts get a line of their own, and the dots stretch so that the lanes aren't slivers. */
@media (width < 44rem) {
  :root .masthead { flex-direction: column; align-items: start; gap: 0.2rem; padding-inline: 0.3rem }
  :root .panel { padding-inline: 0.8rem }
  :root .panel .headline h2 { font-size: 1.3rem }
  /* The sentence changes length as a slider moves, which mustn't shift the slider. */
  .headline p { min-height: 3lh; font-size: 0.87rem }
  .reveal .which { padding-right: 1.5rem }
  :root .reveal h2 { font-size: 1.45rem }
  .plot .lane svg { height: 3.6rem }
  .plot .lane-unknown .dot { fill: var(--unknown); stroke: none }
  .lane .counts { position: relative; z-index: 1; inset: auto; padding: 0.3rem 0.4rem 0; font-size: 0.72rem; line-height: 1.1 }
  .lane .count b { font-size: 1.15rem }
  .plot .curve { height: 7rem }
  .rates .rate { grid-template-columns: 2.6rem 1fr 9rem; font-size: 0.8rem }
  :root .reveal .set-rates :is(th, td) { min-width: 0; padding-inline: 0.15rem; font-size: 0.75rem; white-space: normal }
  /* The allowances stay a grid, so that the sets can be compared down a column. */
  :root #allowances :is(th, td) { min-width: 0; padding: 0.25rem 0.1rem; font-size: 0.8rem; text-align: center }
  :root #allowances th { font-size: 0.68rem; white-space: normal }
  :root #allowances :is(th, td):first-child { text-align: start }
  :root .allowance { flex-direction: column; gap: 0.1rem }
  :root .allowance small { font-size: 0.72rem }
  :root .allowance input { width: 3rem; padding-inline: 0.4rem; font-size: 16px }
}
