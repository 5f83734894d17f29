.envelope { border-color: color-mix(in srgb, var(--wax) 35%, var(--border)) }
.seal-note { display: flex; align-items: center; gap: 0.7rem; font-size: 0.87rem; line-height: 1.3 }
.seal-note b { display: block }
.seal {
  display: grid;
  flex: none;
  place-items: center;
  width: 2.3rem;
  height: 2.3rem;
  border-radius: 48% 52% 45% 55% / 54% 46% 54% 46%;
  background: var(--wax);
  box-shadow: inset 0 0 0 3px rgb(0 0 0 / 18%);
  color: white;
}
.seal.broken { background: var(--unknown); rotate: -12deg }

.save-row { display: flex; gap: 0.5rem }
.save-row input { flex: 1; width: 0 }
.save-row button:only-child { flex: 1 }

dialog.reveal { display: grid; grid-template-columns: minmax(0, 1fr); gap: 1rem; width: min(58rem, 100vw - 1.5rem); max-width: none; background: var(--sheet) }
.reveal > * { margin-block: 0 }
.reveal .close { position: absolute; top: 0.6rem; right: 0.6rem }
.reveal hgroup { outline: none }
.reveal h2 { margin-block: 0.2rem; font: 600 1.9rem/1.15 var(--font-heading) }
.reveal p { max-width: none; overflow-wrap: anywhere }
.reveal .which, .reveal .allowed, .reveal .look { color: var(--muted-foreground); font-size: 0.87rem }
.reveal .why { color: var(--foreground) }
.reveal footer { display: flex; flex-wrap: wrap; align-items: center; justify-content: space-between; gap: 0.6rem }
.verdict-better { color: var(--primary-text) }
.verdict-worse { color: var(--wax) }

.rates { display: grid; grid-template-columns: repeat(auto-fit, minmax(min(19rem, 100%), 1fr)); gap: 0.8rem }
.rates > div { padding: 0.7rem 0.9rem; border-radius: 0.6rem; background: var(--paper) }
.rates h3 { margin: 0 0 0.3rem; font-size: 0.87rem }
.rate { display: grid; grid-template-columns: 2.8rem 1fr 9.8rem; align-items: center; gap: 0.5rem; font-size: 0.87rem }
.rate .figure { color: var(--muted-foreground); white-space: nowrap }
.rate b { margin-right: 0.2rem; color: var(--foreground) }

.reveal .set-rates tr { --row-background: var(--sheet) }
.reveal .set-rates :is(th, td) { height: auto; padding-block: 0.15rem; font-size: 0.87rem }
.reveal .set-rates th:first-child { color: var(--foreground); font-weight: 600 }

.meter { position: relative; display: flex; height: 0.7rem; border-radius: 2px; background: color-mix(in srgb, var(--right) 30%, transparent) }
.meter i { background: currentColor }

@media (prefers-reduced-motion: no-preference) {
  .reveal .lane svg { animation: unseal 1.1s ease-in-out both }
}
@keyframes unseal { from { clip-path: inset(0 100% 0 0) } to { clip-path: inset(0) } }

/* On a laptop's screen, the lanes give way so that the caution under them stays in sight. */
@media (width >= 44rem) and (height < 54rem) {
  dialog.reveal { gap: 0.6rem }
  .reveal .lane svg { height: 5.2rem }
}
