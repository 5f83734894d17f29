.panel .headline h2 { font-size: 1.55rem; font-weight: 400 }

.plot { position: relative; padding-top: 1.5rem; user-select: none }
.plot svg { display: block; width: 100%; height: auto; overflow: visible }

/* Each lane is tinted on the side of the bar where a decision is a mistake. */
.lane { position: relative; border-bottom: 1px solid var(--border) }
.lane-good {
  background: linear-gradient(to right, color-mix(in srgb, var(--lost) 9%, transparent) var(--bar), transparent 0);
}
.lane-weak {
  background: linear-gradient(to right, transparent var(--bar), color-mix(in srgb, var(--let-in) 9%, transparent) 0);
}

.counts {
  position: absolute;
  inset: 0.5rem 0.7rem auto;
  display: flex;
  justify-content: space-between;
  color: var(--muted-foreground);
  font-size: 0.87rem;
  pointer-events: none;
}
.count b { display: block; font: 600 1.5rem/1.1 var(--font-heading); font-variant-numeric: lining-nums tabular-nums }
.count:last-child { text-align: end }

.dot { fill: var(--right) }
.dot.good_turned_away, .dot.weak_passed { fill: currentColor }
.lane-unknown .dot { fill: var(--sheet); stroke: var(--unknown); stroke-width: 1.2; scale: 0.88 }

@media (prefers-reduced-motion: no-preference) {
  .dot { transition: translate 0.35s ease-out }
}

.axis { position: relative; height: 1.4rem; color: var(--muted-foreground); font-size: 0.75rem }
.axis span { position: absolute; top: 0.2rem; translate: -50% }

.bar-line { position: absolute; inset-block: 0 1.4rem; width: 2px; translate: -50%; background: var(--foreground) }
.bar-line span {
  position: absolute;
  left: 50%;
  translate: -50%;
  padding: 0.1rem 0.6rem;
  border-radius: 1rem;
  background: var(--foreground);
  color: var(--sheet);
  font-size: 0.8rem;
  font-weight: 600;
  white-space: nowrap;
}
