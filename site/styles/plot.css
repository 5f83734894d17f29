.panel .headline h2 { font-size: 1.55rem; font-weight: 400 }

.plot { position: relative; margin-inline: 1rem 0.3rem; padding-top: 1.5rem; user-select: none }
.plot svg { display: block; width: 100%; height: auto; overflow: visible }

/* Each lane is tinted on the side of the bar where a decision is a mistake. */
.lane { position: relative; border-bottom: 1px solid var(--border) }
.lane-good {
  background: linear-gradient(to right, color-mix(in srgb, var(--lost) 9%, transparent) var(--bar), transparent 0);
}
.lane-weak {
  background: linear-gradient(to right, transparent var(--bar), color-mix(in srgb, var(--let-in) 9%, transparent) 0);
}

.counts {
  position: absolute;
  inset: 0.5rem 0.7rem auto;
  display: flex;
  justify-content: space-between;
  color: var(--muted-foreground);
  font-size: 0.87rem;
  pointer-events: none;
}
.count b { display: block; font: 600 1.5rem/1.1 var(--font-heading); font-variant-numeric: lining-nums tabular-nums }
.count:last-child { text-align: end }

.dot { fill: var(--right) }
.dot[data-tip]:hover { stroke: var(--foreground); stroke-width: 2 }
.dot.good_turned_away, .dot.weak_passed { fill: currentColor }
.lane-unknown .dot { fill: var(--sheet); stroke: var(--unknown); stroke-width: 1.2; scale: 0.88 }

/* The dots glide to a whole new scheme. Restarting 600 glides at each step would make a slider lag. */
@media (prefers-reduced-motion: no-preference) {
  .gliding .dot { transition: translate 0.6s ease-out }
}

.axis-title { position: absolute; top: 0.2rem; color: var(--muted-foreground); font-size: 0.75rem }
.axis { position: relative; height: 1.4rem; color: var(--muted-foreground); font-size: 0.75rem }
.axis span { position: absolute; top: 0.2rem; translate: -50% }

.bar-line { pointer-events: none; position: absolute; inset-block: 0 1.4rem; width: 2px; translate: -50%; background: var(--foreground) }
.bar-line span {
  position: absolute;
  left: 50%;
  padding: 0.1rem 0.6rem;
  border-radius: 1rem;
  background: var(--foreground);
  color: var(--sheet);
  font-size: 0.8rem;
  font-weight: 600;
  white-space: nowrap;
}

.draggable { cursor: ew-resize; touch-action: pan-y pinch-zoom }
.draggable .bar-line { bottom: 0 }
.draggable .bar-line span::before { content: "‹ " }
.draggable .bar-line span::after { content: " ›" }

.curve { position: relative; height: 9.5rem; margin-top: 0.5rem }
.plot .curve svg { position: relative; height: 100% }
.curve polygon { fill: currentColor; opacity: 0.12 }
.curve polyline { fill: none; stroke: currentColor; stroke-width: 2; stroke-linejoin: round; vector-effect: non-scaling-stroke }
.curve polyline.total-today { stroke-width: 1.5; stroke-dasharray: 4 4 }
.total-today { color: var(--muted-foreground) }

.rule {
  position: absolute;
  inset-inline: 0;
  border-bottom: 1px solid var(--border);
  color: var(--muted-foreground);
  font-size: 0.7rem;
  line-height: 1.2;
}
.rule span { position: absolute; right: 100%; translate: -0.3rem -50% }

.marker {
  position: absolute;
  z-index: 1;
  width: 0.8rem;
  height: 0.8rem;
  translate: -50% 50%;
  border: 2px solid var(--sheet);
  border-radius: 50%;
  background: currentColor;
}

.legend { display: flex; flex-wrap: wrap; gap: 0.2rem 1rem; margin: 0; padding: 0; list-style: none; font-size: 0.82rem }
.legend li { display: flex; align-items: center; gap: 0.35rem; margin: 0 }
.legend i { width: 1.1rem; border-top: 3px solid }
.legend i.total-today { border-top: 2px dashed }
