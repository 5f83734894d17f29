.panel tr { --row-background: var(--sheet) }
.panel td.good_turned_away { color: var(--lost); font-weight: 600 }
.panel td.weak_passed { color: var(--let-in); font-weight: 600 }

.panel td.pass-rate { width: 45% }
.gauge { display: grid; grid-template-columns: minmax(4rem, 1fr) 2.8rem 4.8rem; align-items: center; gap: 0.4rem; width: 100% }
.gauge .meter { color: var(--primary-text) }
.gauge small { color: var(--muted-foreground) }
.meter .notch { position: absolute; inset-block: -0.25rem; width: 2px; translate: -50%; color: var(--foreground) }

.saved-name b { overflow-wrap: anywhere }
:is(.saved-name, .saved-verdict) small { display: block; color: var(--muted-foreground); font-size: 0.78rem; font-weight: 400 }
.saved-verdict small { white-space: normal }

#candidates :is(th, td) { padding-inline: 0.3rem; font-size: 0.81rem }
@media (width >= 44rem) {
  #logbook :is(th, td) { padding-inline: 0.2rem; font-size: 0.87rem }
  #logbook td:first-child { min-width: 10rem }
  #logbook :is(th, td):nth-child(5) { padding-left: 1.2rem }
  #sets :is(th, td) { padding-inline: 0.2rem }
}
.added { color: var(--primary-text); font-weight: 600 }
.decision:is(.good_turned_away, .weak_passed) { font-weight: 600 }
.decision:is(.unknown_passed, .unknown_turned_away) { color: var(--muted-foreground) }

.allowance { display: inline-flex; align-items: center; gap: 0.5rem }
.allowance small { color: var(--muted-foreground) }
.allowance input { width: 3.4rem; text-align: end; font-variant-numeric: tabular-nums }
.allowance.in-use input { border-color: var(--primary-text); color: var(--primary-text); font-weight: 600 }
