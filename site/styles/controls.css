/* The sliders stay in reach beside the tables, and scroll by themselves in a short window. */
.controls { position: sticky; top: 0.6rem; display: grid; gap: 0.5rem; max-height: calc(100dvh - 1.2rem); overflow-y: auto; scrollbar-width: thin }
.running-count { display: none }

.slider { display: grid; grid-template-columns: 1fr auto auto; align-items: center; column-gap: 0.3rem }
.slider label { font-weight: 600 }
.slider button { width: 1.5rem; height: 1.5rem; min-height: 0; padding: 0; color: var(--muted-foreground) }
.slider button[aria-pressed="true"] { color: var(--primary-text) }
.slider.bar { padding-top: 0.7rem; border-top: 1px solid var(--border) }
.slider .value { font-weight: 600; font-variant-numeric: tabular-nums }
.slider .track, .slider small { grid-column: 1 / -1 }
.slider small { margin-block: -0.1rem 0.2rem; color: var(--muted-foreground); font-size: 0.78rem; line-height: 1.2 }

/* The notch marks today's setting. A thumb's center stops half its width short of each end. */
.track { position: relative; display: grid }
.track input { position: relative; width: 100%; height: 1.4rem; min-height: 0; margin: 0 }
.track::before {
  content: "";
  position: absolute;
  inset-block: calc(50% - 0.45rem);
  left: calc(8px + (100% - 16px) * var(--today) / 100 - 1px);
  width: 2px;
  background: var(--unknown);
}

.controls .panel { gap: 0.35rem; padding: 0.55rem 1.1rem }
.controls .panel:first-child { gap: 0.3rem }
.allowance-count { font-size: 0.87rem; font-weight: 600; line-height: 1.2 }

/* The line goes beside the field and is no taller. A press can finish an entry, which mustn't move the button under it. */
.places { display: grid; grid-template-columns: auto 4.2rem minmax(0, 1fr); align-items: center; gap: 0.4rem }
.places > * { margin: 0 }
.places input { width: 100%; padding-inline: 0.4rem; font-variant-numeric: tabular-nums }
.places small { font-size: 0.78rem; line-height: 1.2 }
.places b { white-space: nowrap }
