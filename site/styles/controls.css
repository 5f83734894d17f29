.controls { display: grid; gap: 1rem }

.slider { display: grid; grid-template-columns: 1fr auto auto; align-items: center; column-gap: 0.3rem }
.slider label { font-weight: 600 }
.slider button { width: 1.5rem; height: 1.5rem; min-height: 0; padding: 0; color: var(--muted-foreground) }
.slider button[aria-pressed="true"] { color: var(--primary-text) }
.slider.bar { padding-top: 0.7rem; border-top: 1px solid var(--border) }
.slider .value { font-weight: 600; font-variant-numeric: tabular-nums }
.slider .track, .slider small { grid-column: 1 / -1 }
.slider small { color: var(--muted-foreground); font-size: 0.8rem }

/* The notch marks today's setting. A thumb's center stops half its width short of each end. */
.track { position: relative; display: grid }
.track input { position: relative; width: 100%; height: 1.4rem; min-height: 0; margin: 0 }
.track::before {
  content: "";
  position: absolute;
  inset-block: 0.1rem;
  left: calc(8px + (100% - 16px) * var(--today) / 100 - 1px);
  width: 2px;
  background: var(--unknown);
}

.controls .panel { gap: 0.55rem; padding-block: 0.85rem }
