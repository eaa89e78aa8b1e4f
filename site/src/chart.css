.chart { --due: #8df0a8; display: flex; flex: 1; flex-direction: column; gap: 0.6rem; margin: 0 }
.rings { position: relative; flex: 1; min-height: min(11rem, 26dvh) }
svg { position: absolute; width: 100%; height: 100%; user-select: none }
text { text-rendering: geometricPrecision; text-anchor: middle; dominant-baseline: central }

.wedge { color: #7d909c }
.wedge.due { color: var(--due) }
.wedge.oiled { color: var(--oil) }
.ground { fill: currentColor; opacity: 0.1 }
.due .ground { opacity: 0.3 }
.threads { fill: none; stroke: currentColor; opacity: 0.6 }
.touching-thread { fill: none; stroke: #fff; stroke-width: 2.2 }

.cell path { fill: #46555f; stroke: var(--panel); stroke-width: 1.2; transition: fill 0.25s }
.cell text { fill: #f0f5f8; font-weight: 600 }
.cell.oily path { fill: var(--oil) }
.cell.oily text { fill: #4a2a00 }

.inner-trim { fill: none; stroke: var(--clutch); stroke-width: 3 }
.outer-trim { fill: none; stroke: var(--neighbor); stroke-width: 3 }
.countdown { fill: none; stroke: var(--clutch); stroke-width: 9; opacity: 0.6 }
.tally { fill: var(--foreground); font: 700 36px var(--font-heading) }
.tally-label { fill: var(--soft-ink); font-size: 14px }

figcaption { display: flex; flex-wrap: wrap; justify-content: center; gap: 0 0.8rem; margin: 0; color: var(--faint-ink); font-size: 0.78rem }
figcaption > :first-child { width: 100%; text-align: center; text-wrap: balance }
.key::before { content: ""; display: inline-block; box-sizing: border-box; width: 0.85em; height: 0.85em; margin-right: 0.35em; border: 2px solid; border-radius: 50% }
.key.inner::before { color: var(--clutch) }
.key.outer::before { color: var(--neighbor) }
.key.due::before { background: currentColor; color: var(--due) }

/* The chart's colors have meanings, so in a high-contrast theme it keeps them, and its dark ground. */
@media (forced-colors: active) {
  .rings, .key::before { forced-color-adjust: none; background: var(--panel) }
  .rings { border-radius: 1rem }
  .key::before { box-shadow: 0 0 0 1px var(--panel) }
}

@media (prefers-reduced-motion: reduce) {
  .touching-thread { display: none }
}
