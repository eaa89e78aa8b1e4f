/* Short advice keeps the room of long advice, so that the clutch button never moves under a finger. */
.coach { min-height: 4.7rem; text-align: center }
.coach strong { font: 700 1.35rem/1.3 var(--font-heading) }
.coach p { margin: 0.1rem 0 0; color: var(--soft-ink); font-size: 0.95rem; line-height: 1.35; text-wrap: balance }
.unbroken { white-space: nowrap }
.spreading strong, .oiled strong { color: var(--oil) }
.stopped strong, .over { color: var(--rust) }
.lifted strong, .worn { color: var(--clutch) }

.score { display: flex; flex: 1 1 16rem; gap: 1.75rem; margin: 0 }
dt { color: var(--faint-ink); font-size: 0.7rem; letter-spacing: 0.12em; text-transform: uppercase }
dd { margin: 0; font: 700 1.7rem/1.2 var(--font-heading); font-variant-numeric: lining-nums tabular-nums; white-space: nowrap }

.oil-level { display: grid; flex: 1; grid-template-columns: 8rem 1fr; align-items: center }
.oil-level dt { grid-column: 1 / -1 }
.gauge { position: relative; height: 0.6rem; overflow: hidden; border-radius: 1rem; background: #ffffff17 }
.gauge span { position: absolute; inset: 0 auto 0 0; border-radius: inherit; background: var(--oil); transition: width 0.2s }
.gauge .due { opacity: 0.28 }
