.preview { --thumbnail-height: 8rem }
.gear-size { display: grid; grid-template-columns: 3.5rem 1fr 4rem; align-items: center; gap: 0.5rem }
.gear-size input { width: 100% }
.teeth { text-align: end; font-variant-numeric: tabular-nums }
.summary { color: var(--oil); font-weight: 600 }
