.summary { color: var(--soft-ink) }
.shelf { display: grid; grid-template-columns: repeat(auto-fill, minmax(min(11rem, 40%), 1fr)); gap: 0.75rem; padding: 0; list-style: none }
.shelf li { margin: 0 }

.tile {
  display: grid;
  grid-template-columns: minmax(0, 1fr);
  justify-items: center;
  gap: 0.15rem;
  width: 100%;
  height: 100%;
  padding: 0.75rem 0.5rem;
  border: 1px solid var(--hairline);
  border-radius: 0.9rem;
  background: #ffffff08;
  text-align: center;
}

.tile:hover { background: #ffffff14 }
.tile[aria-current=true] { border-color: var(--clutch) }
.tile strong { font: 700 1.05rem var(--font-heading) }

.thumbnail { width: 100%; height: var(--thumbnail-height, 4.5rem); fill: none; stroke: var(--dry); stroke-width: 15 }
.oiled .thumbnail { stroke: var(--oil) }
.cogs { stroke-dasharray: 0.44 0.56; stroke-dashoffset: 0.22 }

.drops { display: inline-flex; color: #55656f }
.drops > span { display: flex }
.earned { color: var(--oil) }
.earned :global(svg) { fill: currentColor }
