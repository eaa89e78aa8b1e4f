.chooser { grid-area: chooser; position: relative; display: grid; grid-auto-flow: column; grid-auto-columns: minmax(0, 1fr); gap: 0.75rem }

/* Its size doesn't follow its words, so that choosing moves nothing. */
.choice {
  display: grid;
  place-content: center;
  gap: 0;
  min-width: 0;
  height: 3.5rem;
  padding: 0;
  border: 1px solid #5fd0ee66;
  border-radius: 0.9rem;
  background: var(--plate);
  line-height: 1.15;
  text-align: center;
  white-space: nowrap;
  touch-action: manipulation;
}

.choice:hover { background: #182b37 }
.choice b { font: 700 1.35em/1 var(--font-heading) }
.state { color: var(--soft-ink); font-size: 0.88em }

.choice[aria-pressed=true] { background: var(--clutch); color: var(--clutch-ink) }
.choice[aria-pressed=true] .state { color: inherit }
.choice[aria-disabled=true] { border: 1px dashed var(--dry); background: none; color: var(--faint-ink); opacity: 1 }
