.clutch {
  gap: 0.9rem;
  width: 100%;
  height: 4rem;
  border: 0;
  border-radius: 2rem;
  background: linear-gradient(#8fe2f7, #3cb4d6);
  box-shadow: 0 5px 0 #17627a;
  color: var(--clutch-ink);
  font: 700 1.4rem var(--font-heading);
  white-space: normal;
  touch-action: none;
  user-select: none;
  -webkit-touch-callout: none;
  transition: box-shadow 60ms;
}

/* Only its shading sinks, since the button mustn't move during a hold. */
.clutch.held { background: #3cb4d6; box-shadow: 0 1px 0 #17627a, inset 0 4px 0 #17627a }
.clutch.wanted:not(.held) { animation: beckon 0.9s ease-in-out infinite alternate }
kbd { border-color: color-mix(in srgb, var(--clutch-ink) 33.3%, transparent); background: none; color: inherit; font-size: 0.75rem }

@keyframes beckon {
  to { box-shadow: 0 5px 0 #17627a, 0 2px 28px #5fd0eeaa }
}

@media (forced-colors: active) {
  .clutch { border: 2px solid }
}

@media (pointer: coarse) {
  kbd { display: none }
}
