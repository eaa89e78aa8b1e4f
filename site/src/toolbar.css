/* Skip is pressed after every slip, so it keeps its label and a fingertip's width in any window. */
#skip {
  flex: none;
  min-width: 2.75rem;
  /* A finger that slides on it would otherwise scroll it along, or pinch with one that's resting. */
  touch-action: none;
}

#skip .tool-label { display: block }
#skip :global(svg) { display: var(--skip-icon, block) }
#skip:enabled { color: var(--oil) }

/* Its clear borders make it a fingertip tall, and take no room. */
@media (forced-colors: none) {
  #skip { height: 2.75rem; margin-block: -0.25rem -0.5rem; border-block: solid transparent; border-block-width: 0.25rem 0.5rem; background-clip: padding-box }
}

/* A high-contrast theme would paint those borders, so there it has an empty box of that height. */
@media (forced-colors: active) {
  #skip { position: relative }
  #skip::after { content: ""; position: absolute; inset: -0.25rem 0 auto; height: 2.75rem }
}
