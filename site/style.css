@import "stet/look";

@palette { color: #ffb92e; gray: cool }

:root {
  --font-heading: "Iowan Old Style", "Palatino Linotype", Palatino, "Liberation Serif", serif;
  --oil: #ffb92e;
  --dry: #62737f;
  --clutch: #5fd0ee;
  --neighbor: #c9b6f2;
  --rust: #ff9673;
  --hairline: #ffffff1a;

  /* The ground of the chart and the advice, and the lighter one of hubs, choices and dialogs. */
  --panel: #081015;
  --plate: #101c24;

  /* Sentences, small labels, and words on the clutch's blue. */
  --soft-ink: #b4c3cc;
  --faint-ink: #9db0bb;
  --clutch-ink: #04202a;
}

body { background: #0a1319 }
h2 { font-family: var(--font-heading) }

.game {
  display: grid;
  grid-template: auto 1fr / minmax(0, 1fr);
  min-height: 100dvh;
  /* These rings are the marks that a lathe leaves on a clock's plate. */
  background:
    repeating-radial-gradient(circle at 34% 58%, #ffffff05 0 1px, transparent 2px 7px),
    radial-gradient(circle at 34% 58%, #1c3542, #0a1319 70%);
}

.masthead { display: flex; align-items: center; gap: 0.25rem; padding: 0.6rem 2rem; border-bottom: 1px solid var(--hairline) }
.masthead h1 { display: flex; align-items: center; gap: 0.5rem; margin: 0 auto 0 0; font-size: 1.3rem; white-space: nowrap }
.masthead h1 svg { color: var(--oil); fill: var(--oil) }

/* A finger that slides on Skip would otherwise scroll it along, or pinch with one that's resting. */
#skip { touch-action: none }
#skip:enabled { color: var(--oil) }

/* Skip is pressed after every slip. Its clear borders make it a fingertip tall, and take no room. */
@media (forced-colors: none) {
  #skip { height: 2.75rem; margin-block: -0.25rem -0.5rem; border-block: solid transparent; border-block-width: 0.25rem 0.5rem; background-clip: padding-box }
}

/* A high-contrast theme would paint those borders, so there it has an empty box of that height. */
@media (forced-colors: active) {
  #skip { position: relative }
  #skip::after { content: ""; position: absolute; inset: -0.25rem 0 auto; height: 2.75rem }
}

.game > main {
  display: grid;
  grid-template: "title panel" auto "stage panel" minmax(4rem, 1fr) "bench panel" auto / minmax(0, 1fr) clamp(23rem, 32vw, 32rem);
  gap: 0.5rem 2rem;
  width: 100%;
  max-width: 110rem;
  margin: 0 auto;
  padding: 1.25rem 2rem;
}

.title { grid-area: title }
.title h2 { margin: 0; font-size: 2.2rem; line-height: 1.15 }
.title p { max-width: 42rem; margin: 0.3rem 0 0; color: var(--soft-ink); font-size: 1.02rem }
.stage { grid-area: stage; position: relative }
.bench { grid-area: bench; display: flex; flex-wrap: wrap; align-items: end; gap: 0.75rem 1.75rem }

.panel {
  grid-area: panel;
  display: flex;
  flex-direction: column;
  gap: 0.75rem;
  padding: 1.25rem;
  border: 1px solid var(--hairline);
  border-radius: 1.5rem;
  background: var(--panel);
}

/* It has room for the button's longer words, so that it needn't grow during a hold. */
.console { display: grid; gap: 0.5rem; min-width: 14.5rem }

dialog { border-radius: 1.25rem; background: var(--plate) }
dialog.overlay-shelf { width: 56rem }
dialog.overlay-help li + li { margin-top: 0.5rem }
.overlay-title { display: flex; align-items: center; justify-content: space-between }
.overlay-title h2 { margin: 0; font-size: 1.6rem }

@media (max-width: 64rem) {
  .masthead button { padding-inline: 0.45rem }
}

@media (max-width: 56rem) {
  .masthead { gap: 0; padding: 0.3rem 0.4rem 0.3rem 0.75rem; overflow-x: clip }
  .masthead h1 { gap: 0.25rem; font-size: clamp(0.9rem, 4.6vw, 1.2rem) }
  .masthead button { min-width: 0; padding-inline: clamp(0.4rem, 2.6vw, 0.8rem) }
  .tool-label { display: none }
  #skip { flex: none; min-width: 2.75rem }
  #skip .tool-label { display: inline }
  .game > main { gap: 0.4rem 1rem; padding: 0.6rem 0.75rem }
  .title h2 { font-size: 1.4rem }
  .title p { margin-top: 0.1rem; font-size: 0.85rem; line-height: 1.3 }
  .bench { gap: 0.4rem 0.75rem }
  .panel { gap: 0.3rem; padding: 0.7rem }
  .console { min-width: 8.5rem }
}

/* On a narrow phone, the game's name takes two lines to leave room for Skip. */
@media (max-width: 32rem) {
  .masthead h1 { flex: 0 0 5.25rem; font-size: 0.8rem; line-height: 1.1; white-space: normal }
  .masthead button { flex: 0 1 2.4rem; padding-inline: 0 }
  #skip svg { display: none }

  /* Beside a scroll bar this spills into the margins, since a second row would move the button. */
  .bench { flex-wrap: nowrap; justify-content: center }
}

/* On an upright screen everything is in one column, with the button under the thumb. */
@media (max-width: 40rem), (orientation: portrait) {
  .game > main { grid-template: "title" auto "stage" minmax(4rem, 1fr) "bench" auto "panel" minmax(min-content, min(53dvh, 31rem)) / minmax(0, 1fr) }
}

/* On a phone that's on its side, the button goes beside the chart. */
@media (min-width: 35rem) and (max-height: 32rem) {
  .game > main { grid-template: "title panel" auto "stage panel" minmax(4rem, 1fr) "bench panel" auto / minmax(0, 1fr) 52% }
  .panel { flex-direction: row }
  .console { flex: 0 0 42%; align-content: space-between }
}

/* A choice of clutches has a row under the gears. On an upright screen it goes beside the chart. */
@media (width > 40rem) and (orientation: landscape), (min-width: 35rem) and (max-height: 32rem) {
  .game > main.has-choice { grid-template-areas: "title panel" "stage panel" "chooser panel" "bench panel"; grid-template-rows: auto minmax(4rem, 1fr) auto auto }
  .chooser { grid-area: chooser; grid-auto-flow: column }
}

@media (width < 35rem), (max-width: 40rem) and (height > 32rem), (orientation: portrait) {
  .has-choice { --chooser-width: clamp(5.75rem, 25vw, 11rem) }
  /* The chart's row is tall enough for three clutches' buttons. */
  .has-choice .chart { min-height: 8.4rem; margin-right: calc(var(--chooser-width) + 0.4rem) }
  .chooser { grid-area: panel; place-self: start end; width: var(--chooser-width); margin: 0.75rem }
}

/* On a short screen the story goes below the bottom edge, and a worn clutch's limits go beside the name. */
@media (max-width: 40rem) and (32rem < height < 40rem), (width < 35rem) and (height <= 32rem), (height < 22.5rem), (width > 56rem) and (height < 26rem) {
  .game > main { position: relative; padding-block: 0.4rem }
  .title { display: flex; align-items: center; gap: 0.6rem }
  .title h2 { font-size: 1.15rem; white-space: nowrap }
  .title p { margin: 0; font-size: 0.75rem; line-height: 1.2 }
  .story { position: absolute; inset: 100% 0 auto; padding: 0.5rem 0.75rem 1rem; font-size: 0.85rem; line-height: 1.125rem }
}

/* In a window that's narrow and shorter still, the score and the pace go below the edge too. */
@media (width < 35rem) and (height <= 32rem) {
  .game > main { grid-template: "title" auto "stage" minmax(4rem, 1fr) "panel" auto / minmax(0, 1fr) }
  .bench { grid-area: auto; position: absolute; inset: 100% 0.75rem auto; height: 3rem }
  .story { top: calc(100% + 3rem) }
}

@media (prefers-reduced-motion: reduce) {
  * { animation: none !important }
}
