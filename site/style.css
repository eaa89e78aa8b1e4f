@import "stet/look";
@import "./windows.css";

@palette { color: #ffb92e; gray: cool }

:root {
  --font-heading: "Iowan Old Style", "Palatino Linotype", Palatino, "Liberation Serif", serif;
  --oil: #ffb92e;
  --dry: #62737f;
  --clutch: #5fd0ee;
  --neighbor: #c9b6f2;
  --rust: #ff9673;
  --hairline: #ffffff1a;

  /* The ground of the chart and the advice, and the lighter one of hubs, choices and dialogs. */
  --panel: #081015;
  --plate: #101c24;

  /* Sentences, small labels, and words on the clutch's blue. */
  --soft-ink: #b4c3cc;
  --faint-ink: #9db0bb;
  --clutch-ink: #04202a;
}

body { background: #0a1319 }
h2 { font-family: var(--font-heading) }

.game {
  display: grid;
  grid-template: auto 1fr / minmax(0, 1fr);
  min-height: 100dvh;
  /* These rings are the marks that a lathe leaves on a clock's plate. */
  background:
    repeating-radial-gradient(circle at 34% 58%, #ffffff05 0 1px, transparent 2px 7px),
    radial-gradient(circle at 34% 58%, #1c3542, #0a1319 70%);
}

.masthead { display: flex; align-items: center; gap: 0.25rem; padding: 0.6rem 2rem; border-bottom: 1px solid var(--hairline) }
.masthead h1 { display: flex; align-items: center; gap: 0.5rem; margin: 0 auto 0 0; font-size: 1.3rem; white-space: nowrap }
.masthead h1 svg { color: var(--oil); fill: var(--oil) }

main {
  display: grid;
  grid-template: "title panel" auto "stage panel" minmax(4rem, 1fr) "bench panel" auto / minmax(0, 1fr) clamp(23rem, 32vw, 32rem);
  gap: 0.5rem 2rem;
  width: 100%;
  max-width: 110rem;
  margin: 0 auto;
  padding: 1.25rem 2rem;
}

/* A choice of clutches has a row under the gears. */
.has-choice { grid-template-areas: "title panel" "stage panel" "chooser panel" "bench panel"; grid-template-rows: auto minmax(4rem, 1fr) auto auto }

.title { grid-area: title }
.title h2 { margin: 0; font-size: 2.2rem; line-height: 1.15 }
.title p { max-width: 42rem; margin: 0.3rem 0 0; color: var(--soft-ink); font-size: 1.02rem }
.stage { grid-area: stage; position: relative }
.bench { grid-area: bench; display: flex; flex-wrap: wrap; align-items: end; gap: 0.75rem 1.75rem }

.panel {
  grid-area: panel;
  display: flex;
  flex-direction: column;
  gap: 0.75rem;
  padding: 1.25rem;
  border: 1px solid var(--hairline);
  border-radius: 1.5rem;
  background: var(--panel);
}

/* It has room for the button's longer words, so that it needn't grow during a hold. */
.console { display: grid; gap: 0.5rem; min-width: 14.5rem }

dialog { border-radius: 1.25rem; background: var(--plate) }
dialog.overlay-shelf { width: 56rem }
dialog.overlay-help li + li { margin-top: 0.5rem }
.overlay-title { display: flex; align-items: center; justify-content: space-between }
.overlay-title h2 { margin: 0; font-size: 1.6rem }

@media (prefers-reduced-motion: reduce) {
  * { animation: none !important }
}
