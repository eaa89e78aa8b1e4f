/*
Every rule that depends on the window's size is here. The other sheets describe a large window.

A window has just one of these four layouts. Sizes are in rem, which is usually 16 pixels.

  Layout     Height        Width                       Columns  The clutches' buttons
  wide       over 32       over 40, and landscape      two      under the gears
  upright    over 32       up to 40, or portrait       one      beside the chart
  sideways   up to 32      from 35                     two      under the gears
  tiny       up to 32      under 35                    one      beside the chart

In any layout, the toolbar and the lettering then shrink with the width, and some parts give way
where room is short. No block sets what another does in the same window, except that the one-line
title shrinks the compact title further.

Each selector starts with .game, so that it outranks the plain rule in any other sheet.
*/

/* ---- The layouts. The wide one needs no rules. ---- */

/* Upright: everything is in one column, with the button under the thumb. */
@media (height > 32rem) and ((width <= 40rem) or (orientation: portrait)) {
  .game > main { grid-template: "title" auto "stage" minmax(4rem, 1fr) "bench" auto "panel" minmax(min-content, min(53dvh, 31rem)) / minmax(0, 1fr) }
}

/* Sideways: the button goes beside the chart. */
@media (height <= 32rem) and (width >= 35rem) {
  .game > main { grid-template-columns: minmax(0, 1fr) 52% }
  .game .panel { flex-direction: row }
  .game .console { flex: 0 0 42%; align-content: space-between }
}

/* Tiny: the score and the pace go below the edge, and the chart has no caption. */
@media (height <= 32rem) and (width < 35rem) {
  .game > main { --bench-below: 3rem; grid-template: "title" auto "stage" minmax(4rem, 1fr) "panel" auto / minmax(0, 1fr) }
  .game .bench { grid-area: auto; position: absolute; inset: 100% 0.75rem auto; height: var(--bench-below) }
  .game .chart figcaption { display: none }
}

/* Upright and tiny: the clutches' buttons go beside the chart, which is tall enough for three. */
@media
  (height > 32rem) and ((width <= 40rem) or (orientation: portrait)),
  (height <= 32rem) and (width < 35rem) {
  .game .has-choice { --chooser-width: clamp(5.75rem, 25vw, 11rem) }
  .game .has-choice .chart { min-height: 8.4rem; margin-right: calc(var(--chooser-width) + 0.4rem) }
  .game .chooser { grid-area: panel; grid-auto-flow: row; place-self: start end; width: var(--chooser-width); margin: 0.75rem }
}

/* ---- The toolbar closes up in three steps. ---- */

/* Its buttons keep their labels. */
@media (56rem < width <= 64rem) {
  .game .masthead button { padding-inline: 0.45rem }
}

/* Its buttons and the game's name shrink with the window. */
@media (32rem < width <= 56rem) {
  .game .masthead h1 { font-size: clamp(0.9rem, 4.6vw, 1.2rem) }
  .game .masthead button { padding-inline: clamp(0.4rem, 2.6vw, 0.8rem) }
}

/* The game's name takes two lines to leave room for Skip, which loses its icon. */
@media (width <= 32rem) {
  .game .masthead { --skip-icon: none }
  .game .masthead h1 { flex: 0 0 5.25rem; font-size: 0.8rem; line-height: 1.1; white-space: normal }
  .game .masthead button { flex: 0 1 2.4rem; padding-inline: 0 }

  /* A second row for the pace would move the button, so beside a scroll bar it spills into the margins. */
  .game .bench { flex-wrap: nowrap; justify-content: center }
}

/* ---- Compact: smaller words and gaps, and no label in the toolbar but Skip's. ---- */

@media (width <= 56rem) {
  .game .masthead { gap: 0; padding: 0.3rem 0.4rem 0.3rem 0.75rem; overflow-x: clip }
  .game .masthead h1 { gap: 0.25rem }
  .game .masthead button { min-width: 0 }
  .game .tool-label { display: none }

  .game > main { gap: 0.4rem 1rem; padding: 0.6rem 0.75rem }
  .game .title h2 { font-size: 1.4rem }
  .game .title p { margin-top: 0.1rem; font-size: 0.85rem; line-height: 1.3 }

  .game .panel { gap: 0.3rem; padding: 0.7rem }
  .game .console { min-width: 8.5rem }
  .game .coach { min-height: 3.8rem }
  .game .coach strong { font-size: 1.1rem }
  .game .coach p { margin: 0; font-size: 0.85rem }
  .game .clutch, .game .finish button { height: 3.4rem; padding-inline: 0.5rem; font-size: 1.2rem }
  .game .clutch kbd { display: none }

  .game .bench { gap: 0.4rem 0.75rem }
  .game .score { flex-basis: 9rem; gap: min(0.9rem, 3vw) }
  .game .score dt { font-size: 0.6rem; letter-spacing: 0.06em }
  .game .score dd { font-size: 1.1rem }
  .game .oil-level { grid-template-columns: 1fr }
  .game .gauge { height: 0.25rem }
  .game .segmented button { padding-inline: min(0.5rem, 1.5vw); font-size: 0.8rem }
}

/* ---- What gives way where room is short. ---- */

/* The title takes one line, with any warning beside the name, and the story goes below the edge: */
@media
  /* in every tiny window, */
  (height <= 32rem) and (width < 35rem),
  /* on a short upright phone, */
  (32rem < height < 40rem) and (width <= 40rem),
  /* and in the shortest sideways windows, where a title that isn't compact gives way sooner. */
  (height < 26rem) and ((height < 22.5rem) or (width > 56rem)) {
  .game > main { position: relative; padding-block: 0.4rem }
  .game .title { display: flex; align-items: center; gap: 0.6rem }
  .game .title h2 { font-size: 1.15rem; white-space: nowrap }
  .game .title p { margin: 0; font-size: 0.75rem; line-height: 1.2 }
  .game .story { position: absolute; inset: calc(100% + var(--bench-below, 0rem)) 0 auto; padding: 0.5rem 0.75rem 1rem; font-size: 0.85rem; line-height: 1.125rem }
}

/* The chart loses its key. */
@media (width <= 56rem) and (height <= 50rem) {
  .game .chart { gap: 0.2rem }
  .game .rings { min-height: min(10rem, 26dvh) }
  .game .chart .key { display: none }
}

/* The narrowest upright windows wrap the chart's caption, so the shortest of those go without it. */
@media (width < 23rem) and (32rem < height <= 33rem) {
  .game .chart figcaption { display: none }
}

/* The clutches' buttons are smaller. */
@media (width <= 56rem), (height <= 32rem) {
  .game .chooser { gap: 0.2rem }
  .game .choice { height: 2.75rem; border-radius: 0.7rem; font-size: 0.75rem }
}

/* A gear's letter needs the whole of its plate. */
@media (width <= 40rem), (height <= 32rem) {
  .game .letter { translate: none; scale: 1.4 }
  .game .lettering .count { display: none }
}
