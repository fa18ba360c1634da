/* A finger doesn't grow with the text, so these are in pixels. The advice and the messages keep
   clear of the buttons by sums of them, and test/phones.mjs says whether everything still fits. */
:global(:root) {
  --screen-edge: 12px;
  --group-gap: 8px;
  --button-gap: 6px;
  --tool-size: 44px;
  --thumb-width: 64px;
  --thumb-height: 56px;

  /* The room that a column of tools, or a thumb's buttons, take from the edge of the screen. */
  --tools-room: calc(var(--screen-edge) + var(--tool-size) + var(--group-gap));
  --thumb-room-across: calc(var(--screen-edge) + 2 * var(--thumb-width) + var(--button-gap) + var(--group-gap));
  --thumb-room-up: calc(2 * var(--screen-edge) + 2 * var(--thumb-height) + var(--button-gap));
}

.panel { border-radius: .75rem; background: var(--paper); box-shadow: 0 2px 12px #0003 }

.bar { position: absolute; inset: .75rem .75rem auto; display: flex; justify-content: space-between; align-items: start; gap: .5rem }

.tally { padding: .55rem .9rem }
h1 { margin: 0; font-size: 1.15rem }
dl { display: flex; gap: 1rem; margin: 0 }
dt { font-size: .7rem; color: #655f50; white-space: nowrap }
dd { margin: 0; font-weight: 700; font-variant-numeric: tabular-nums; white-space: nowrap }
.bad dd { color: var(--red) }
.time { min-width: 3.2rem }

.tools { display: flex; gap: .35rem }
.tools :global(button) { border: 0; background: var(--paper); box-shadow: 0 2px 12px #0003 }

/* The bottom of the window is where the thumbs are. */
:global(.toasts) { --toasts-inset: 6.25rem auto auto .75rem }

.overview { position: absolute; top: 4.25rem; right: .75rem; width: clamp(6rem, min(12vw, 24dvh), 12rem); padding: .5rem }
.overview p { margin: .3rem 0 0; font-size: .72rem; text-align: center }
.overview b { display: block }

.pad { position: absolute; inset: auto .75rem .75rem; display: flex; justify-content: center; gap: .4rem; user-select: none; -webkit-user-select: none }

.control {
  display: flex;
  align-items: center;
  justify-content: center;
  gap: .45rem;
  width: auto;
  padding: .4rem .7rem .4rem .45rem;
  border-radius: .6rem;
  background: #1b2029c4;
  color: #fff;
  font-size: .85rem;
  white-space: nowrap;
}

.control:not(.ready) { opacity: .55 }
.control.clip.ready, .control.flick.ready { background: var(--anchor); color: var(--ink) }
.control.down { background: var(--rope) }
.cap { min-width: 1.6rem; padding: .1rem .4rem; border-radius: .3rem; background: var(--paper); color: var(--ink); font-weight: 700; text-align: center }
.symbol { display: none }

/* A tall, narrow screen already shows most of the cliff, and has no room beside it. */
@media (orientation: portrait) {
  .overview { display: none }
}

/* On a low screen, a long name wraps, to leave the advice room beside it. */
@media (orientation: landscape) and (height < 30rem) {
  h1 { max-width: max(9rem, 29vw - 2.8rem) }
}

/* This keeps all seven buttons in one row. */
@media (width < 48rem) {
  .control { gap: .25rem; padding-right: .45rem }
}

@media (pointer: coarse) {
  .tools { --control-height: var(--tool-size); gap: var(--button-gap) }
}

/* Running goes under the left thumb, and the rope under the right. */
@media (pointer: coarse), (width < 44rem) {
  .bar { inset: var(--screen-edge) var(--screen-edge) auto; gap: var(--group-gap) }

  .pad {
    inset: auto var(--screen-edge) var(--screen-edge);
    display: grid;
    grid-template:
      "clip flick . . haul" var(--thumb-height)
      "left right . kick pay" var(--thumb-height)
      / var(--thumb-width) var(--thumb-width) 1fr var(--thumb-width) var(--thumb-width);
    gap: var(--button-gap);
  }

  .control { flex-direction: column; gap: 0; min-height: 0; padding: 0; font-size: min(.7rem, 13px) }
  .cap { display: none }
  .symbol { display: block; font-size: min(1.3rem, 26px); line-height: 1.1 }
  .left { grid-area: left }
  .right { grid-area: right }
  .pay_out { grid-area: pay }
  .haul { grid-area: haul }
  .kick { grid-area: kick }
  .clip { grid-area: clip }
  .flick { grid-area: flick }
  .overview { width: 15dvh }
  .overview p { display: none }
}

/* The advice goes below the counts, except on three shapes of screen. No screen has two of those
   shapes, so none of them overrides another. */
.advice {
  position: absolute;
  top: 6.5rem;
  left: 50%;
  width: min(30rem, 100vw - 1.5rem);
  margin: 0;
  padding: .8rem 1.2rem;
  translate: -50%;
  font: 1.15rem/1.35 var(--font-heading);
  text-align: center;
}

/* On a low, wide screen, it goes beside the counts. */
@media (orientation: landscape) and (width >= 42rem) and (height < 30rem) {
  .advice { top: .75rem; width: 42vw; padding: .5rem .75rem; font-size: .9rem }
}

/* On a small one on its side there's no room for that, so it goes between the thumbs. */
@media (orientation: landscape) and (width < 42rem) {
  .advice { top: auto; bottom: var(--screen-edge); width: calc(100vw - 2 * var(--thumb-room-across)); padding: 8px; font-size: min(.9rem, 4.5dvh) }
}

/* The narrowest screen has no room for a row of tools beside the counts. So they go in a column,
   and all else keeps clear of that. */
@media (width < 22.5rem) {
  .tools { flex-direction: column }
  .tally { padding-inline: 10px }
  dl { flex-wrap: wrap; gap: 0 14px }
  .time { min-width: 0 }
  :global(.toasts) { width: calc(100vw - .75rem - var(--tools-room)) }

  /* When it's upright, the advice goes above the thumbs. */
  @media (orientation: portrait) {
    .advice { top: auto; bottom: var(--thumb-room-up); padding: 10px 12px; font-size: min(1.15rem, 5vw) }
  }
}
