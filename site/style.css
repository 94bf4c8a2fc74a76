/*
  There are three screens. Each has its wide layout first, and then these, in the window's pixels.
  A query inside another is a tighter case of the same layout.

    Screen       Layout    When
    The storm    narrow    720 wide or less
                 low       on its side and 500 high or less, even if it's narrow too
    A replay     upright   upright and 720 wide or less
                 low       on its side and 500 high or less
    The album    tight     790 wide or less
                 stacked   660 wide or less

  A replay has the storm's title, buttons and instruments too. Buttons are larger on a touch screen.
*/
@import "stet/look";
@palette { color: #ff9a52; gray: cool }

:root { --font-size: 14px; --font-heading: "Iowan Old Style", Palatino, Georgia, serif; }
html, body { height: 100%; overflow: hidden; background: #04060d; }

#world { position: fixed; inset: 0; width: 100%; height: 100%; touch-action: none; cursor: crosshair; }

/* --- The storm --- */

main > header { position: fixed; top: 1rem; left: 1.25rem; max-width: 15rem; pointer-events: none; text-shadow: 0 1px 6px black; }
main > header h1 { margin: 0; font-size: 1.4rem; font-weight: 400; letter-spacing: 0.02em; color: #f1e7dc; }
main > header p { margin: 0.25rem 0 0; font-size: 0.8rem; color: #b4bccf; }

.controls { --gap: 0.4rem; position: fixed; top: 1rem; right: 1.25rem; }
:is(.controls, .actions) button { border: 1px solid #fff3; border-radius: 2rem; background: #0a0e1ab0; color: #d5dae6; }
:is(.controls, .actions) button:hover { border-color: #fff6; }
.controls button[aria-pressed="true"] { border-color: #b9aaff; background: #3a3266c0; color: white; }

.instruments { position: fixed; left: 1.25rem; bottom: 1rem; width: 11rem; font-size: 0.75rem; line-height: 1.35; font-variant-numeric: tabular-nums; color: #b4bccf; pointer-events: none; }
.instruments dl { display: block; margin: 0; }
.instruments dl > div { display: flex; justify-content: space-between; }
.instruments :is(dt, dd, label, span) { margin: 0; font: inherit; color: inherit; }
.instruments .negative { color: #7cc7ff; }
.instruments .positive { color: #ffb27a; }
.instruments .total { margin-top: 2px; padding-top: 2px; border-top: 1px solid #fff3; color: #f1e7dc; }
.instruments label { margin-top: 0.4rem; gap: 3px; }
.instruments progress { width: 100%; height: 3px; }

.corner { position: fixed; right: 1.25rem; bottom: 1rem; width: min(15rem, 24vw); margin: 0; padding: 5px 5px 2px; display: block; border-radius: 2px; background: #cfc8ba; color: #27231f; font: italic 0.8rem/1.6 var(--font-heading); text-align: center; box-shadow: 0 6px 24px #000a; }
.corner canvas { display: block; width: 100%; max-height: 35dvh; object-fit: contain; }
.corner:hover { background: #eee7d8; }

/* An upright photograph is tall, so the window's height limits it too. */
@media (orientation: portrait) { .corner { width: min(24vw, 11dvh); font-size: 0.65rem; } }

/* Narrow: the buttons don't fit beside the title, so they go under it, above the plume. */
@media (width <= 720px) {
  main > header { max-width: none; }
  .controls { top: 5.6rem; right: auto; left: 1.25rem; }

  /* Four buttons of full size don't fit in one row. */
  @media (width <= 440px) {
    .controls { --gap: 0.25rem; right: 0.25rem; }
    .controls button { padding-inline: 0.5rem; gap: 0.25rem; font-size: 0.8rem; }
  }

  /* Nor do four small ones, with their icons. */
  @media (width <= 350px) { .controls svg { display: none; } }
}

/* Low: the plume reaches the top of the window, so a row of buttons would cover it. They make a
   square in the corner. */
@media (height <= 500px) and (orientation: landscape) {
  main > header { max-width: 15rem; }
  .controls { top: 0.5rem; right: 0.5rem; left: auto; display: grid; grid-template-columns: 1fr 1fr; gap: 0.25rem; }
  .controls button { flex-direction: column; gap: 0; height: 2.75rem; padding: 0 0.4rem; border-radius: 0.75rem; font-size: 0.75rem; line-height: 1.2; }
}

/* --- A replay --- */

.replaying #world { cursor: default; outline: 3px solid #b9aaffb0; outline-offset: -3px; }
.replaying > header [role="status"] { width: fit-content; padding: 0.15rem 0.6rem; border-radius: 0.8rem; background: #3a3266e0; color: white; }

.replay { position: fixed; left: 13rem; right: 1.25rem; bottom: 1rem; display: flex; flex-wrap: wrap-reverse; justify-content: end; align-items: flex-start; gap: 0.4rem 0.75rem; pointer-events: none; }
.replay > * { pointer-events: auto; }
.player { flex: 1 1 19rem; max-width: 34rem; margin-inline: auto; padding: 0.3rem 0.4rem; display: grid; grid-template-columns: auto auto 1fr auto; align-items: center; gap: 0.1rem 0.4rem; border: 1px solid #b9aaff70; border-radius: 0.75rem; background: #0a0e1ad8; }
.player h2 { grid-column: 1 / -1; margin: 0; font: 0.85rem/1.4 var(--font-sans); font-variant-numeric: tabular-nums; text-align: center; color: #f1e7dc; }
.player input { width: 100%; min-width: 0; height: 2rem; touch-action: none; }
.actions { display: grid; gap: 0.4rem; }

/* Upright: the player is cramped beside the instruments, so it takes a row above them, over the
   lake. Only the two actions stay beside them. */
@media (width <= 720px) and (orientation: portrait) {
  .replay { left: 1.25rem; display: grid; grid-template: auto minmax(6.25rem, auto) / 100%; align-items: end; }
  .player { width: 100%; }
  .actions { justify-self: end; max-width: calc(100% - 11.5rem); }
  .actions button { height: auto; white-space: normal; line-height: 1.1; }

  /* The actions shrink with the storm's buttons, which leaves room for their words. */
  @media (width <= 440px) { .actions button { padding-inline: 0.5rem; gap: 0.25rem; font-size: 0.8rem; } }

  /* That row would hide the crater, so the player takes the title's place. A wider window draws the
     crater larger, and so needs more height. */
  @media (height < 568px) or ((width >= 440px) and (height < 610px)) {
    .replaying > header { top: auto; bottom: 7.25rem; }
    .replaying > header p { margin: 0; }
    .replaying > header h1 { display: none; }
    .player { position: fixed; top: 0.4rem; left: 0.5rem; right: 0.5rem; width: auto; max-width: none; padding-inline: 0.2rem; }
    .actions { grid-row: 2; }

    /* A long caption may take a second line, which would reach the storm's buttons. */
    @media (width < 360px) { .replaying .controls { top: 6.6rem; } }
  }
}

/* Low: at full size, the title and the player would cover the plume. */
@media (height <= 500px) and (orientation: landscape) {
  .replaying > header { top: 0.6rem; left: 0.75rem; max-width: 7.75rem; }
  .replaying > header h1 { font-size: 0.85rem; }
  .replaying > header [role="status"] { padding-inline: 0.4rem; font-size: 0.7rem; }
  .replay { right: 0.5rem; bottom: 0.5rem; gap: 0.25rem 0.5rem; }
  .player { padding-block: 0.1rem; }
  .player h2 { font-size: 0.75rem; }
  .actions { gap: 0.25rem; }
  .actions button { padding-inline: 0.5rem; gap: 0.25rem; font-size: 0.75rem; }

  /* One above the other, the actions would reach the storm's buttons, so they share a row. */
  @media (height < 280px) {
    .actions { grid-auto-flow: column; }
    .actions button { width: 5.6rem; height: 2.75rem; white-space: normal; line-height: 1.1; }
  }
}

/* --- The album --- */

/* The photograph leaves this much height for the bar of buttons, and for a second note. */
dialog.album { --bar: 6rem; --notes: 0rem; width: fit-content; max-width: 98vw; max-height: 98dvh; padding: 0.75rem; }
.album:has(p + p) { --notes: 1.5rem; }
.album figure { --width: min(88vw, (94dvh - var(--bar) - var(--notes)) * var(--shape)); width: max(var(--width), 8rem); margin: 0 auto; }
.album canvas { display: block; width: var(--width); margin-inline: auto; }
.album p { margin: 0.25rem 0 0; font-size: 0.8rem; text-align: center; color: #ffb27a; }
.album .row { --gap: 0.25rem; justify-content: space-between; }
.album > .row { margin-top: 0.5rem; }
.album label { align-self: stretch; align-content: center; align-items: center; margin: 0; padding-inline: 0.5rem; column-gap: 0.4rem; }
.album input[aria-busy="true"] { background-color: #ff9a5280; cursor: progress; }

/* The caption has room for "kept" already, so that the switch doesn't move as it's pressed. */
.album h2 { min-width: 11.5em; margin: 0; font-size: 1rem; font-style: italic; font-weight: 400; text-align: center; }

/* Tight: at full size, the caption and the tools don't fit in one row. */
@media (width <= 790px) {
  .album h2 { font-size: 0.9rem; }
  .tools :is(button, label) { padding-inline: 0.4rem; column-gap: 0.25rem; font-size: 0.8rem; }
}

/* Stacked: nor do they when they're tight, so each has a row. */
@media (width <= 660px) {
  dialog.album { --bar: 9rem; }
  .album > .row { flex-direction: column; align-items: stretch; }

  /* With their icons, the four tools would touch, and then wrap. */
  @media (width <= 380px) { .tools svg { display: none; } }
}
