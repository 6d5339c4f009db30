/* The rules for a part are together, with what it does on each screen. A screen is low up to 450 pixels
   high, as a phone on its side is, and narrow up to 760 wide. Any other is roomy. */
@import "stet/look";
@palette { color: #f2b63c }

:root {
  --gold: #ffd77e;
  --cream: #f6edd8;
  --coral: #ffb4a2;

  /* This is dark enough for the panel's words to be read even over white. */
  --shade: rgb(3 10 9 / 0.82);
}

html, body { margin: 0; height: 100%; overflow: hidden; background: #06120f; }

/* The nest takes every pinch for its own zoom, so a page that had been magnified would stay so. */
*, ::backdrop { touch-action: pan-x pan-y; }

canvas { position: fixed; inset: 0; width: 100%; height: 100%; touch-action: none; cursor: crosshair; }
canvas:focus-visible { outline: 1px solid color-mix(in srgb, var(--gold) 35%, transparent); outline-offset: -1px; }
.no-gpu { position: fixed; inset: 40% 1rem auto; text-align: center; }

/* THE PANEL. On a roomy screen the foot of the nest leaves room for one low bar, so the title and the
   buttons stand on its ends. A low screen has room for little but the nest, so the story does. */

/* It lets the pointer through, so the hornet can be flown behind it. */
.panel {
  position: fixed; inset: auto 0 0; display: flex; flex-wrap: wrap; align-items: end; gap: 0.4rem 1.5rem;
  padding: 0.5rem 1rem; color: var(--cream); pointer-events: none; user-select: none;
  background: var(--shade);

  @media (min-width: 761px) and (min-height: 451px) { flex-wrap: nowrap; align-items: center; padding-block: 0.3rem; }
  @media (max-height: 450px) { padding-block: 0.25rem; row-gap: 0.1rem; }

  /* In these windows it would reach a hunt's perch, so it keeps to the left. */
  @media (min-width: 480px) and (max-width: 760px) and (min-aspect-ratio: 3/4) {
    &.hunting { max-width: 23rem; border-top-right-radius: 0.75rem; }
  }
}

.story {
  flex: 1 1 31rem; line-height: 1.3;
  & p { margin: 0; }

  @media (max-height: 450px) {
    position: absolute; bottom: 100%; left: 0; padding: 0.2rem 1rem 0;
    border-top-right-radius: 0.75rem; background: var(--shade);
  }
}

.title {
  & h1 { margin: 0; font: 500 1.45rem/1.25 "Iowan Old Style", Palatino, Georgia, serif; color: var(--gold); }

  @media (min-width: 761px) and (min-height: 451px) {
    position: absolute; bottom: 100%; left: 0; padding: 0.35rem 1rem 0;
    border-top-right-radius: 0.75rem; background: var(--shade);
  }
  @media (max-height: 450px) { display: none; }

  /* A lower panel leaves a hunt's perch in view. */
  @media (max-width: 760px) { .hunting & { display: none; } }
}

.news {
  font-size: 0.9rem;

  @media (max-height: 450px) { font-size: 0.8rem; }

  /* With a pause's notice as well, the panel would reach a hunt's perch. */
  @media (max-width: 760px) and (max-height: 650px) { .hunting:has(.notice:not(:empty)) & { display: none; } }
}

.hint {
  font-size: 0.8rem; opacity: 0.75;

  @media (hover: none) { &.for-mouse { display: none; } }
  @media (hover: hover) { &.for-touch { display: none; } }
  @media (max-height: 450px) { &:not(.goal) { display: none; } }
}

.notice { font-size: 0.8rem; color: var(--gold); }

.figures {
  display: flex; gap: 1.1rem; margin: 0 auto 0 0; line-height: 1.3;
  & div { min-width: 2.9rem; }
  & dt { font-size: 0.72rem; color: inherit; opacity: 0.75; white-space: nowrap; }
  & dd { margin: 0; font-size: 1.1rem; font-variant-numeric: tabular-nums; }

  @media (min-width: 761px) and (min-height: 451px) { flex: none; }
  @media (max-width: 760px) {
    flex: 1 1 20rem; flex-wrap: wrap; justify-content: space-between; gap: 0 0.4rem;
    & div { min-width: 2.2rem; }
  }
  @media (max-width: 350px) {
    & dt { font-size: 0.66rem; }
    & dd { font-size: 0.95rem; }
  }
}

.buttons {
  display: flex; flex-wrap: wrap; align-items: center; gap: 0.5rem; pointer-events: auto;
  & button { padding-inline: 0.55rem; font-size: 0.875rem; }
  & .pause { min-width: 4.2em; }

  @media (min-width: 761px) and (min-height: 451px) {
    position: absolute; bottom: 100%; right: 0; padding: 0.35rem 1rem 0 0.4rem;
    border-top-left-radius: 0.75rem; background: var(--shade);
  }
  @media (max-width: 370px) {
    gap: 0.2rem;
    & button { padding-inline: 0.25rem; }
    & .pause { min-width: 3.7em; }
  }
}

/* THE TOP ROW. It has the Energy key and the zoom buttons in its corners, and the hunt's bar between. */

main {
  --row-top: 1.5rem;
  --row-height: 2rem;
  --row-gap: 0.25rem;
  --row-margin: 1rem;
  --corners-top: var(--row-top);

  /* The key is as wide as its scale and its words, and the zoom is three square buttons. */
  --scale-width: 12vw;
  --key-width: calc(var(--scale-width) + 6.25rem);
  --zoom-width: calc(3 * var(--row-height) + 2 * var(--row-gap));

  /* The row is raised to clear the bees. */
  @media (max-height: 450px) { --row-top: 0.25rem; }

  /* The hunt's bar can't fit between the key and the zoom buttons, so those go below it. */
  @media (max-width: 560px) {
    --row-top: 0.25rem;
    --corners-top: calc(var(--row-top) + var(--row-height) + var(--row-gap));
  }
}

.key {
  position: fixed; top: var(--corners-top); left: var(--row-margin); height: var(--row-height);
  display: flex; align-items: center; gap: 0.4rem; padding-inline: 0.5rem; border-radius: 0.5rem;
  font-size: 0.75rem; color: var(--cream); background: var(--shade); pointer-events: none; user-select: none;
}

/* These are the colors of lens.energy_color, as they come out on the screen. */
.scale {
  width: clamp(3rem, var(--scale-width), 6rem); height: 0.6rem; border-radius: 0.3rem;
  background: linear-gradient(to right, #5c0b82 10%, #2375c9 48%, #65d29c);
}

/* extra/zoomable keeps its buttons this far inside the bottom right corner of their box. */
.zoom {
  --inset: 0.5rem;
  position: fixed; top: var(--corners-top); right: calc(var(--row-margin) - var(--inset));
  width: 10rem; height: calc(var(--row-height) + var(--inset)); pointer-events: none;
  & button { pointer-events: auto; }
}

/* It's as wide as the room that its neighbors leave, and fills from the right. So its button stays
   under the mouse that pressed it, which would otherwise send the hornet there. */
.hunt-bar {
  --left: calc(var(--row-margin) + var(--key-width) + var(--row-gap));
  --right: calc(var(--row-margin) + var(--zoom-width) + var(--row-gap));
  position: fixed; top: var(--row-top); right: var(--right);
  width: min(24rem, 100vw - var(--left) - var(--right)); height: var(--row-height);
  display: flex; justify-content: end; gap: var(--row-gap); pointer-events: none; user-select: none;

  @media (max-width: 560px) { --left: var(--row-margin); --right: var(--row-margin); }
}

.hunt, .revive {
  flex: none; width: 4.1rem; height: var(--row-height); min-height: 0; padding: 0; font-size: 0.875rem;
  pointer-events: auto;
}

.gauge {
  flex: 1; display: grid; grid-template-columns: 1fr auto 3.7em; align-content: center; gap: 0.15rem 0.3rem;
  padding-inline: 0.4rem; border-radius: 0.5rem; font-size: 0.875rem; line-height: 1.2; white-space: nowrap;
  font-variant-numeric: tabular-nums; color: var(--cream); background: var(--shade);

  /* The hunt's bar is short where it only just shares the row, and on the narrowest phones. */
  @media (min-width: 561px) and (max-width: 720px) {
    font-size: 0.75rem;
    & .noun { position: absolute; opacity: 0; }
  }
  @media (max-width: 350px) { font-size: 0.75rem; }
}
.time { text-align: end; }
.meter { grid-column: 1 / -1; height: 0.35rem; overflow: hidden; border-radius: 0.2rem; background: rgb(255 255 255 / 0.22); }
.meter div { height: 100%; background: #f2b63c; }
.low .strength { font-weight: 700; color: var(--coral); }
.low .strength svg { display: inline; width: 1em; height: 1em; margin-right: 0.25em; vertical-align: -0.15em; }
.low .meter div { background: repeating-linear-gradient(120deg, #ff7a5c 0 4px, #ffe3dc 4px 7px); }

/* THE MARKS beside a hunt's hornet. */

.marks { position: fixed; inset: 0; pointer-events: none; user-select: none; }
.marks span {
  position: absolute; padding: 0 0.3rem; border-radius: 0.6rem; font-weight: 700; line-height: 1.2;
  background: var(--shade);
}
.gain { translate: -100% -50%; font-size: 1.1rem; color: #ffc2e2; }
.cost { translate: 0 -50%; font-size: 0.9rem; color: var(--coral); }

/* THE GUIDE. */

.tips, .rules { display: grid; gap: 0.6rem; padding: 0; list-style: none; }
.tips strong, .rules strong { color: var(--gold); }

/* Its button takes the focus, so a Guide that had to scroll to it would open at its end. */
dialog:has(.guide-exit) { padding-bottom: 0; }
.guide-exit { position: sticky; bottom: 0; margin: 0; padding-block: 0.75rem 1rem; background: inherit; }

/* THE CARD. The colony goes on in plain view behind it. Only the buttons fade, since they're out of reach. */

.result { width: min(23rem, 100vw - 1.5rem); padding: 1rem 1.25rem; user-select: none; }
.result::backdrop { background: none; }
main:has(.result) :is(.buttons, .hunt-bar, .zoom) button { opacity: 0.35; }
.result > *, .result p, .result dl, .result dd { margin: 0; }
.result h2 { color: var(--gold); outline: none; }
#account { display: grid; gap: 0.5rem; margin-block: 0.25rem 0.9rem; }
.score { font-size: 1.1rem; }
.beaten { font-weight: 700; color: var(--gold); }
.spent dl { display: flex; gap: 1.25rem; }
.spent dl div { display: flex; align-items: baseline; gap: 0.4rem; }
.spent dt { color: inherit; }
.spent dd { font-weight: 700; }
.choices { display: flex; gap: 0.5rem; }
