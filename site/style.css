@import "stet/look";
@palette { color: #f2b63c }

html, body { margin: 0; height: 100%; overflow: hidden; background: #06120f; }

/* The nest takes every pinch for its own zoom, so a page that had been magnified would stay so. */
*, ::backdrop { touch-action: pan-x pan-y; }

canvas { position: fixed; inset: 0; width: 100%; height: 100%; touch-action: none; cursor: crosshair; }
canvas:focus-visible { outline: 1px solid rgb(255 215 126 / 0.35); outline-offset: -1px; }
.no-gpu { position: fixed; inset: 40% 1rem auto; text-align: center; }

/* This is dark enough for the panel's words to be read even over white. */
:root { --shade: rgb(3 10 9 / 0.82); }

/* The panel lets the pointer through, so the hornet can be flown behind it. */
.panel {
  position: fixed; inset: auto 0 0; display: flex; flex-wrap: wrap; align-items: end; gap: 0.4rem 1.5rem;
  padding: 0.5rem 1rem; color: #f6edd8; pointer-events: none; user-select: none;
  background: var(--shade);
}
.story, .figures { line-height: 1.3; }
.story { flex: 1 1 31rem; }
.story h1 { margin: 0; font: 500 1.45rem/1.25 "Iowan Old Style", Palatino, Georgia, serif; color: #ffd77e; }
.story p { margin: 0; }
.news { font-size: 0.9rem; }
.hint { font-size: 0.8rem; opacity: 0.75; }
.notice { font-size: 0.8rem; color: #ffd77e; }
.for-touch { display: none; }

.figures { display: flex; gap: 1.1rem; margin: 0 auto 0 0; }
.figures div { min-width: 2.9rem; }
.figures dt { font-size: 0.72rem; color: inherit; opacity: 0.75; white-space: nowrap; }
.figures dd { margin: 0; font-size: 1.1rem; font-variant-numeric: tabular-nums; }

.buttons { display: flex; flex-wrap: wrap; align-items: center; gap: 0.5rem; pointer-events: auto; }
.buttons > button, .segmented > button { padding-inline: 0.55rem; font-size: 0.875rem; }
.pause { min-width: 4.2em; }
.tips, .rules { display: grid; gap: 0.6rem; padding: 0; list-style: none; }
.tips strong, .rules strong { color: #ffd77e; }

/* The guide's button takes the focus, so a guide that had to scroll to it would open at its end. */
dialog:has(.guide-exit) { padding-bottom: 0; }
.guide-exit { position: sticky; bottom: 0; margin: 0; padding-block: 0.75rem 1rem; background: inherit; }

.key {
  position: fixed; top: 1.5rem; left: 1rem; display: flex; align-items: center; gap: 0.4rem;
  height: 2rem; padding-inline: 0.5rem; border-radius: 0.5rem; font-size: 0.75rem; color: #f6edd8;
  background: var(--shade); pointer-events: none; user-select: none;
}

/* These are the colors of lens.energy_color, as they come out on the screen. */
.scale {
  width: clamp(3rem, 12vw, 6rem); height: 0.6rem; border-radius: 0.3rem;
  background: linear-gradient(to right, #5c0b82 10%, #2375c9 48%, #65d29c);
}

.zoom { position: fixed; top: 0.5rem; right: 0.5rem; width: 10rem; height: 3.5rem; pointer-events: none; }
.zoom button { pointer-events: auto; }

/* The button stays under the mouse that pressed it, which would otherwise send the hornet there. */
.hunt-bar {
  position: fixed; top: 1.5rem; right: 7.75rem; display: flex; justify-content: end; gap: 0.25rem;
  width: min(24rem, 88vw - 15.25rem); height: 2rem; pointer-events: none; user-select: none;
}
.hunt, .revive { flex: none; width: 4.1rem; height: 2rem; min-height: 0; padding: 0; font-size: 0.875rem; pointer-events: auto; }

.gauge {
  flex: 1; display: grid; grid-template-columns: 1fr auto 3.7em; align-content: center; gap: 0.15rem 0.3rem;
  padding-inline: 0.4rem; border-radius: 0.5rem; font-size: 0.875rem; line-height: 1.2; white-space: nowrap;
  font-variant-numeric: tabular-nums; color: #f6edd8; background: var(--shade);
}
.time { text-align: end; }
.meter { grid-column: 1 / -1; height: 0.35rem; overflow: hidden; border-radius: 0.2rem; background: rgb(255 255 255 / 0.22); }
.meter div { height: 100%; background: #f2b63c; }
.low .strength { font-weight: 700; color: #ffb4a2; }
.low .strength svg { display: inline; width: 1em; height: 1em; margin-right: 0.25em; vertical-align: -0.15em; }
.low .meter div { background: repeating-linear-gradient(120deg, #ff7a5c 0 4px, #ffe3dc 4px 7px); }

.marks { position: fixed; inset: 0; pointer-events: none; user-select: none; }
.marks span {
  position: absolute; padding: 0 0.3rem; border-radius: 0.6rem; font-weight: 700; line-height: 1.2;
  background: var(--shade);
}
.gain { translate: -100% -50%; font-size: 1.1rem; color: #ffc2e2; }
.cost { translate: 0 -50%; font-size: 0.9rem; color: #ffb4a2; }

/* The colony goes on in plain view behind the card. Only the buttons fade, since they're out of reach. */
.result { width: min(23rem, 100vw - 1.5rem); padding: 1rem 1.25rem; user-select: none; }
.result::backdrop { background: none; }
main:has(.result) :is(.buttons, .hunt-bar, .zoom) button { opacity: 0.35; }
.result > *, .result p, .result dl, .result dd { margin: 0; }
.result h2 { color: #ffd77e; outline: none; }
#account { display: grid; gap: 0.5rem; margin-block: 0.25rem 0.9rem; }
.score { font-size: 1.1rem; }
.beaten { font-weight: 700; color: #ffd77e; }
.spent dl { display: flex; gap: 1.25rem; }
.spent dl div { display: flex; align-items: baseline; gap: 0.4rem; }
.spent dt { color: inherit; }
.spent dd { font-weight: 700; }
.choices { display: flex; gap: 0.5rem; }

@media (hover: none) {
  .for-mouse { display: none; }
  .for-touch { display: block; }
}

/* The foot of the nest leaves room for one low bar, so the title and the buttons stand on its ends. */
@media (min-width: 761px) and (min-height: 451px) {
  .panel { flex-wrap: nowrap; align-items: center; padding-block: 0.3rem; }
  .title, .buttons { position: absolute; bottom: 100%; padding: 0.35rem 1rem 0; background: var(--shade); }
  .title { left: 0; border-top-right-radius: 0.75rem; }
  .buttons { right: 0; padding-left: 0.4rem; border-top-left-radius: 0.75rem; }
  .figures { flex: none; }
}

@media (max-width: 760px) {
  .figures { flex: 1 1 20rem; flex-wrap: wrap; justify-content: space-between; gap: 0 0.4rem; }
  .figures div { min-width: 2.2rem; }

  /* A lower panel leaves the hornet's perch in view. */
  .hunting .title { display: none; }
}

@media (min-width: 561px) and (max-width: 720px) {
  .gauge { font-size: 0.75rem; }
  .gauge .noun { position: absolute; opacity: 0; }
}

/* There's no room between the key and the zoom buttons, so the hunt has a row above them. */
@media (max-width: 560px) {
  .hunt-bar { top: 0.25rem; right: 1rem; width: min(24rem, 100vw - 2rem); }
  .key { top: 2.5rem; }
  .zoom { top: 1.5rem; }
}

@media (max-width: 350px) {
  .gauge { font-size: 0.75rem; }
  .figures dt { font-size: 0.66rem; }
  .figures dd { font-size: 0.95rem; }
}

@media (max-width: 370px) {
  .buttons { gap: 0.2rem; }
  .buttons > button, .segmented > button { padding-inline: 0.25rem; }
  .pause { min-width: 3.7em; }
}

/* A phone on its side has room for little but the nest. */
@media (max-height: 450px) {
  .panel { padding-block: 0.25rem; row-gap: 0.1rem; }
  .story {
    position: absolute; bottom: 100%; left: 0; padding: 0.2rem 1rem 0;
    border-top-right-radius: 0.75rem; background: var(--shade);
  }
  .hunt-bar { top: 0.25rem; }
  .title, .story .hint:not(.goal) { display: none; }
  .news { font-size: 0.8rem; }
}

/* The hunt's row is raised there to clear the bees, so what shares that row goes up with it. */
@media (max-height: 450px) and (min-width: 561px) {
  .key { top: 0.25rem; }
  .zoom { top: -0.75rem; }
}

/* In these windows the panel would reach the hornet's perch, so it drops a line or keeps to the left. */
@media (max-width: 760px) and (max-height: 650px) {
  .hunting:has(.notice:not(:empty)) .news { display: none; }
}

@media (min-width: 480px) and (max-width: 760px) and (min-aspect-ratio: 3/4) {
  .panel.hunting { max-width: 23rem; border-top-right-radius: 0.75rem; }
}
