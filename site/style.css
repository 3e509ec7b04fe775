@import "stet/look";
@palette { color: #ffb347; gray: cool }

:root { --cargo: #ffb347; --empties: #8ff0ff; --shortage: #ff5a5a; }
:root { --font-size: 14px; --spacing: 3.5px; --font-heading: Georgia, "Liberation Serif", serif; }
html, body { margin: 0; height: 100%; overflow: hidden; background: #070b12; }
main { position: fixed; inset: 0; display: grid; grid-template: "logbook map" minmax(0, 1fr) "dock dock" auto / auto minmax(0, 1fr); }

.map { grid-area: map; container-type: inline-size; position: relative; overflow: clip; user-select: none; background: #070b12; }
.map canvas { position: absolute; inset: 0; width: 100%; height: 100%; touch-action: none; }
.no-gpu { position: absolute; top: 45%; left: 50%; translate: -50%; }
.map canvas:focus-visible { outline-offset: -2px; }
.map canvas.on-port { cursor: crosshair; }
.toasts { --toasts-inset: 5rem 1rem auto auto; }
dialog.help { width: 38rem; max-width: calc(100vw - 2rem); }
dialog.help h2 { outline: none; }
dialog.help p { color: inherit; }

.dock { grid-area: dock; display: grid; grid-template-columns: minmax(15.5rem, 3fr) minmax(18rem, 4.4fr) minmax(16rem, 3.8fr) minmax(18.5rem, 4.6fr); height: 8.6rem; overflow-x: auto; background: #0c131d; border-top: 1px solid #ffffff1c; }
.dock section { display: flex; flex-direction: column; gap: 0.35rem; min-width: 0; min-height: 0; padding: 0.65rem 1.1rem; line-height: 1.4; }
.dock section + section { border-left: 1px solid #ffffff12; }
.dock header { display: flex; align-items: center; justify-content: space-between; gap: 0.5rem; height: 1.3rem; flex: none; white-space: nowrap; }
.dock h2 { font: 400 1.2em var(--font-heading); white-space: nowrap; color: #f3ead6; }
.dock small { color: #93a2b3; }
.legend { margin: 0; padding: 0; list-style: none; font-size: 0.93em; color: #a9b7c6; white-space: nowrap; }
.legend i { display: inline-block; width: 9px; height: 9px; border-radius: 2px; }
.legend b { display: inline-block; min-width: 2.3em; text-align: right; color: white; font-variant-numeric: tabular-nums; }

/* The logbook is on the left, clear of the messages and the followed box's card. Where there's no
   room for both, it covers all but the title and the clock. */
.logbook { grid-area: logbook; width: 30rem; border-right: 3px double #8a806880; }

@media (max-width: 1050px) {
  .logbook { position: absolute; grid-area: auto; inset: 5.2rem 0 0; width: auto; border-right: none; border-top: 3px double #8a806880; }
  main:has(.logbook) :is(canvas, .tag, .title p, .key, .hints, .following, .dock) { visibility: hidden; }
}

@media (max-width: 700px) { .logbook { top: 7rem; } }

/* Messages make way for the followed box's card, whose size is in page/following.css. They go
   beside it, or on a phone below it, and scroll if there are too many. The widget sets its own
   max-height inline. */
main:has(.following) .toasts { --toasts-inset: 4rem max(50vw - 10.5rem, 14.5rem) auto auto; max-width: calc(100vw - 15.5rem); overflow-y: auto; }

@media (max-width: 700px) and (orientation: portrait) {
  main:has(.following) .toasts { --toasts-inset: auto 1rem 1rem auto; max-width: calc(100vw - 2rem); max-height: calc(100dvh - 15rem) !important; }
}

@media (max-width: 1050px) and (orientation: portrait) {
  .dock { grid-template-columns: repeat(auto-fit, minmax(21rem, 1fr)); grid-auto-rows: max-content; height: auto; max-height: 36dvh; overflow-y: auto; }
}
