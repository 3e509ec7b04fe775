@import "stet/look";
@palette { color: #ffb347; gray: cool }

:root { --cargo: #ffb347; --empties: #8ff0ff; --shortage: #ff5a5a; }
:root { --font-size: 14px; --spacing: 3.5px; --font-heading: Georgia, "Liberation Serif", serif; }
html, body { margin: 0; height: 100%; overflow: hidden; background: #070b12; }
main { position: fixed; inset: 0; display: grid; grid-template: minmax(0, 1fr) auto / minmax(0, 1fr); }

.map { position: relative; overflow: clip; user-select: none; }
.map canvas { position: absolute; inset: 0; width: 100%; height: 100%; touch-action: none; }
.no-gpu { position: absolute; top: 45%; left: 50%; translate: -50%; }
.map canvas.on-port { cursor: crosshair; }
.toasts { --toasts-inset: 4rem 1rem auto auto; }
