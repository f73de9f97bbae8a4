@import "stet/look";

@palette { color: #d92b3a; gray: warm }

:root {
  --ink: #33264a;
  --paper: #fffaf0;
  --font-heading: Georgia, "Noto Serif", "DejaVu Serif", serif;
}

/* The lettering on the map. */
.map text { font-weight: 800; text-anchor: middle }
.hotel-sign { font: 700 19px var(--font-heading); letter-spacing: 4px; fill: #7a4f63 }
.shop-sign { font-size: 16px; letter-spacing: 3px; fill: var(--paper) }
.stop-sign { font-size: 20px; letter-spacing: 3px; fill: #c79a2e }
.bus-sign { font-size: 12px; letter-spacing: 2px; fill: var(--paper) }
.door-number { font-size: 23px; fill: var(--ink) }

.ribbon { fill: none; stroke-width: 9; stroke-linecap: round; stroke-linejoin: round; opacity: 0.6; translate: 0 6px }
.sight { fill: #fff6c8; fill-opacity: 0.42; stroke: #fff; stroke-width: 2; stroke-linejoin: round }
