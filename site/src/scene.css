.scene {
  /* This is one centimeter of cliff. The whole width always shows, and at least 30 m of height. */
  --cm: min(100vw / 3100, 100dvh / 3000);
  position: absolute;
  inset: 0;
}

/* The camera slides this whole layer, so the rock doesn't have to be painted again. */
.world {
  position: absolute;
  top: var(--eye-level, 48%);
  left: calc(var(--cliff-middle, 50%) - 1500 * var(--cm));
  width: calc(3000 * var(--cm));
  will-change: translate;
}

.world > svg { position: relative; display: block; width: 100%; max-width: none; overflow: visible }

.rope, .rope-edge, .rope-fleck, .rope-shadow { fill: none; stroke-linejoin: round }
.rope-shadow { stroke: #000; stroke-width: 11; opacity: .2 }
.rope-edge { stroke: #fff; stroke-width: 19; opacity: .75 }
.rope { stroke: var(--rope); stroke-width: 13 }
.rope-fleck { stroke: #a8d4ff; stroke-width: 13; stroke-dasharray: 9 41 }
.pivot { fill: #fff; stroke: var(--rope); stroke-width: 10 }
.body-shadow { opacity: .2 }

.halo { fill: var(--anchor); opacity: .35 }
.clipped .halo { opacity: 0 }
.ring-edge { fill: none; stroke: var(--ink); stroke-width: 25 }
.ring { fill: none; stroke: var(--anchor); stroke-width: 15 }
.bolt { fill: #dfe3e8; stroke: var(--ink); stroke-width: 6 }
.letter { font-size: 135px; font-weight: 700; text-anchor: middle; fill: var(--ink); stroke: var(--paper); stroke-width: 26; stroke-linejoin: round; paint-order: stroke }
.within-reach { fill: none; stroke: var(--anchor); stroke-width: 16 }
