path { stroke-linecap: round; stroke-linejoin: round }

.legs { fill: none; stroke: #27364f; stroke-width: 25 }
.boots { stroke: #3a2416; stroke-width: 23 }
.arms { fill: none; stroke: #ee9a0b; stroke-width: 20 }
.jacket { fill: #ffb520; stroke: #9b5e00; stroke-width: 3 }
.pack { fill: #23705f }
.harness { stroke: #16181d; stroke-width: 11 }
.glove { fill: #3a2416 }
.helmet { fill: #fff; stroke: #59606d; stroke-width: 4 }
.binoculars { stroke: #16181d; stroke-width: 17 }

.oilskin { fill: #24466e }
.face { fill: #e9b48f }
.hull { fill: #f5efe0 }
.gunwale { fill: none; stroke: var(--red); stroke-width: 22 }
.oar { stroke: #8a5a2b; stroke-width: 13 }
.wake { fill: none; stroke: #d9f0f2; stroke-width: 18 }

.plumage { fill: #101218 }
.sheen { fill: #29345a }
.bill { fill: #f03a22 }
.red-legs { fill: none; stroke: #f03a22; stroke-width: 6 }
.eye { fill: #fff }
.egg { fill: #e6efd9; stroke: #7d8566; stroke-width: 2 }
.chick { fill: #3b3a42 }
.gape { fill: #ffb238 }

@media (prefers-reduced-motion: no-preference) {
  .wings { animation: flap .22s ease-in-out infinite alternate }
}

@keyframes flap { to { transform: scaleY(.3) } }
