path { stroke-linecap: round; stroke-linejoin: round }

.legs { fill: none; stroke: #27364f; stroke-width: 25 }
.boots { stroke: #3a2416; stroke-width: 23 }
.arms { fill: none; stroke: #ee9a0b; stroke-width: 20 }
.jacket { fill: #ffb520; stroke: #9b5e00; stroke-width: 3 }
.pack { fill: #23705f }
.harness { stroke: #16181d; stroke-width: 11 }
.glove { fill: #3a2416 }
.helmet { fill: #fff; stroke: #59606d; stroke-width: 4 }
.binoculars { stroke: #16181d; stroke-width: 17 }

.plumage { fill: #101218 }
.sheen { fill: #29345a }
.bill { fill: #f03a22 }
.red-legs { fill: none; stroke: #f03a22; stroke-width: 6 }
.eye { fill: #fff }
.egg { fill: #e6efd9; stroke: #7d8566; stroke-width: 2 }
.chick { fill: #3b3a42 }
.gape { fill: #ffb238 }

@media (prefers-reduced-motion: no-preference) {
  .wings { animation: flap .22s ease-in-out infinite alternate }
}

@keyframes flap { to { transform: scaleY(.3) } }
