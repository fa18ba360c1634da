.chart { display: block; width: 100%; height: 100% }
text { text-anchor: middle; font-weight: 700; fill: var(--ink) }

.face { fill: #ece2c9 }
.level { stroke: var(--ink); stroke-width: 6; opacity: .18 }
.depth { text-anchor: start; font-size: 100px; font-weight: 400; fill: #6b6555 }
.turf { stroke: #6f9c48; stroke-width: 70; stroke-linecap: round }
.water { fill: #8fc0cc }
.spur { fill: #5d5865 }

.swept { fill: var(--rope); opacity: .3 }
.trail, .line { fill: none; stroke-linecap: round; stroke-linejoin: round; vector-effect: non-scaling-stroke }
.trail { stroke: #7a4a00; stroke-width: 2; stroke-dasharray: .1 4.5 }
.line { stroke: var(--rope); stroke-width: 2 }
.here { fill: var(--rope); stroke: #fff; stroke-width: 24 }

.pin circle { fill: var(--anchor); stroke: var(--ink); stroke-width: 14 }
.pin text { font-size: 115px }

.mark text { font-size: 155px }
.zone { fill: var(--red); fill-opacity: .16; stroke: var(--red); stroke-width: 12 }
.dot { fill: #fff }
.is-counted .dot { fill: var(--green) }
.is-counted text { fill: #fff }
.is-uneasy .zone { fill-opacity: .85; stroke-width: 70; stroke-opacity: .45 }
.is-flushed .zone { fill-opacity: 0; stroke: var(--ink); stroke-dasharray: 40 40 }
.cross { stroke: var(--red); stroke-width: 46; stroke-linecap: round }
