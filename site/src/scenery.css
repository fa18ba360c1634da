.distance {
  position: absolute;
  width: 100%;
  height: 100%;
  background: linear-gradient(var(--sky), var(--haze) 50%, color-mix(in oklab, var(--sea), var(--haze) 55%) 50%, var(--sea) 95%);
}

.sun { fill: #fffbe8; opacity: .4 }
.clouds { stroke: #fff; stroke-width: 36; stroke-linecap: round; opacity: .55 }
.far-land { fill: color-mix(in oklab, var(--sea), var(--haze) 62%) }
.near-land { fill: color-mix(in oklab, var(--sea) 55%, var(--rock)) }
.glints { stroke: #fff; stroke-width: 3; stroke-linecap: round; opacity: .35 }

.rock { position: absolute; width: 100%; max-width: none; overflow: visible; will-change: transform }

.tone-0 { fill: color-mix(in oklab, var(--rock), #2c2a3a 15%) }
.tone-1 { fill: color-mix(in oklab, var(--rock), #2c2a3a 7%) }
.tone-2 { fill: var(--rock) }
.tone-3 { fill: color-mix(in oklab, var(--rock), #fff6e0 10%) }
.tone-4 { fill: color-mix(in oklab, var(--rock), #fff6e0 20%) }
.cracks, .ledges { fill: none; stroke-linecap: round; stroke-linejoin: round }
.cracks { stroke: #241f2c; stroke-width: 8; opacity: .17 }
.ledges { stroke: #fffaf0; stroke-width: 9; opacity: .3 }
.lichen { fill: #d69a35; opacity: .4 }
.leaves { fill: color-mix(in oklab, var(--turf), var(--rock) 20%) }
.flowers { fill: #f4a3c4 }
.turf { fill: var(--turf) }
.turf-shadow { opacity: .22 }
.stake { stroke: #3d414b; stroke-width: 28; stroke-linecap: round }

.crag-shadow { fill: #17132a; opacity: .1 }
.crag { fill: none; stroke: #25212b; stroke-width: 7; stroke-linejoin: round }
.facet { fill: color-mix(in oklab, var(--rock), #221e2e var(--shade)) }
.facet-0 { --shade: 32% }
.facet-1 { --shade: 55% }
.facet-2 { --shade: 74% }
.facet-3 { --shade: 66% }
.facet-4 { --shade: 44% }
.facet-5 { --shade: 14% }
.facet-6 { --shade: 4% }
.tip { --shade: 26% }

.surf { fill: #fff; opacity: .85 }
.swell { fill: color-mix(in oklab, var(--sea), #07202f var(--deep)); stroke: #fff; stroke-opacity: .22; stroke-width: 10 }
.swell-0 { --deep: 0%; stroke-opacity: .6 }
.swell-1 { --deep: 10% }
.swell-2 { --deep: 20% }
.swell-3 { --deep: 30% }
.swell-4 { --deep: 40% }

.flock { position: absolute; top: 24%; right: 9% }
.flock svg { position: absolute; width: 26px; max-width: none; opacity: .8; --orbit: -70px }
.flock svg:nth-child(2) { width: 18px; top: 60px; --orbit: -100px; animation-delay: -5s }
.flock svg:nth-child(3) { width: 21px; top: -40px; left: 40px; --orbit: -50px; animation-delay: -9s }

@media (prefers-reduced-motion: no-preference) {
  .flock svg { animation: wheel 14s linear infinite }
}

@keyframes wheel {
  from { transform: rotate(0turn) translateY(var(--orbit)) }
  to { transform: rotate(1turn) translateY(var(--orbit)) }
}
