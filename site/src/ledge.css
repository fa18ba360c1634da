circle { fill: none }
text { text-anchor: middle; font-weight: 700 }

.band { stroke: #fff; opacity: .2 }
.sight { stroke: #fff; stroke-width: 7; stroke-dasharray: 2 24; stroke-linecap: round }
.band, .sight { transition: opacity .6s }
.counted .band, .counted .sight { opacity: 0 }
.look { stroke: #fff; stroke-width: 26; stroke-linecap: round }

.alarm { fill: var(--red); fill-opacity: .14; stroke: var(--red); stroke-width: 7; transition: fill-opacity .2s }
.uneasy .alarm { fill-opacity: .4; stroke-width: 12 }
.flushed .alarm { fill-opacity: 0; stroke: var(--ink); stroke-width: 6; stroke-dasharray: 18 22; opacity: .5 }

.whitewash { stroke: #fff; stroke-width: 15; stroke-linecap: round; opacity: .35 }
.hollow { fill: color-mix(in oklab, var(--rock), #2b2320 42%) }
.shelf { fill: color-mix(in oklab, var(--rock), #fff 35%); stroke: color-mix(in oklab, var(--rock), #000 40%); stroke-width: 4 }
.twigs { fill: #76502a }
.straws { stroke: #d3ab68; stroke-width: 5; stroke-linecap: round }

.warning { font-size: 130px; fill: var(--red); stroke: #fff; stroke-width: 16; paint-order: stroke }
.tag rect { fill: var(--green) }
.tag text { font-size: 44px; fill: #fff }

.fleeing { opacity: 0 }

@media (prefers-reduced-motion: no-preference) {
  .fleeing { animation: flee 3s ease-in }
  .tag { animation: pop .35s ease-out }
}

@keyframes flee {
  0% { opacity: 1; transform: rotate(-60deg) scale(.7) }
  25% { transform: translate(260px, -320px) rotate(-25deg) scale(1.3) }
  90% { opacity: 1 }
  100% { transform: translate(3200px, -900px) rotate(-5deg) scale(2.6) }
}

@keyframes pop { from { opacity: 0; transform: scale(.3) } 70% { transform: scale(1.15) } }
