.report { width: min(58rem, 100vw - 1rem); max-width: none; max-height: calc(100dvh - 1rem); padding: 0; background: var(--paper); color: var(--ink) }

.pages { display: grid; grid-template: 1fr auto / 5fr 6fr; height: min(44rem, 100dvh - 1.25rem) }

figure { grid-row: span 2; display: grid; grid-template-rows: minmax(0, 1fr) auto; gap: .5rem; margin: 0; padding: 1.25rem; border-right: 1px solid #d9cfb6; min-height: 0 }
figcaption small { flex: 100%; color: #655f50; text-align: center }
.key-flushed { margin-right: .3rem; color: var(--red) }
figcaption { display: flex; flex-wrap: wrap; justify-content: center; gap: .1rem 1.1rem; font-size: .8rem }
figcaption i { display: inline-block; width: 1.2rem; margin-right: .4rem; vertical-align: middle }
.key-swept { height: .7rem; background: #abb9cd }
.key-trail { border-top: 3px dotted #7a4a00 }

.notes { display: flex; flex-direction: column; gap: .8rem; padding: 1.5rem 1.75rem 0; overflow: auto; min-height: 0 }
.notes p, h2 { margin: 0 }
.eyebrow { color: var(--red); font-size: .75rem; font-weight: 700; letter-spacing: .12em; text-transform: uppercase }
.new-best { float: right; padding: .1rem .6rem; border-radius: 1rem; background: var(--anchor); color: var(--ink) }
h2 { font: 700 2.1rem/1.2 var(--font-heading); outline: none }
.verdict { display: flex; flex-wrap: wrap; align-items: center; gap: .2rem .6rem; font: italic 1.1rem var(--font-heading) }

.stars { display: inline-flex; gap: .1em; color: #a39a83 }
.earned { color: #a86d00 }
.earned :global(svg) { fill: var(--anchor) }

.figures { display: grid; grid-template-columns: repeat(4, auto); gap: .5rem; margin: 0; padding: .7rem 0; border-block: 1px solid var(--ink) }
dd { margin: 0; white-space: nowrap }
dt, .goal { font-size: .75rem; color: #655f50 }
.amount { font: 700 1.5rem var(--font-heading) }

.nests { margin: 0; padding: 0; list-style: none }
li { display: grid; grid-template-columns: auto auto 1fr; align-items: center; column-gap: .6rem; margin: 0; padding: .3rem 0; border-bottom: 1px solid #e2d9c2 }
.badge-number { width: 1.4rem; line-height: 1.4rem; border-radius: 50%; background: #fff; box-shadow: inset 0 0 0 1px #a39a83; font-size: .8rem; font-weight: 700; text-align: center }
.filled { background: var(--green); color: #fff; box-shadow: none }
.finding { text-align: right; font-size: .875rem }
.disturbance { grid-column: 2 / -1; color: #b3260f; font-size: .8rem; text-align: right }
.totals, .story { font-size: .875rem }

footer { display: flex; flex-wrap: wrap; justify-content: end; gap: .5rem; margin: 0; padding: 1rem 1.75rem 1.25rem; background: var(--paper) }

.sharing { flex: 100%; display: flex; align-items: center; gap: .5rem }
.sharing p { flex: 1; margin: 0; font-size: .875rem; line-height: 1.2; text-align: right }

@media (width < 40rem), (height < 30rem) {
  .pages { display: flex; flex-direction: column; height: auto }
  .notes { padding: 1rem 1rem 0; overflow: visible }
  .amount { font-size: 1.25rem }
  figure { order: 1; border: 0; padding: .75rem 1rem }
  .drawing { height: 24rem }
  footer > :global(button) { flex: 1 1 9rem }
  footer { order: 2; position: sticky; bottom: 0; padding: .75rem 1rem; border-top: 1px solid #d9cfb6 }
}
