.title {
  position: absolute;
  top: 50%;
  left: clamp(.75rem, 3vw, 4rem);
  width: min(23rem, 100vw - 1.5rem);
  max-height: calc(100dvh - 1.5rem);
  padding: 1.5rem;
  overflow: auto;
  border-radius: 1rem;
  background: var(--paper);
  box-shadow: 0 6px 30px #0005;
  translate: 0 -50%;
}

header svg { display: block; width: 6rem }
h1 { margin: .3rem 0 0; font-size: 2.7rem; line-height: 1 }
.pitch { margin: .8rem 0 1rem; font: 1.1rem/1.35 var(--font-heading) }
.aside { margin: .8rem 0 0; font-size: .8rem; color: #655f50 }

ol { display: grid; gap: .35rem; margin: 0; padding: 0; list-style: none }
li { margin: 0 }
.cliff { display: flex; align-items: center; gap: .75rem; width: 100%; padding: .4rem .7rem .4rem .4rem; border-radius: .6rem; background: #fffdf7; box-shadow: inset 0 0 0 1px #d9cfb6; text-align: left }
.cliff:hover { box-shadow: inset 0 0 0 2px var(--red) }
.swatch { flex: none; width: 2.5rem; height: 2.5rem; border-radius: .4rem; background: linear-gradient(100deg, var(--rock) 72%, #0000 73%), linear-gradient(var(--sky), var(--haze) 55%, var(--sea) 55%); font: 700 1.2rem/2.5rem var(--font-heading); text-indent: .65rem }
.name { flex: 1; font-weight: 700; line-height: 1.25 }
.record { line-height: 1.1; text-align: right }
small { display: block; font-weight: 400; color: #655f50 }

.coast { display: grid; grid-template-columns: minmax(0, 1fr); gap: .5rem; margin-top: .8rem; padding-top: .7rem; border-top: 1px solid #d9cfb6 }
.coast h2 { margin: 0; font-size: 1.3rem }
.coast h3 { margin: .2rem 0 0; font-size: 1rem }
.ways { display: grid; grid-template-columns: repeat(3, 1fr); gap: .35rem }
.ways button { width: 100% }
.ways button:not(.today), form button { background: #fffdf7; border: 1px solid #d9cfb6 }
.ways button:not(.today):hover, form button:hover { border-color: var(--red) }
.today { grid-column: 1 / -1 }
form { display: flex; flex-flow: row nowrap; align-items: center; gap: .35rem; margin: 0 }
label { margin: 0 .25rem 0 0; white-space: nowrap }
input { flex: 1; width: 0; margin: 0; background: #fffdf7 }
.refusal { margin: 0; scroll-margin: 1rem; color: #b3260f; font-size: .875rem; font-weight: 700 }

.paused { width: min(22rem, 100vw - 1.5rem); background: var(--paper); color: var(--ink) }
h2 { font: 700 1.6rem var(--font-heading) }
.paused .stack { --gap: .5rem; align-items: stretch }
.paused button { width: 100% }

@media (width < 44rem) {
  .title { top: auto; bottom: .75rem; translate: none }
}

@media (width < 44rem), (height < 53rem) {
  .title { padding: 1rem }
  header { display: flex; align-items: center; gap: .75rem }
  header svg { width: 4.5rem; flex: none }
  h1 { font-size: 1.9rem }
  .pitch { margin: .5rem 0 .7rem; font-size: 1rem }
}
