#!/usr/bin/env node
// Clips and flicks from a Dvorak keyboard, in the built site. A page test's keyboard is always QWERTY.
import assert from "node:assert/strict"
import { withPage } from "./chromium.mjs"

// This runs in the page, and gives what the climber swings from after each press.
async function play() {
  const find = selector => document.querySelector(selector)
  const until = async condition => { while (!condition()) await new Promise(requestAnimationFrame) }
  const send = (type, key, code) =>
    find("main").dispatchEvent(new KeyboardEvent(type, { key, code, bubbles: true }))

  await until(() => find(".title"))
  find("button[aria-label^='Iron Wall']").click()
  await until(() => find(".pad"))
  send("keydown", "ArrowDown", "ArrowDown")
  await until(() => find(".clip.ready"))
  send("keyup", "ArrowDown", "ArrowDown")

  const pivots = []
  for (const [key, code] of [
    ["c", "KeyI"], ["c", "KeyI"], ["i", "KeyI"], ["c", "KeyC"],
    ["x", "KeyB"], ["q", "KeyX"], ["c", "KeyI"], ["'", "KeyQ"],
  ]) {
    for (const type of ["keydown", "keyup"]) {
      const time = find(".time dd").textContent
      send(type, key, code)
      await until(() => find(".time dd").textContent != time)
    }
    pivots.push(find(".overview b").textContent)
  }
  return pivots
}

await withPage(async page => {
  await page.visit("/")
  assert.deepEqual(await page.run(play), [
    "anchor A", "the stake", "the stake", "anchor A",
    "anchor A", "the stake", "anchor A", "the stake",
  ])
})
