#!/usr/bin/env node
// Times the built site on the cliffs that take the most work to make, with every cliff starred.
// SLOWDOWN=4 makes the processor as slow as a phone's.
import assert from "node:assert/strict"
import { withPage } from "./chromium.mjs"

// These are from `stet eval site/src/explorer.stet --cost`, over every number.
const costliest = [3294, 3645, 2397, 1424]

// This runs in the page, and gives the milliseconds from the press to the first picture after it.
async function choose(number) {
  const find = selector => document.querySelector(selector)
  const until = async condition => { while (!condition()) await new Promise(requestAnimationFrame) }
  const row = () => find(`.starred button[aria-label*='No. ${number},']`)

  // Rows are drawn as they're scrolled to.
  await until(() => find(".starred"))
  await until(() => {
    const last = [...document.querySelectorAll(".starred button")].pop()
    if (!row()) find(".title").scrollTop += 500 + 50 * Math.max(number - last.ariaLabel.match(/\d+/), 0)
    return row()
  })

  const start = performance.now()
  row().click()
  await until(() => find(".tally h1")?.textContent.endsWith(number))
  await new Promise(resolve => requestAnimationFrame(() => setTimeout(resolve)))
  const time = Math.round(performance.now() - start)

  find("[aria-label=Pause]").click()
  await until(() => find(".paused"))
  find(".paused .stack > :last-child").click()
  return time
}

function starEverything() {
  const bests = {}
  for (let number = 1000; number <= 3999; number++) bests[number] = { stars: 3, ticks: number }
  localStorage.logbook = JSON.stringify({ bests })
}

await withPage(async page => {
  await page.send("Page.enable")
  await page.send("Page.addScriptToEvaluateOnNewDocument", { source: `(${starEverything})()` })
  await page.send("Emulation.setCPUThrottlingRate", { rate: Number(process.env.SLOWDOWN ?? 1) })
  await page.visit("/")
  for (const number of [...costliest, 3999]) {
    const time = await page.run(choose, number)
    console.log(`${number} was ready in ${time} ms`)
    assert.ok(time < 1000)
  }
})
