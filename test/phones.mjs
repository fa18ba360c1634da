#!/usr/bin/env node
// Measures every button of a descent on many phones, in the built site. A page test can't set the
// browser's font size.
import assert from "node:assert/strict"
import { setTimeout as sleep } from "node:timers/promises"
import { withPage } from "./chromium.mjs"

const upright = [[320, 568], [360, 640], [360, 740], [375, 667], [390, 800], [390, 844], [430, 932], [540, 720]]
const screens = upright.flatMap(([width, height]) => [[width, height], [height, width]])
const fontSizes = [16, 18, 20, 22, 24]

// This runs in the page, and says what's wrong with its buttons.
function faults(width, height) {
  const found = []
  const name = element => element.ariaLabel ?? element.textContent.slice(0, 20)
  for (const button of document.querySelectorAll("button")) {
    const box = button.getBoundingClientRect()
    const fault = words => found.push(`${name(button)} ${words}`)
    if (box.left < 0 || box.top < 0 || box.right > width || box.bottom > height) fault("is off the screen")
    if (box.width < 44 || box.height < 44) fault("is too small")
    if (button.scrollWidth > button.clientWidth) fault("is too narrow for its label")
    for (const other of document.querySelectorAll("button, .panel, .tally dt, .tally dd")) {
      const { left, top, right, bottom } = other.getBoundingClientRect()
      const overlaps = left < box.right && box.left < right && top < box.bottom && box.top < bottom
      if (other != button && overlaps) fault(`overlaps ${name(other)}`)
    }
  }

  for (const figure of document.querySelectorAll(".tally dd")) {
    const { left, right, top, height } = figure.getBoundingClientRect()
    const shows = x => document.elementFromPoint(x, top + height / 2) == figure
    if (!shows(left + 1) || !shows(right - 1)) found.push(`${name(figure)} is hidden`)
  }
  return found
}

// This runs in the page. It waits for a button, scrolls to it, and gives its middle.
async function reach(label) {
  const find = () => [...document.querySelectorAll("button")]
    .find(button => (button.ariaLabel ?? button.textContent).startsWith(label))
  while (!find()) await new Promise(requestAnimationFrame)
  for (const animation of find().closest("dialog")?.getAnimations() ?? []) animation.finish()
  find().scrollIntoView({ block: "nearest" })
  const box = find().getBoundingClientRect()
  return { x: box.x + box.width / 2, y: box.y + box.height / 2 }
}

await withPage(async page => {
  async function usePhone(width, height, fontSize) {
    await page.send("Emulation.setDeviceMetricsOverride", { width, height, deviceScaleFactor: 1, mobile: true })
    await page.send("Page.setFontSizes", { fontSizes: { standard: fontSize } })
    const query = `(pointer: coarse) and (width: ${width}px) and (height: ${height}px)`
    const seen = query => [matchMedia(query).matches, getComputedStyle(document.documentElement).fontSize]
    assert.deepEqual(await page.run(seen, query), [true, `${fontSize}px`])
  }

  async function tap(label) {
    // For half a second, Stet drops a tap that looks like the second half of a double one.
    await sleep(550)
    const touchPoints = [await page.run(reach, label)]
    await page.send("Input.dispatchTouchEvent", { type: "touchStart", touchPoints })
    await page.send("Input.dispatchTouchEvent", { type: "touchEnd", touchPoints: [] })
  }

  async function measure(descent, lastButton) {
    await page.run(reach, lastButton)
    for (const [width, height] of screens) {
      for (const fontSize of fontSizes) {
        await usePhone(width, height, fontSize)
        const found = await page.run(faults, width, height)
        assert.ok(found.length == 0, `${descent}, ${width} by ${height}, ${fontSize} px: ${found.join(", ")}`)
      }
    }
  }

  await page.send("Page.enable")
  await page.send("Emulation.setTouchEmulationEnabled", { enabled: true })

  // No cliff has a longer name than 1052.
  for (const number of [3417, 1052]) {
    await page.visit(`/?cliff=${number}`)
    await measure(number, "Kick")
  }

  await tap("Pause")
  await tap("Watch the warden")
  await measure("The warden", "My turn")

  for (const [width, height] of [[320, 568], [360, 740], [390, 800], [568, 320], [844, 390]]) {
    for (const fontSize of [16, 20, 24]) {
      await usePhone(width, height, fontSize)
      for (const label of ["Pause", "All cliffs", "Iron Wall"]) await tap(label)
    }
  }
  await measure("Iron Wall", "Kick")
})
