#!/usr/bin/env node
// Opens a shared link in the built site. A page test can't hear sound, or refuse the clipboard.
import assert from "node:assert/strict"
import { withPage } from "./chromium.mjs"

// This runs before the page does.
function spy() {
  window.sounds = []
  window.AudioContext = class extends AudioContext {
    constructor() { super(); sounds.push(this) }
  }
  window.until = async selector => {
    while (!document.querySelector(selector)) await new Promise(requestAnimationFrame)
    return document.querySelector(selector)
  }
}

// Gives what the survey says, and what the clipboard was given.
async function copy(isAllowed) {
  let copied = null
  navigator.clipboard.writeText = async text => {
    if (!isAllowed) throw new DOMException("", "NotAllowedError")
    copied = text
  }
  document.execCommand = () => false
  const button = await until(".sharing button:enabled")
  button.click()
  await new Promise(resolve => setTimeout(resolve))
  return [(await until(".sharing p:not(:empty)")).innerText, copied]
}

await withPage(async page => {
  await page.send("Page.enable")
  await page.send("Page.addScriptToEvaluateOnNewDocument", { source: `(${spy})()` })
  const countSounds = () => page.run(() => sounds.length)

  // Sound that's set up before any press may never play, so it has to wait for the first.
  await page.visit("/?cliff=1001")
  const place = await page.run(async () => (await until(".kick")).getBoundingClientRect().toJSON())
  assert.equal(await countSounds(), 0)
  for (const type of ["mousePressed", "mouseReleased"]) {
    await page.send("Input.dispatchMouseEvent", { type, x: place.x + 9, y: place.y + 9, button: "left" })
  }
  assert.equal(await countSounds(), 1)

  await page.visit("/?cliff=1000")
  await page.run(async () => { await until(".pad") })
  assert.equal(await countSounds(), 0)
  await page.send("Input.dispatchKeyEvent", { type: "keyDown", key: "ArrowDown", code: "ArrowDown" })
  assert.equal(await countSounds(), 1)

  assert.deepEqual(await page.run(copy, false), ["The link wasn't copied. It's in the address bar.", null])
  assert.deepEqual(await page.run(copy, true), ["Link copied.", `${page.origin}/?cliff=1000`])
})
