#!/usr/bin/env node
// Clips from a Dvorak keyboard, in the built site. A page test's keyboard is always QWERTY.
import assert from "node:assert/strict"
import { spawn } from "node:child_process"
import { once } from "node:events"
import fs from "node:fs"
import http from "node:http"
import os from "node:os"
import path from "node:path"

// This runs in the page, and gives what the climber swings from after each press.
async function play() {
  const find = selector => document.querySelector(selector)
  const until = async condition => { while (!condition()) await new Promise(requestAnimationFrame) }
  const send = (type, key, code) =>
    find("main").dispatchEvent(new KeyboardEvent(type, { key, code, bubbles: true }))

  await until(() => find(".title"))
  find("button[aria-label^='Iron Wall']").click()
  await until(() => find(".pad"))
  send("keydown", "ArrowDown", "ArrowDown")
  await until(() => find(".clip.ready"))
  send("keyup", "ArrowDown", "ArrowDown")

  const pivots = []
  for (const [key, code] of [["c", "KeyI"], ["c", "KeyI"], ["i", "KeyI"], ["c", "KeyC"]]) {
    for (const type of ["keydown", "keyup"]) {
      const time = find(".time dd").textContent
      send(type, key, code)
      await until(() => find(".time dd").textContent != time)
    }
    pivots.push(find(".overview b").textContent)
  }
  return pivots
}

const types = { ".html": "text/html", ".js": "text/javascript", ".css": "text/css" }
const server = http.createServer((request, response) => {
  const file = path.join(process.env.SITE, request.url == "/" ? "index.html" : request.url)
  if (!fs.existsSync(file)) return response.writeHead(404).end()
  response.writeHead(200, { "content-type": types[path.extname(file)] ?? "text/plain" })
  response.end(fs.readFileSync(file))
})
await once(server.listen(0, "127.0.0.1"), "listening")

const profile = fs.mkdtempSync(path.join(os.tmpdir(), "dvorak-"))
const browser = spawn(
  process.env.CHROME_PATH || process.env.CHROME || "chromium",
  ["--headless", "--no-sandbox", "--remote-debugging-pipe", `--user-data-dir=${profile}`],
  { stdio: ["ignore", "ignore", "ignore", "pipe", "pipe"], timeout: 180_000 },
)
const closed = once(browser, "exit").finally(() => server.close())

// Chromium's debugging protocol is JSON, with a zero byte after each message.
const waiting = []
let unread = ""
browser.stdio[4].on("data", bytes => {
  const messages = (unread + bytes).split("\0")
  unread = messages.pop()
  for (const reply of messages.map(text => JSON.parse(text))) waiting[reply.id]?.(reply.result)
})
const call = (method, params, sessionId) => new Promise(resolve => {
  const id = waiting.push(resolve) - 1
  browser.stdio[3].write(JSON.stringify({ id, method, params, sessionId }) + "\0")
})

try {
  const { targetId } = await call("Target.createTarget", { url: "about:blank" })
  const { sessionId } = await call("Target.attachToTarget", { targetId, flatten: true })
  await call("Page.navigate", { url: `http://127.0.0.1:${server.address().port}/` }, sessionId)
  const script = { expression: `(${play})()`, awaitPromise: true, returnByValue: true }
  const { result } = await call("Runtime.evaluate", script, sessionId)
  assert.deepEqual(result.value, ["anchor A", "the stake", "the stake", "anchor A"])
} finally {
  call("Browser.close")
  await closed
  fs.rmSync(profile, { recursive: true, force: true, maxRetries: 10 })
}
