// Serves the built site, and opens it in Chromium, for the scripts.
import { spawn } from "node:child_process"
import { once } from "node:events"
import fs from "node:fs"
import http from "node:http"
import os from "node:os"
import path from "node:path"

export async function withPage(steps, timeout = 180_000) {
  const types = { ".html": "text/html", ".js": "text/javascript", ".css": "text/css" }
  const server = http.createServer((request, response) => {
    const file = path.join(process.env.SITE, request.url.split("?")[0].slice(1) || "index.html")
    if (!fs.existsSync(file)) return response.writeHead(404).end()
    response.writeHead(200, { "content-type": types[path.extname(file)] ?? "text/plain" })
    response.end(fs.readFileSync(file))
  })
  await once(server.listen(0, "127.0.0.1"), "listening")

  const profile = fs.mkdtempSync(path.join(os.tmpdir(), "choughs-"))
  const browser = spawn(
    process.env.CHROME_PATH || process.env.CHROME || "chromium",
    ["--headless", "--no-sandbox", "--remote-debugging-pipe", `--user-data-dir=${profile}`],
    { stdio: ["ignore", "ignore", "ignore", "pipe", "pipe"], timeout },
  )
  const closed = once(browser, "exit").finally(() => server.close())

  // Chromium's debugging protocol is JSON, with a zero byte after each message.
  const waiting = []
  let unread = ""
  browser.stdio[4].on("data", bytes => {
    const messages = (unread + bytes).split("\0")
    unread = messages.pop()
    for (const reply of messages.map(text => JSON.parse(text))) waiting[reply.id]?.(reply.result)
  })
  const call = (method, params, sessionId) => new Promise(resolve => {
    const id = waiting.push(resolve) - 1
    browser.stdio[3].write(JSON.stringify({ id, method, params, sessionId }) + "\0")
  })

  try {
    const { targetId } = await call("Target.createTarget", { url: "about:blank" })
    const { sessionId } = await call("Target.attachToTarget", { targetId, flatten: true })
    const origin = `http://127.0.0.1:${server.address().port}`
    const send = (method, params) => call(method, params, sessionId)

    // Calls a function in the page, and gives its result.
    async function run(code, ...values) {
      const expression = `(${code})(...${JSON.stringify(values)})`
      const reply = await send("Runtime.evaluate", { expression, awaitPromise: true, returnByValue: true })
      if (reply.exceptionDetails) throw new Error(reply.result.description)
      return reply.result.value
    }

    await steps({ origin, send, run, visit: address => send("Page.navigate", { url: origin + address }) })
  } finally {
    call("Browser.close")
    await closed
    fs.rmSync(profile, { recursive: true, force: true, maxRetries: 10 })
  }
}
