#!/usr/bin/env node
// Clicks a button in the middle of an entry, in a Chromium whose scrollbars take up room. Those in
// the page tests take none.
import assert from "node:assert/strict"
import { spawn } from "node:child_process"
import { once } from "node:events"
import { existsSync, mkdtempSync, readFileSync } from "node:fs"
import { rm } from "node:fs/promises"
import { createServer } from "node:http"
import { tmpdir } from "node:os"
import { extname, join } from "node:path"
import { setTimeout as sleep } from "node:timers/promises"

const types = { ".html": "text/html", ".js": "text/javascript", ".css": "text/css" }
const server = createServer((request, response) => {
  const file = join(process.env.SITE, request.url === "/" ? "index.html" : request.url)
  if (!existsSync(file)) return response.writeHead(404).end()
  response.writeHead(200, { "content-type": types[extname(file)] }).end(readFileSync(file))
})
await once(server.listen(0, "127.0.0.1"), "listening")

const profile = mkdtempSync(join(tmpdir(), "scrollbars-"))

// Root can't have Chromium's sandbox.
const sandbox = process.getuid() === 0 ? ["--no-sandbox"] : []
const chromium = spawn(
  process.env.CHROME_PATH ?? "chromium",
  ["--headless", ...sandbox, "--remote-debugging-pipe", `--user-data-dir=${profile}`],
  { stdio: ["ignore", "ignore", "ignore", "pipe", "pipe"], timeout: 120_000 },
)

// Chromium's DevTools protocol sends JSON, with a zero byte after each message.
const answers = []
let unread = ""
chromium.stdio[4].setEncoding("utf8").on("data", text => {
  const messages = (unread + text).split("\0")
  unread = messages.pop()
  for (const message of messages.map(it => JSON.parse(it))) answers[message.id]?.(message)
})
const closed = once(chromium, "exit")

async function send(method, params, sessionId) {
  const answer = new Promise(resolve => answers.push(resolve))
  chromium.stdio[3].write(JSON.stringify({ id: answers.length - 1, method, params, sessionId }) + "\0")
  const { result, error } = await Promise.race([answer, closed.then(() => ({ error: "closed" }))])
  assert.equal(error, undefined)
  return result
}

async function openTab() {
  const { browserContextId } = await send("Target.createBrowserContext")
  const { targetId } = await send("Target.createTarget", { url: "about:blank", browserContextId })
  const { sessionId } = await send("Target.attachToTarget", { targetId, flatten: true })
  const call = (method, params) => send(method, params, sessionId)
  await call("Emulation.setDeviceMetricsOverride", { width: 1280, height: 800, deviceScaleFactor: 1, mobile: false })
  await call("Page.navigate", { url: `http://127.0.0.1:${server.address().port}/` })

  const read = async expression => (await call("Runtime.evaluate", { expression, returnByValue: true })).result.value
  async function click(selector) {
    let box
    while (!(box = await read(`document.querySelector('${selector}')?.getBoundingClientRect().toJSON()`))) await sleep(50)
    const middle = { x: box.x + box.width / 2, y: box.y + box.height / 2, button: "left", clickCount: 1 }
    await call("Input.dispatchMouseEvent", { type: "mousePressed", ...middle })
    await sleep(100)
    await call("Input.dispatchMouseEvent", { type: "mouseReleased", ...middle })
    // Stet drops a quick second click on a control that the first one brought up.
    await sleep(600)
  }
  async function type(selector, text) {
    await click(selector)
    await call("Input.insertText", { text })
  }
  return { read, click, type }
}

try {
  for (const [button, columns, rows] of [["Add a row", 3, 3], ["Remove a row", 3, 1], ["Add a column", 4, 2]]) {
    const tab = await openTab()
    await tab.click(".toolbar .primary")
    for (const [at, list] of ["1 0 1", "1 1", "1 1 1 1"].entries()) {
      await tab.type(`dialog label:nth-of-type(${at + 1}) input`, list)
    }
    await tab.click("dialog .primary")
    await tab.type(`[aria-label="H1"]`, "0")
    await tab.click(`[aria-label="${button}"]`)

    const { shape, entries } = JSON.parse(await tab.read(`localStorage.sheet`))
    assert.deepEqual(entries.find(([quantity]) => quantity.total === 1)[1], { low: 0, high: 0 })
    assert.deepEqual([button, shape.columns, shape.rows], [button, columns, rows])

    // The entry by itself has to bring a scrollbar, or nothing was tried.
    await tab.click(`[aria-label="Undo"]`)
    assert(await tab.read(`document.documentElement.clientWidth < 1280`), "no scrollbar")
  }
} finally {
  // Unlike a signal, this lets its other processes finish writing to the profile.
  await send("Browser.close").catch(() => chromium.kill())
  await closed
  server.close()
  await rm(profile, { recursive: true, force: true, maxRetries: 10 })
}
