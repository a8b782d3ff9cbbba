#!/usr/bin/env node
// One game in two real windows, where nobody touches the second, and it runs six times slower.
// A page test can't do this, since its tabs share one clock and never fall behind each other.
import assert from "node:assert/strict"
import { spawn } from "node:child_process"
import { once } from "node:events"
import { mkdtempSync, readFileSync, rmSync } from "node:fs"
import { createServer } from "node:http"
import { tmpdir } from "node:os"
import { extname, join } from "node:path"
import { setTimeout as sleep } from "node:timers/promises"

const { SITE, CHROME_PATH = "chromium" } = process.env
const types = { ".html": "text/html", ".js": "text/javascript", ".css": "text/css" }

const server = createServer(({ url }, response) => {
  const file = join(SITE, url === "/" ? "index.html" : url)
  try {
    response.setHeader("content-type", types[extname(file)] ?? "text/plain").end(readFileSync(file))
  } catch {
    response.writeHead(404).end()
  }
}).listen(0, "127.0.0.1")

await once(server, "listening")
const address = `http://127.0.0.1:${server.address().port}/`

const profile = mkdtempSync(join(tmpdir(), "two-windows-"))
const flags = ["--headless", "--no-sandbox", "--remote-debugging-pipe", `--user-data-dir=${profile}`]
const chromium = spawn(CHROME_PATH, flags, { stdio: ["ignore", "ignore", "ignore", "pipe", "pipe"] })

// The DevTools protocol: JSON messages, each ending in a zero byte.
const waiting = new Map()
let sent = 0, unread = ""

chromium.stdio[4].setEncoding("utf8").on("data", text => {
  const messages = (unread + text).split("\0")
  unread = messages.pop()
  for (const message of messages.map(JSON.parse)) waiting.get(message.id)?.(message)
})

async function send(method, params, sessionId) {
  const id = ++sent
  chromium.stdio[3].write(JSON.stringify({ id, method, params, sessionId }) + "\0")
  const { result, error } = await new Promise(resolve => waiting.set(id, resolve))
  assert.ifError(error)
  return result
}

async function until(what, condition) {
  const deadline = Date.now() + 60_000
  while (!await condition()) {
    assert(Date.now() < deadline, `gave up waiting for ${what}`)
    await sleep(10)
  }
}

async function openWindow(browserContextId, setUp = "") {
  const { targetId } =
    await send("Target.createTarget", { url: "about:blank", newWindow: true, browserContextId })
  const { sessionId } = await send("Target.attachToTarget", { targetId, flatten: true })
  const call = (method, params) => send(method, params, sessionId)
  const run = async expression =>
    (await call("Runtime.evaluate", { expression, returnByValue: true })).result.value
  const count = selector => run(`document.querySelectorAll("${selector}").length`)

  await call("Page.enable")
  await call("Page.addScriptToEvaluateOnNewDocument", { source: setUp })
  await call("Page.navigate", { url: address })
  await until("the page", () => count(".child-card"))
  return {
    call,
    run,
    moves: () => count(".move"),
    saved: () => run("JSON.parse(localStorage.diary)"),
    press: selector => run(`document.querySelector("${selector}").click()`),
    close: () => send("Target.closeTarget", { targetId }),
  }
}

async function afterSeatingDex(carryOn) {
  const { browserContextId } = await send("Target.createBrowserContext")
  const first = await openWindow(browserContextId, `localStorage.diary = '{"seed":4,"captain":"vera"}'`)
  const second = await openWindow(browserContextId)
  await second.call("Emulation.setCPUThrottlingRate", { rate: 6 })
  await first.press(".child-card[aria-label^='Dex']")
  await first.press("#seat-2-1")
  await carryOn(first, second)
  await send("Target.disposeBrowserContext", { browserContextId })
}

async function settleAt(moves, windows) {
  for (const window of windows) {
    await until(`${moves} moves`, async () => await window.moves() === moves)
  }

  await sleep(2000)
  for (const window of windows) {
    assert.equal(await window.moves(), moves)
    assert.equal((await window.saved()).steps.length, moves)
  }
}

try {
  console.log("A move that's made just after Vera's answer stays.")
  await afterSeatingDex(async (first, second) => {
    await first.press(".child-card[aria-label^='Bea']")
    await until("Vera's answer", async () => await first.moves() === 2)
    await sleep(250)
    await first.press("#seat-1-1")
    await until("Vera's second answer", async () => {
      const moves = await first.moves()
      assert(moves >= 3, "Bea's move was taken back")
      return moves === 4
    })

    await settleAt(4, [first, second])
    assert.equal((await first.saved()).steps[2].play.child, "bea")
  })

  console.log("A new game stays, though its window is closed at once.")
  await afterSeatingDex(async (first, second) => {
    await first.press("[aria-label='New game']")
    await until("Vera's answer", async () => await first.moves() === 2)
    await first.press("#play-felix")
    await first.close()
    await settleAt(0, [second])
  })

  console.log("Vera answers once in the second window if the first is closed.")
  await afterSeatingDex(async (first, second) => {
    await first.close()
    await settleAt(2, [second])
  })
} finally {
  server.close()
  chromium.on("exit", () => rmSync(profile, { recursive: true, force: true, maxRetries: 5 }))
  await send("Browser.close")
}
