// Opens the built site in Chromium, for what Stet's page tests can't do: press two mouse buttons at
// once, refuse the clipboard or all storage, go back to a page that's still alive, and read colors.
import { spawn } from "node:child_process"
import { once } from "node:events"
import { mkdtempSync, readFile, rmSync } from "node:fs"
import { createServer } from "node:http"
import { tmpdir } from "node:os"
import { extname, join } from "node:path"

const types = { ".html": "text/html", ".js": "text/javascript", ".css": "text/css" }
const button_bits = { left: 1, right: 2, middle: 4, back: 8, forward: 16 }

// This runs in the page. Time only passes in `pass`, so a slow machine gets the same answers.
function stop_the_clock() {
  const timers = new Map()
  let now = 0, last_id = 0
  window.setTimeout = (run, ms = 0) => (timers.set(++last_id, { run, due: now + ms }), last_id)
  window.requestAnimationFrame = run => setTimeout(() => run(now))
  window.clearTimeout = window.cancelAnimationFrame = id => timers.delete(id)
  performance.now = () => now
  Object.defineProperty(Event.prototype, "timeStamp", { get: () => now })
  window.pass = async ms => {
    for (const end = now + ms; now < end; ) {
      now = Math.min(now + 20, end)
      for (const [id, { run, due }] of [...timers]) if (due <= now && timers.delete(id)) run()
      await scheduler.postTask(() => {})
    }
  }
}

function connect(chromium) {
  const waiting = new Map()
  let unread = "", last_id = 0
  chromium.stdio[4].setEncoding("utf8").on("data", text => {
    const messages = (unread + text).split("\0")
    unread = messages.pop()
    for (const message of messages.map(JSON.parse)) waiting.get(message.id ?? message.method)?.(message)
  })

  const hear = key => new Promise(resolve => waiting.set(key, resolve))
  async function send(method, params, sessionId) {
    chromium.stdio[3].write(JSON.stringify({ id: ++last_id, method, params, sessionId }) + "\0")
    const { result, error } = await hear(last_id)
    if (error) throw new Error(`${method}: ${error.message}`)
    return result
  }

  return { send, hear }
}

const call_of = (code, values) => `(${code})(...${JSON.stringify(values)})`

async function open_tab(browser, origin) {
  const { targetId } = await browser.send("Target.createTarget", { url: "about:blank" })
  const { sessionId } = await browser.send("Target.attachToTarget", { targetId, flatten: true })
  const send = (method, params) => browser.send(method, params, sessionId)
  await send("Page.enable")

  let mouse = { x: 0, y: 0, buttons: 0 }

  async function change_button(type, button) {
    mouse.buttons ^= button_bits[button]
    await send("Input.dispatchMouseEvent", { ...mouse, type, button, clickCount: 1 })
  }

  const tab = {
    browser,
    send,
    // Calls a function in the page.
    async run(code, ...values) {
      const expression = call_of(code, values)
      const reply = await send("Runtime.evaluate", { expression, awaitPromise: true, returnByValue: true })
      if (reply.exceptionDetails) throw new Error(reply.result.description)
      return reply.result.value
    },
    // Calls a function in each page that this tab loads from now on, ahead of the page's own code.
    before_each_load: (code, ...values) => send("Page.addScriptToEvaluateOnNewDocument", { source: call_of(code, values) }),
    async visit(address, { width = 1280, height = 800, scheme = "light" } = {}) {
      const features = [
        { name: "prefers-color-scheme", value: scheme },
        { name: "prefers-reduced-motion", value: "reduce" },
      ]
      await send("Emulation.setEmulatedMedia", { features })
      await send("Emulation.setDeviceMetricsOverride", { width, height, deviceScaleFactor: 1, mobile: false })
      await Promise.all([browser.hear("Page.loadEventFired"), send("Page.navigate", { url: origin + address })])
      await tab.wait_for(".party")
    },
    async reload() {
      await Promise.all([browser.hear("Page.loadEventFired"), send("Page.reload")])
      await tab.wait_for(".party")
    },
    // Goes back or forward, to a page that the browser has kept alive.
    async go(steps) {
      const [{ params }] = await Promise.all([browser.hear("Page.frameNavigated"), tab.run(steps => history.go(steps), steps)])
      if (params.type !== "BackForwardCacheRestore") throw new Error("the page was loaded again")
      await tab.wait_until_shown()
    },
    async switch_to() {
      await send("Page.bringToFront")
      await tab.wait_until_shown()
    },
    wait_until_shown: () => tab.run(async () => {
      do await scheduler.postTask(() => pass(1), { delay: 10 })
      while (document.hidden)
    }),
    allow_copying: is_allowed => browser.send("Browser.setPermission", {
      permission: { name: "clipboard-write" },
      setting: is_allowed ? "granted" : "denied",
    }),
    wait: ms => tab.run(ms => pass(ms), ms),
    wait_for: selector => tab.run(async selector => {
      while (!document.querySelector(selector)) await scheduler.postTask(() => pass(1), { delay: 10 })
    }, selector),
    texts: selector => tab.run(selector => [...document.querySelectorAll(selector)].map(it => it.textContent), selector),
    async point_at(selector) {
      const middle = await tab.run(selector => {
        document.querySelector(selector).scrollIntoView({ block: "nearest" })
        const { x, y, width, height } = document.querySelector(selector).getBoundingClientRect()
        return { x: x + width / 2, y: y + height / 2 }
      }, selector)
      mouse = { ...mouse, ...middle }
      const button = Object.keys(button_bits).find(name => mouse.buttons & button_bits[name])
      await send("Input.dispatchMouseEvent", { ...mouse, type: "mouseMoved", button })
    },
    press: button => change_button("mousePressed", button),
    lift: button => change_button("mouseReleased", button),
    async click(selector) {
      await tab.point_at(selector)
      await tab.press("left")
      await tab.lift("left")
    },
  }

  await tab.before_each_load(stop_the_clock)
  return tab
}

// Checks one rule in a browser of its own, which has kept nothing, and names the rule if it fails.
// `steps` gets a tab and a way to open more. Everything is stopped afterward, or after five minutes.
export async function check(rule, steps, flags = []) {
  const server = createServer((request, response) => {
    const path = new URL(request.url, "http://site").pathname.replace(/\/$/, "/index.html")
    response.setHeader("content-type", types[extname(path)] ?? "image/svg+xml")
    readFile(join(process.env.SITE, path), (error, body) => response.writeHead(error ? 404 : 200).end(body))
  })
  await once(server.listen(0, "127.0.0.1"), "listening")

  const profile = mkdtempSync(join(tmpdir(), "chromium-"))
  const chromium = spawn(
    process.env.CHROME_PATH ?? process.env.CHROME ?? "chromium",
    ["--headless", "--no-sandbox", "--mute-audio", "--remote-debugging-pipe", `--user-data-dir=${profile}`, ...flags],
    { stdio: ["ignore", "ignore", "ignore", "pipe", "pipe"], timeout: 300_000 },
  )
  const exited = once(chromium, "exit")
  const browser = connect(chromium)
  const open = () => open_tab(browser, `http://127.0.0.1:${server.address().port}`)
  try {
    await Promise.race([
      open().then(tab => steps(tab, open)),
      exited.then(() => Promise.reject(new Error("Chromium stopped, or ran out of time"))),
    ])
  } catch (cause) {
    throw new Error(`This check failed: ${rule}`, { cause })
  } finally {
    browser.send("Browser.close").catch(() => {})
    await exited
    server.close()
    rmSync(profile, { recursive: true, force: true, maxRetries: 10 })
  }
}
