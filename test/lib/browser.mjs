// Opens the built site in Chromium, for the scripts that try what a page test can't.
import { spawn } from "node:child_process"
import { once } from "node:events"
import { mkdtemp, readFile, rm } from "node:fs/promises"
import { createServer } from "node:http"
import { tmpdir } from "node:os"
import { extname, join } from "node:path"
import { setTimeout as sleep } from "node:timers/promises"

const types = { ".html": "text/html", ".js": "text/javascript", ".svg": "image/svg+xml" }

// Animations would only keep the machine busy.
const stillness = { name: "prefers-reduced-motion", value: "reduce" }

// Serves the site on the loopback address. A test may replace `handle`, to be a bad connection.
export async function serveSite() {
  const server = createServer((request, response) => site.handle(request, response))
  await once(server.listen(0, "127.0.0.1"), "listening")
  server.unref().on("connection", socket => socket.unref())
  const site = { address: `http://127.0.0.1:${server.address().port}/`, handle: answer }
  return site
}

export async function answer(request, response) {
  const name = request.url === "/" ? "index.html" : request.url
  const body = await readFile(join(process.env.SITE, name)).catch(() => null)
  if (!body) return response.writeHead(404).end()
  response.writeHead(200, { "content-type": types[extname(name)], "cache-control": "no-store" })
  response.end(body)
}

// Runs `steps` with a function that opens a page, as a first visit does.
export async function withChromium(steps) {
  const profile = await mkdtemp(join(tmpdir(), "compliments-"))
  const flags = ["--headless", "--remote-debugging-pipe", `--user-data-dir=${profile}`]
  if (process.env.STET_NO_BROWSER_SANDBOX === "1") flags.push("--no-sandbox")
  const chromium = spawn(process.env.CHROME_PATH ?? "chromium", flags, {
    stdio: ["ignore", "ignore", "ignore", "pipe", "pipe"],
  })
  const exited = once(chromium, "exit")
  const send = connect(chromium.stdio[3], chromium.stdio[4])
  try {
    await steps((address, media = []) => openPage(send, address, media))
  } finally {
    await send("Browser.close")
    await exited
    await rm(profile, { recursive: true, maxRetries: 10 })
  }
}

// The DevTools protocol's messages are JSON, with a zero byte after each.
function connect(requests, replies) {
  const waiting = []
  let unread = ""
  replies.setEncoding("utf8").on("data", text => {
    const messages = (unread + text).split("\0")
    unread = messages.pop()
    for (const message of messages.map(JSON.parse)) waiting[message.id]?.(message)
  })

  return async (method, params, sessionId) => {
    const { result, error } = await new Promise(resolve => {
      const id = waiting.push(resolve) - 1
      requests.write(JSON.stringify({ id, method, params, sessionId }) + "\0")
    })
    if (error) throw new Error(`${method}: ${error.message}`)
    return result
  }
}

async function openPage(sendToBrowser, address, media) {
  const { browserContextId } = await sendToBrowser("Target.createBrowserContext")
  const { targetId } = await sendToBrowser("Target.createTarget", { url: "", browserContextId })
  const { sessionId } = await sendToBrowser("Target.attachToTarget", { targetId, flatten: true })
  const send = (method, params) => sendToBrowser(method, params, sessionId)

  // Calls a function in the page.
  async function run(f, ...args) {
    const { result, exceptionDetails } = await send("Runtime.evaluate", {
      expression: `(${f})(...${JSON.stringify(args)})`,
      awaitPromise: true,
      returnByValue: true,
    })
    if (exceptionDetails) throw new Error(exceptionDetails.exception.description)
    return result.value
  }

  async function until(seconds, f, ...args) {
    const deadline = performance.now() + seconds * 1000
    while (!(await run(f, ...args))) {
      if (performance.now() > deadline) throw new Error(`After ${seconds} s, still not: ${f}`)
      await sleep(50)
    }
  }

  async function visit() {
    await send("Page.navigate", { url: address })
    await until(30, () => document.readyState === "complete" && !!document.querySelector(".desk"))
  }

  async function clickAt(x, y) {
    for (const type of ["mousePressed", "mouseReleased"]) {
      await send("Input.dispatchMouseEvent", { type, x, y, button: "left", clickCount: 1 })
    }
  }

  // Clicks the button or the option that has this name.
  async function click(name) {
    const [x, y] = await run(name => {
      const control = [...document.querySelectorAll("button, input")]
        .find(it => (it.ariaLabel ?? (it.labels[0] ?? it).textContent) === name)
      control.scrollIntoView({ block: "nearest", behavior: "instant" })
      const box = control.getBoundingClientRect()
      return [box.x + box.width / 2, box.y + box.height / 2]
    }, name)
    await clickAt(x, y)
  }

  async function press(...keys) {
    for (const key of keys) {
      for (const type of ["keyDown", "keyUp"]) await send("Input.dispatchKeyEvent", { type, key })
    }
  }

  async function openMatch(record) {
    await run(text => localStorage.setItem("match", text), JSON.stringify(record))
    await visit()
  }

  await send("Emulation.setEmulatedMedia", { features: [stillness, ...media] })
  await send("Emulation.setDeviceMetricsOverride", {
    width: 1280, height: 800, deviceScaleFactor: 1, mobile: false,
  })
  await visit()
  return { send, run, until, click, press, clickAt, openMatch }
}
