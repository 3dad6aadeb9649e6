// Serves the built site, and opens it in Chromium by the DevTools protocol.
import { spawn } from "node:child_process"
import { once } from "node:events"
import { mkdtemp, readFile, rm } from "node:fs/promises"
import { createServer } from "node:http"
import { tmpdir } from "node:os"
import { extname, join } from "node:path"

const types = { ".html": "text/html", ".js": "text/javascript", ".css": "text/css" }

async function serve(site) {
  const server = createServer(async (request, response) => {
    const path = request.url === "/" ? "/index.html" : request.url
    const body = await readFile(join(site, path)).catch(() => null)
    response.writeHead(body ? 200 : 404, { "content-type": types[extname(path)] ?? "text/plain" })
    response.end(body)
  })
  await once(server.listen(0, "127.0.0.1"), "listening")
  return server
}

// Returns a function that sends a command, and waits for its answer.
function connect(browser) {
  const waiting = new Map()
  let unread = "", last_id = 0
  browser.stdio[4].setEncoding("utf8").on("data", text => {
    const messages = (unread + text).split("\0")
    unread = messages.pop()
    for (const message of messages.map(JSON.parse)) waiting.get(message.id)?.(message)
  })

  return (method, params = {}, sessionId) => new Promise((resolve, reject) => {
    const id = ++last_id
    waiting.set(id, ({ result, error }) => error ? reject(Error(error.message)) : resolve(result))
    browser.stdio[3].write(JSON.stringify({ id, method, params, sessionId }) + "\0")
  })
}

// Calls `use` with a tab on a touch screen, and closes everything afterward.
export async function with_phone(site, use) {
  const server = await serve(site)
  const profile = await mkdtemp(join(tmpdir(), "beads-"))
  const flags = ["--headless", "--remote-debugging-pipe", `--user-data-dir=${profile}`]

  // Chromium's own sandbox refuses to run as root.
  if (process.getuid() === 0) flags.push("--no-sandbox")
  const browser = spawn(process.env.CHROME_PATH ?? "chromium", flags, {
    stdio: ["ignore", "ignore", "ignore", "pipe", "pipe"],
    timeout: 300_000,
  })
  const closed = once(browser, "exit")
  const command = connect(browser)
  try {
    const { targetId } = await command("Target.createTarget", { url: "about:blank" })
    const { sessionId } = await command("Target.attachToTarget", { targetId, flatten: true })
    const send = (method, params) => command(method, params, sessionId)
    await send("Emulation.setTouchEmulationEnabled", { enabled: true, maxTouchPoints: 5 })
    await use(tab_at(`http://127.0.0.1:${server.address().port}/`, send))
  } finally {
    command("Browser.close")
    await closed
    server.close()
    await rm(profile, { recursive: true, force: true, maxRetries: 5 })
  }
}

function tab_at(url, send) {
  // Calls a function in the page, once the page has drawn what it was last told.
  async function ask(question, ...args) {
    const { result, exceptionDetails } = await send("Runtime.evaluate", {
      expression: `new Promise(requestAnimationFrame).then(() => (${question})(...${JSON.stringify(args)}))`,
      awaitPromise: true,
      returnByValue: true,
    })
    if (exceptionDetails) throw Error(exceptionDetails.exception.description)
    return result.value
  }

  return {
    send,
    ask,

    async open(width, height) {
      await send("Emulation.setDeviceMetricsOverride", { width, height, deviceScaleFactor: 1, mobile: true })
      await send("Page.navigate", { url })
      while (!await ask(() => document.querySelector(".board") !== null)) continue
    },

    // Where the middle of an element is, in the window.
    middle: selector => ask(selector => {
      const box = document.querySelector(selector).getBoundingClientRect()
      return { x: box.x + box.width / 2, y: box.y + box.height / 2 }
    }, selector),

    texts: selector => ask(selector => [...document.querySelectorAll(selector)].map(it => it.textContent), selector),

    count: selector => ask(selector => document.querySelectorAll(selector).length, selector),

    // `places` has every finger that's down.
    touch: (type, places = [], width = 28) => send("Input.dispatchTouchEvent", {
      type,
      touchPoints: places.map(({ x, y }, id) => ({ x, y, id, radiusX: width / 2, radiusY: width / 2 })),
    }),
  }
}
