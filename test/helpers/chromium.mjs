// Opens the built site in Chromium, for the checks that need more of a browser than test_tabs gives.
import { spawn } from "node:child_process"
import { once } from "node:events"
import { mkdtemp, readFile, rm } from "node:fs/promises"
import { createServer } from "node:http"
import { tmpdir } from "node:os"
import { extname, join } from "node:path"

const types = { ".html": "text/html", ".js": "text/javascript", ".css": "text/css", ".svg": "image/svg+xml" }

async function serve(site) {
  const server = createServer(async (request, response) => {
    const { pathname } = new URL(request.url, "http://127.0.0.1")
    const file = join(site, pathname === "/" ? "index.html" : pathname)
    const body = await readFile(file).catch(() => null)
    response.writeHead(body ? 200 : 404, { "content-type": types[extname(file)] ?? "text/plain" }).end(body)
  })
  await once(server.listen(0, "127.0.0.1"), "listening")
  return server
}

// Gives a function that sends one command of the DevTools protocol, and waits for its result.
function connect(browser) {
  const waiting = new Map()
  let lastId = 0
  let unread = ""
  browser.stdio[4].setEncoding("utf8").on("data", text => {
    const messages = (unread + text).split("\0")
    unread = messages.pop()
    for (const message of messages.map(json => JSON.parse(json))) waiting.get(message.id)?.(message)
  })

  return async (method, params, sessionId) => {
    const id = ++lastId
    browser.stdio[3].write(JSON.stringify({ id, method, params, sessionId }) + "\0")
    const { result, error } = await new Promise((resolve, reject) => {
      waiting.set(id, resolve)
      setTimeout(() => reject(new Error(`Chromium didn't answer ${method}`)), 120_000).unref()
    })
    if (error) throw new Error(`${method}: ${error.message}`)
    return result
  }
}

// Calls `work` with a tab, and then closes the browser and the server.
export async function withTab(site, work) {
  const server = await serve(site)
  const profile = await mkdtemp(join(tmpdir(), "bridge-"))
  const flags = ["--headless", "--hide-scrollbars", "--remote-debugging-pipe", `--user-data-dir=${profile}`]
  if (process.env.STET_NO_BROWSER_SANDBOX) flags.push("--no-sandbox")
  const browser = spawn(process.env.CHROME_PATH ?? process.env.CHROME ?? "chromium", flags, {
    stdio: ["ignore", "ignore", "ignore", "pipe", "pipe"],
  })
  const closed = once(browser, "close")
  const command = connect(browser)
  try {
    const { targetId } = await command("Target.createTarget", { url: "about:blank" })
    const { sessionId } = await command("Target.attachToTarget", { targetId, flatten: true })
    const send = (method, params) => command(method, params, sessionId)

    // Runs a function in the page.
    async function run(code, ...values) {
      const expression = `(${code})(...${JSON.stringify(values)})`
      const reply = await send("Runtime.evaluate", { expression, awaitPromise: true, returnByValue: true })
      if (reply.exceptionDetails) throw new Error(reply.result.description)
      return reply.result.value
    }

    async function visit(address) {
      await send("Page.navigate", { url: `http://127.0.0.1:${server.address().port}${address}` })
      await run(async () => {
        while (!document.querySelector("main")) await new Promise(requestAnimationFrame)
      })
    }

    await work({ send, run, visit })
  } finally {
    browser.kill()
    await closed
    server.close()
    await rm(profile, { recursive: true, force: true, maxRetries: 5 })
  }
}
