// Serves the built site and opens it in Chromium, for a script that has to see its pixels.
import { spawn, spawnSync } from "node:child_process"
import { once } from "node:events"
import { mkdtemp, readFile, rm } from "node:fs/promises"
import { createServer } from "node:http"
import { tmpdir } from "node:os"
import { extname, join } from "node:path"

const types = { ".html": "text/html", ".js": "text/javascript", ".css": "text/css", ".svg": "image/svg+xml" }

function serve(folder) {
  return createServer(async (request, response) => {
    const path = new URL(request.url, "http://127.0.0.1").pathname.replace(/\/$/, "/index.html")
    const body = await readFile(join(folder, path)).catch(() => null)
    response.writeHead(body ? 200 : 404, { "content-type": types[extname(path)] ?? "text/plain" })
    response.end(body)
  }).listen(0, "127.0.0.1")
}

function launch(profile) {
  const { CHROME, CHROME_PATH, STET_NO_BROWSER_SANDBOX } = process.env
  const names = ["chromium", "chromium-browser", "chrome-headless-shell", "google-chrome"]
  const program = CHROME ?? CHROME_PATH ?? names.find(name => !spawnSync(name, ["--version"]).error)
  if (!program) throw new Error("Put Chromium on the PATH, or set CHROME_PATH.")
  const flags = ["--headless", "--remote-debugging-pipe", "--disable-background-networking", `--user-data-dir=${profile}`]
  if (STET_NO_BROWSER_SANDBOX) flags.push("--no-sandbox")
  return spawn(program, flags, { stdio: ["ignore", "ignore", "ignore", "pipe", "pipe"] })
}

// Returns a function that sends a command of the DevTools protocol, and waits for its result.
function connect(browser) {
  const waiting = new Map()
  let unread = "", lastId = 0

  // A pipe breaks when Chromium stops, which withTab reports.
  for (const pipe of browser.stdio.slice(3)) pipe.on("error", () => {})
  browser.stdio[4].setEncoding("utf8").on("data", text => {
    const messages = (unread + text).split("\0")
    unread = messages.pop()
    for (const reply of messages.map(it => JSON.parse(it))) waiting.get(reply.id)?.(reply)
  })

  return async (method, params = {}, sessionId) => {
    const id = ++lastId
    browser.stdio[3].write(JSON.stringify({ id, method, params, sessionId }) + "\0")
    const reply = await new Promise(resolve => waiting.set(id, resolve))
    if (reply.error) throw new Error(`${method}: ${reply.error.message}`)
    return reply.result
  }
}

// Gives `use` a tab. Its `run` calls a function in the page, with arguments that JSON can hold.
export async function withTab(use) {
  const server = serve(process.env.SITE)
  await once(server, "listening")
  const profile = await mkdtemp(join(tmpdir(), "notepad-"))
  const browser = launch(profile)
  const ended = once(browser, "exit")
  const stopped = ended.then(() => { throw new Error("Chromium stopped, or ran out of time.") })
  const timer = setTimeout(() => browser.kill(), 300_000)

  async function drive() {
    const command = connect(browser)
    const { targetId } = await command("Target.createTarget", { url: "about:blank" })
    const { sessionId } = await command("Target.attachToTarget", { targetId, flatten: true })
    const send = (method, params) => command(method, params, sessionId)
    async function run(code, ...values) {
      const expression = `(${code})(...${JSON.stringify(values)})`
      const reply = await send("Runtime.evaluate", { expression, awaitPromise: true, returnByValue: true })
      if (reply.exceptionDetails) throw new Error(reply.exceptionDetails.exception.description)
      return reply.result.value
    }

    await use({ send, run, origin: `http://127.0.0.1:${server.address().port}` })
  }

  try {
    await Promise.race([drive(), stopped])
  } finally {
    clearTimeout(timer)
    browser.kill()
    await ended
    server.close()
    await rm(profile, { recursive: true, force: true, maxRetries: 10 })
  }
}
