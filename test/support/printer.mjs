// Opens the built site in Chromium, and prints it to PDF.
import { spawn } from "node:child_process"
import { once } from "node:events"
import { mkdtempSync, rmSync } from "node:fs"
import { readFile } from "node:fs/promises"
import { createServer } from "node:http"
import { tmpdir } from "node:os"
import { extname, join } from "node:path"
import { setTimeout as sleep } from "node:timers/promises"

const types = { ".html": "text/html", ".js": "text/javascript", ".css": "text/css" }

// Root can't have Chromium's sandbox. This is how the page's own tests are told to do without it.
const sandboxing = process.env.STET_NO_BROWSER_SANDBOX === "1" ? ["--no-sandbox"] : []

async function serve(site) {
  const server = createServer(async (request, response) => {
    const file = join(site, request.url === "/" ? "index.html" : request.url)
    const body = await readFile(file).catch(() => null)
    response.writeHead(body ? 200 : 404, { "content-type": types[extname(file)] ?? "text/plain" })
    response.end(body)
  })
  await once(server.listen(0, "127.0.0.1"), "listening")
  return server
}

// Gives a function that sends one command of the DevTools protocol, and waits for its reply.
function connect(browser) {
  const waiting = []
  let unread = ""
  browser.stdio[4].setEncoding("utf8").on("data", chunk => {
    const messages = (unread + chunk).split("\0")
    unread = messages.pop()
    for (const reply of messages.map(it => JSON.parse(it))) waiting[reply.id]?.(reply)
  })
  return (method, params, sessionId) => new Promise(resolve => {
    const id = waiting.push(resolve) - 1
    browser.stdio[3].write(JSON.stringify({ id, method, params, sessionId }) + "\0")
  })
}

// Calls `job` with a function that takes a sheet's statements, and gives its printout on A4.
export async function withPrinter(site, job) {
  const server = await serve(site)
  const url = `http://127.0.0.1:${server.address().port}/`
  const profile = mkdtempSync(join(tmpdir(), "printer-"))
  const browser = spawn(
    process.env.CHROME ?? process.env.CHROME_PATH ?? "chromium",
    ["--headless", ...sandboxing, "--remote-debugging-pipe", `--user-data-dir=${profile}`],
    { stdio: ["ignore", "ignore", "ignore", "pipe", "pipe"] },
  )
  const send = connect(browser)
  const { targetId } = (await send("Target.createTarget", { url })).result
  const { sessionId } = (await send("Target.attachToTarget", { targetId, flatten: true })).result
  const run = async expression =>
    (await send("Runtime.evaluate", { expression }, sessionId)).result?.result.value
  const isReady = `!window.isOld && !!document.querySelector(".sheet[aria-busy=false] h2")`
  const ready = async () => { while (!(await run(isReady))) await sleep(50) }

  try {
    await ready()
    await job(async statements => {
      const stored = JSON.stringify(JSON.stringify(statements))
      await run(`localStorage.statements = ${stored}; window.isOld = true; location.reload()`)
      await ready()
      const printed = await send("Page.printToPDF", { paperWidth: 8.27, paperHeight: 11.69 }, sessionId)
      return Buffer.from(printed.result.data, "base64")
    })
  } finally {
    send("Browser.close")
    await once(browser, "exit")
    server.close()
    rmSync(profile, { recursive: true, force: true, maxRetries: 10 })
  }
}
