// Opens the built site in a Chromium whose canvases are on a GPU, which a page test's never are.
import { spawn } from "node:child_process"
import { once } from "node:events"
import { mkdtemp, readFile, rm } from "node:fs/promises"
import { createServer } from "node:http"
import { tmpdir } from "node:os"
import { extname, join } from "node:path"

const types = { ".html": "text/html", ".js": "text/javascript", ".css": "text/css" }

// The GPU is drawn in software, so this needs no graphics card. Chromium has no sandbox in a
// container, and loads only this site.
const flags = [
  "--headless", "--no-sandbox", "--remote-debugging-pipe", "--mute-audio",
  "--disable-background-networking", "--use-gl=angle", "--use-angle=swiftshader",
  "--enable-unsafe-swiftshader", "--ignore-gpu-blocklist", "--enable-gpu-rasterization",
  "--disable-gpu-process-crash-limit",
]

function serveTheSite() {
  return createServer(async (request, response) => {
    const file = join(process.env.SITE, request.url === "/" ? "index.html" : request.url)
    const body = await readFile(file).catch(() => null)
    response.writeHead(body ? 200 : 404, { "content-type": types[extname(file)] ?? "" }).end(body)
  }).listen(0, "127.0.0.1")
}

// Returns a function that sends one DevTools command, and gives its result.
function connect(chromium) {
  const waiting = []
  let unread = ""
  chromium.stdio[4].setEncoding("utf8").on("data", text => {
    const messages = (unread + text).split("\0")
    unread = messages.pop()
    for (const message of messages.map(json => JSON.parse(json))) waiting[message.id]?.(message)
  })

  return (method, params, sessionId) => new Promise((resolve, reject) => {
    const answer = ({ result, error }) => error ? reject(Error(error.message)) : resolve(result)
    const id = waiting.push(answer) - 1
    chromium.stdio[3].write(JSON.stringify({ id, method, params, sessionId }) + "\0")
  })
}

// Runs `prepare` in the page before its own scripts, and then `steps` here.
export async function withTheSite(prepare, steps) {
  const server = serveTheSite()
  const profile = await mkdtemp(join(tmpdir(), "hives-"))
  const program = process.env.CHROME_PATH ?? process.env.CHROME ?? "chromium"
  const chromium = spawn(program, [...flags, `--user-data-dir=${profile}`], {
    stdio: ["ignore", "ignore", "ignore", "pipe", "pipe"],
    timeout: 540_000,
  })

  const closed = once(chromium, "close")
  const browser = connect(chromium)
  const play = async () => {
    const { targetId } = await browser("Target.createTarget", { url: "about:blank" })
    const { sessionId } = await browser("Target.attachToTarget", { targetId, flatten: true })
    const page = (method, params) => browser(method, params, sessionId)
    const run = async (code, ...values) => {
      const expression = `(${code})(...${JSON.stringify(values)})`
      const { result, exceptionDetails } =
        await page("Runtime.evaluate", { expression, awaitPromise: true, returnByValue: true })
      if (exceptionDetails) throw Error(exceptionDetails.exception.description)
      return result.value
    }

    const resize = (width, height) => page("Emulation.setDeviceMetricsOverride", {
      width, height, deviceScaleFactor: 1, mobile: false,
    })

    await page("Page.enable")
    await page("Emulation.setFocusEmulationEnabled", { enabled: true })
    await page("Page.addScriptToEvaluateOnNewDocument", { source: `(${prepare})()` })
    await page("Page.navigate", { url: `http://127.0.0.1:${server.address().port}/` })
    await steps({ browser, page, run, resize })
  }

  try {
    await Promise.race([play(), closed.then(() => { throw Error("Chromium stopped") })])
  } finally {
    browser("Browser.close")
    await closed
    server.close()
    await rm(profile, { recursive: true, force: true, maxRetries: 5 })
  }
}
