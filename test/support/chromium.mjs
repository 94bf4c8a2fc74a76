// Opens the built site in Chromium, for the scripts in test/. They hold up the browser's own work,
// which a page test can't: each of its steps waits until that work is over.
import { spawn } from "node:child_process"
import { mkdtempSync, readFileSync, rmSync } from "node:fs"
import { createServer } from "node:http"
import { tmpdir } from "node:os"
import { extname, join } from "node:path"
import { setTimeout as sleep } from "node:timers/promises"

export const not_stored = "Not stored. Save it before you leave."

const folder = mkdtempSync(join(tmpdir(), "lightning-"))
const in_page = readFileSync(new URL("in_page.js", import.meta.url), "utf8")

// While `held` is a promise, the page is slow to arrive.
export const network = { held: null }

const server = createServer(async (request, response) => {
  await network.held
  const path = new URL(request.url, "http://127.0.0.1").pathname.replace(/\/$/, "/index.html")
  const type = { ".html": "text/html", ".js": "text/javascript" }[extname(path)]
  if (!type) return response.writeHead(404).end()
  response.writeHead(200, { "content-type": type }).end(readFileSync(join(process.env.SITE, path)))
})
await new Promise(resolve => server.listen(0, "127.0.0.1", resolve))
const origin = `http://127.0.0.1:${server.address().port}`

// It sees only this site, and its own sandbox won't start for root.
const chromium = spawn(
  process.env.CHROME_PATH ?? "chromium",
  [
    "--headless", "--no-sandbox", "--remote-debugging-pipe", `--user-data-dir=${folder}/profile`,
    "--enable-unsafe-webgpu", "--use-webgpu-adapter=swiftshader", "--use-angle=swiftshader",
    "--enable-features=Vulkan", "--use-vulkan=swiftshader", "--disable-background-networking",
  ],
  { stdio: ["ignore", "ignore", "ignore", "pipe", "pipe"] },
)

const [replies, downloads] = [new Map(), new Map()]
let [unread, last_id] = ["", 0]
chromium.stdio[4].setEncoding("utf8").on("data", text => {
  const messages = (unread + text).split("\0")
  unread = messages.pop()
  for (const message of messages.map(JSON.parse)) {
    replies.get(message.id)?.(message)
    if (message.method?.startsWith("Browser.download")) {
      downloads.set(message.params.guid, { ...downloads.get(message.params.guid), ...message.params })
    }
  }
})

async function send(method, params = {}, sessionId) {
  const id = ++last_id
  chromium.stdio[3].write(JSON.stringify({ id, method, params, sessionId }) + "\0")
  const { result, error } = await new Promise(resolve => replies.set(id, resolve))
  if (error) throw new Error(`${method}: ${error.message}`)
  return result
}

// Waits for what has no time limit of its own, so a busy machine only makes a script slower.
export async function until(what, is_so) {
  for (const start = Date.now(); Date.now() - start < 120_000; await sleep(50)) {
    // A page that's just leaving can't answer.
    if (await Promise.resolve().then(is_so).catch(() => false)) return
  }

  throw new Error(`it never happened that ${what}`)
}

await send(
  "Browser.setDownloadBehavior",
  { behavior: "allowAndName", downloadPath: `${folder}/downloads`, eventsEnabled: true },
)

// Waits for `count` files, and returns all that have come since the last call, as [name, bytes].
export async function take_downloads(count) {
  const files = () => [...downloads.values()].filter(file => file.state == "completed")
  await until(`${count} files arrive`, () => files().length >= count)

  // One too many would come about now.
  await sleep(300)
  await until("the rest arrive", () => files().length == downloads.size)
  const taken = files().map(
    file => [file.suggestedFilename, readFileSync(`${folder}/downloads/${file.guid}`)]
  )
  downloads.clear()
  return taken.sort(([a], [b]) => a.localeCompare(b, "en", { numeric: true }))
}

class Tab {
  constructor(target, session) { Object.assign(this, { target, session }) }

  send(method, params) { return send(method, params, this.session) }

  // Runs `work` in the page, where it can use in_page.js.
  async run(work, ...values) {
    const expression = `(${work})(...${JSON.stringify(values)})`
    const { result, exceptionDetails } =
      await this.send("Runtime.evaluate", { expression, awaitPromise: true, returnByValue: true })
    if (exceptionDetails) throw new Error(exceptionDetails.exception.description)
    return result.value
  }

  // Waits for a page that has been loaded since the last call.
  async wait_for_visit() {
    await until("the eruption starts", () => this.run(() => !window.is_known && corner()))
    await this.run(() => { window.is_known = true })
  }

  async visit(address) {
    await this.send("Page.navigate", { url: origin + address })
    await this.wait_for_visit()
  }

  async reload() {
    await this.send("Page.reload")
    await this.wait_for_visit()
  }

  // The next photograph takes the canvas's size, which changes only in a frame.
  async resize(width, height) {
    const screen = { width, height, deviceScaleFactor: 1, mobile: false }
    await this.send("Emulation.setDeviceMetricsOverride", screen)
    const has_width = width => [...document.querySelectorAll("#world")].every(it => it.width == width)
    await until("the canvas has that size", () => this.run(has_width, width))
  }

  close() { return send("Target.closeTarget", { targetId: this.target }) }
}

let tabs = []

export async function open_tab(address = "/?seed=3") {
  const { targetId } = await send("Target.createTarget", { url: "about:blank", newWindow: true })
  const { sessionId } = await send("Target.attachToTarget", { targetId, flatten: true })
  const tab = new Tab(targetId, sessionId)
  await tab.send("Page.enable")
  await tab.send("Page.addScriptToEvaluateOnNewDocument", { source: in_page })
  await tab.resize(160, 100)
  if (tabs.length == 0) await tab.send("Storage.clearDataForOrigin", { origin, storageTypes: "all" })
  tabs.push(tab)
  await tab.visit(address)
  return tab
}

// Each test starts with no tab open and nothing stored.
export async function run_tests(tests) {
  for (const [title, test] of Object.entries(tests)) {
    try {
      await test()
      console.log(`ok: ${title}`)
    } catch (error) {
      console.log(`FAILED: ${title}\n${error.stack}`)
      process.exitCode = 1
    }

    network.held = null
    downloads.clear()
    await Promise.allSettled(tabs.splice(0).map(tab => tab.close()))
  }

  send("Browser.close")
  await new Promise(resolve => chromium.on("close", resolve))
  rmSync(folder, { recursive: true, force: true, maxRetries: 10 })
  process.exit()
}
