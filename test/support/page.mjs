// Runs a function in the built page, in Chromium and in real time.
import { spawn } from "node:child_process"
import { once } from "node:events"
import { mkdtemp, readFile, rm, writeFile } from "node:fs/promises"
import { createServer } from "node:http"
import { tmpdir } from "node:os"
import { extname, join } from "node:path"

const types = { ".js": "text/javascript", ".css": "text/css", ".svg": "image/svg+xml" }

export async function until(what, isDone) {
  for (let tries = 0; !isDone(); tries++) {
    if (tries > 1000) throw new Error(`gave up waiting for ${what}`)
    await new Promise(resolve => setTimeout(resolve, 20))
  }
}

// The page is served with the source of `work`, `until` and any other helpers added to it, and posts
// the result back.
export async function runInPage(work, options = {}, helpers = []) {
  const script = `${[until, ...helpers].join("\n")}
    (${work})(${JSON.stringify(options)})
      .then(result => ({ result }), error => ({ error: String(error) }))
      .then(report => fetch("/report", { method: "POST", body: JSON.stringify(report) }))`
  const report = Promise.withResolvers()

  async function contentOf(path) {
    if (path === "/work.js") return script
    if (path !== "/") return readFile(join(process.env.SITE, path)).catch(() => "")
    return `${await readFile(join(process.env.SITE, "index.html"))}<script src="/work.js"></script>`
  }

  const server = createServer(async (request, response) => {
    const path = new URL(request.url, "http://127.0.0.1").pathname
    if (path === "/report") report.resolve(JSON.parse((await request.toArray()).join("")))
    response.setHeader("content-type", types[extname(path)] ?? "text/html")
    response.end(await contentOf(path))
  }).listen(0, "127.0.0.1")
  await once(server, "listening")

  const profile = await mkdtemp(join(tmpdir(), "mud-pots-"))
  const browser = spawn(process.env.CHROME_PATH ?? "chromium", [
    "--headless",
    "--no-sandbox",
    "--disable-background-networking",
    "--disable-popup-blocking",
    "--mute-audio",
    "--autoplay-policy=no-user-gesture-required",
    `--user-data-dir=${profile}`,
    `http://127.0.0.1:${server.address().port}/`,
  ], { stdio: "ignore" })
  const stop = () => browser.kill()
  process.on("exit", stop)

  if (await once(browser, "spawn").then(() => false, () => true)) {
    await writeFile(process.env.SKIP_FILE, "Chromium wasn't found.")
    process.exit(0)
  }

  const exited = once(browser, "exit").then(() => ({ error: "Chromium stopped early." }))
  setTimeout(() => report.resolve({ error: "The page never reported." }), 90_000).unref()
  const { result, error } = await Promise.race([report.promise, exited])
  stop()
  await exited
  process.off("exit", stop)
  server.close()
  await rm(profile, { recursive: true, force: true, maxRetries: 10 })

  if (error) throw new Error(error)
  return result
}
