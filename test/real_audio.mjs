#!/usr/bin/env node
// Plays the built page in Chromium, and meters what reaches the speakers. The page tests listen to a
// fake speaker, so only this would notice a mixer that's silent, that clips or that ignores Mute.
import assert from "node:assert/strict"
import { spawn } from "node:child_process"
import { once } from "node:events"
import { mkdtemp, readFile, rm, writeFile } from "node:fs/promises"
import { createServer } from "node:http"
import { tmpdir } from "node:os"
import { extname, join } from "node:path"

// This runs in the page. It waits for each level to come, so a slow machine only makes it slower.
async function listen() {
  const until = async (what, isDone) => {
    for (let tries = 0; !isDone(); tries++) {
      if (tries > 1000) throw new Error(`gave up waiting for ${what}`)
      await new Promise(resolve => setTimeout(resolve, 20))
    }
  }

  let meter
  const connect = AudioNode.prototype.connect
  AudioNode.prototype.connect = function (target, ...rest) {
    if (target instanceof AudioDestinationNode) {
      meter = connect.call(this, new AnalyserNode(this.context, { fftSize: 32768 }))
    }
    return connect.call(this, target, ...rest)
  }

  let loudest = 0
  const level = () => {
    const samples = new Float32Array(32768)
    meter?.getFloatTimeDomainData(samples)
    const peak = samples.reduce((most, sample) => Math.max(most, Math.abs(sample)), 0)
    loudest = Math.max(loudest, peak)
    return peak
  }

  await until("the page", () => document.querySelector(".play"))
  document.querySelector(".play").click()
  await until("three seconds of sound", () => level() > 0.1 && meter.context.currentTime > 3)
  document.querySelector("[aria-label=Mute]").click()
  await until("silence after Mute", () => level() < 0.001)
  document.querySelector("[aria-label=Mute]").click()
  await until("sound after a second Mute", () => level() > 0.1)
  document.querySelector(".play").click()
  await until("silence after Pause", () => level() < 0.001)
  return loudest
}

// The page is served with `listen` added to it, and posts its report back.
const script = `(${listen})().catch(String).then(body => fetch("/report", { method: "POST", body }))`
const types = { ".js": "text/javascript", ".css": "text/css", ".svg": "image/svg+xml" }
const report = Promise.withResolvers()

async function contentOf(path) {
  if (path === "/listen.js") return script
  if (path !== "/") return readFile(join(process.env.SITE, path)).catch(() => "")
  return `${await readFile(join(process.env.SITE, "index.html"))}<script src="/listen.js"></script>`
}

const server = createServer(async (request, response) => {
  const path = new URL(request.url, "http://127.0.0.1").pathname
  if (path === "/report") report.resolve((await request.toArray()).join(""))
  response.setHeader("content-type", types[extname(path)] ?? "text/html")
  response.end(await contentOf(path))
}).listen(0, "127.0.0.1")
await once(server, "listening")

const profile = await mkdtemp(join(tmpdir(), "mud-pots-"))
const browser = spawn(process.env.CHROME_PATH ?? "chromium", [
  "--headless",
  "--no-sandbox",
  "--disable-background-networking",
  "--mute-audio",
  "--autoplay-policy=no-user-gesture-required",
  `--user-data-dir=${profile}`,
  `http://127.0.0.1:${server.address().port}/`,
], { stdio: "ignore" })
process.on("exit", () => browser.kill())

if (await once(browser, "spawn").then(() => false, () => true)) {
  await writeFile(process.env.SKIP_FILE, "Chromium wasn't found.")
  process.exit(0)
}

const exited = once(browser, "exit")
setTimeout(() => report.resolve("The page never reported."), 90_000).unref()
const loudest = await Promise.race([report.promise, exited.then(() => "Chromium stopped early.")])
browser.kill()
await exited
server.close()
await rm(profile, { recursive: true, force: true, maxRetries: 10 })

assert(Number(loudest) < 1, `The loudest sample should be under 1, but the report was: ${loudest}`)
console.log(`The loudest sample was ${Number(loudest).toFixed(2)}.`)
