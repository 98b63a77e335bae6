// Records the built page's real speaker, and checks the recording against the chart, sample by sample.
import assert from "node:assert/strict"
import { execFileSync } from "node:child_process"
import { runInPage } from "./page.mjs"

const printed = execFileSync("stet", ["run", "reference/samples.stet"], { maxBuffer: 1 << 26 })
const reference = new Map(String(printed).split("\n").map(line => line.split(" ")))
const rate = Number(reference.get("rate"))

// The page cues a beat at most this many milliseconds before it has to set out.
const notice = 500

// It has this long to bring sound and picture together after a change in the lag.
const settling = 3000

// This runs in the page. The page's clock and Chromium's audio renderer are moved on together, a few
// milliseconds at a time, so a busy machine makes the same recording as an idle one.
async function perform({ steps, lag, rate, length }) {
  const tickMs = 1000 * 128 / rate
  let now = 0, lastTimer = 0
  const timers = new Map()
  performance.now = () => now
  window.setTimeout = (run, delay = 0) => (timers.set(++lastTimer, { run, at: now + delay }), lastTimer)
  window.requestAnimationFrame = run => setTimeout(() => run(now))
  window.clearTimeout = window.cancelAnimationFrame = timer => timers.delete(timer)

  const context = new OfflineAudioContext(2, Math.ceil((length / 1000 + 1) * rate), rate)
  const resume = context.resume.bind(context)
  context.resume = async () => {}
  context.baseLatency = tickMs / 1000
  window.AudioContext = function () { return context }

  // While the output is stopped, its clock stands still and its timestamp goes stale.
  let rendered = 0, stop, misreport
  const stops = [], absences = [], lagChanges = []
  context.getOutputTimestamp = () => {
    const reportedLag = lag + (now < misreport?.to ? misreport.by : 0)
    return { contextTime: Math.max(rendered - reportedLag, 0) / 1000, performanceTime: stop?.from ?? now }
  }
  Object.defineProperty(context, "state", { get: () => stop ? "suspended" : "running" })
  context.addEventListener("statechange", event => event.isTrusted && event.stopImmediatePropagation())

  function setStop(next) {
    if (stop) stops.push({ ...stop, to: now })
    stop = next
    context.dispatchEvent(new Event("statechange"))
  }

  // With no echo, no limiter and no start between two samples, the output is a plain sum of sounds.
  window.ConvolverNode = function () { return new GainNode(context, { gain: 0 }) }
  window.DynamicsCompressorNode = function () { return new GainNode(context) }
  const { start } = AudioBufferSourceNode.prototype
  AudioBufferSourceNode.prototype.start = function (when = 0, ...rest) {
    start.call(this, Math.round(when * rate) / rate, ...rest)
  }

  const channel = new MessageChannel()
  const nextTurn = () => new Promise(resolve => {
    channel.port1.onmessage = resolve
    channel.port2.postMessage(null)
  })

  async function settle() {
    for (let isBusy = true; isBusy;) {
      await nextTurn()
      const [timer, { run }] = [...timers].find(([, { at }]) => at <= now) ?? [0, {}]
      isBusy = timers.delete(timer)
      run?.()
    }
  }

  let rendering
  async function renderTick() {
    const reached = context.suspend((rendered + tickMs / 2) / 1000)
    if (rendering) resume()
    else rendering = context.startRendering()
    await reached
    rendered += tickMs
    if (Math.abs(1000 * context.currentTime - rendered) > 0.01) throw new Error("The clocks have parted.")
  }

  async function wait(ms) {
    for (const end = now + ms; now < end;) {
      if (!stop) await renderTick()
      now += tickMs
      if (now >= stop?.to) setStop(undefined)
      await settle()
    }
  }

  while (!document.querySelector(".play")) await settle()

  // The splashes are drawn afresh for each beat that the playhead lands on.
  let isPicked = false
  const shown = []
  let splash = document.querySelector(".ripple")
  new MutationObserver(() => {
    if (splash.isConnected) return
    splash = document.querySelector(".ripple")
    const column = document.querySelector(".beat[aria-selected=true]")
    const cells = [...column.querySelectorAll(".cell")]
    shown.push({
      at: now,
      isPicked,
      letters: cells.map(cell => cell.textContent).join(""),
      accents: cells.map(cell => cell.matches(".first")),
      isWord: column.matches(".spelled"),
      scores: column.querySelector(".fresh") !== null,
      isHit: column.querySelector(".hit") !== null,
    })
  }).observe(document.querySelector(".pot"), { childList: true })

  for (const step of steps) {
    if (typeof step === "number") {
      await wait(step)
      continue
    }

    if (step.misreportsBy !== undefined) {
      misreport = { by: step.misreportsBy, to: now + step.lasts }
      continue
    }

    if (step.newLag !== undefined) {
      lag = step.newLag
      lagChanges.push({ from: now, rendered, lag })
      continue
    }

    if (step.stopsFor) {
      if (!stop) setStop({ from: now, to: now + step.stopsFor, rendered })
      await settle()
      continue
    }

    // Chromium freezes a page that's been left, with its output, whose state doesn't change.
    if (step.leavesFor) {
      if (!step.isUnannounced) window.dispatchEvent(new PageTransitionEvent("pagehide", { persisted: true }))
      await settle()
      absences.push({ from: now, to: now + step.leavesFor, rendered })
      if (!stop) stops.push(absences.at(-1))
      now += step.leavesFor
      await settle()
      continue
    }

    // Two beats that began together couldn't be told apart.
    if (step.picksABeat && now - shown.at(-1)?.at < 12) await wait(12)

    const element = document.querySelector(step.target)
    if (step.value === undefined) {
      element.click()
    } else {
      element.value = step.value
      for (const type of ["input", "change"]) element.dispatchEvent(new Event(type, { bubbles: true }))
      element.form?.requestSubmit()
    }

    isPicked = step.picksABeat === true
    await settle()
    isPicked = false
  }

  resume()
  const recording = await rendering
  const encoded = side => {
    const bytes = new Uint8Array(recording.getChannelData(side).buffer)
    let text = ""
    for (let at = 0; at < bytes.length; at += 8192) text += String.fromCharCode(...bytes.subarray(at, at + 8192))
    return btoa(text)
  }

  return { shown, stops, absences, lagChanges, endedAt: now, channels: [0, 1].map(encoded) }
}

const decoded = base64 => new Float32Array(Uint8Array.from(Buffer.from(base64, "base64")).buffer)

// The left and right channels of what a column of the chart promises.
function soundOf({ letters, accents, isWord, scores, isHit }) {
  const parts = accents.map((isAccented, seat) => (
    { name: `plop-${seat}-${letters[seat]}${isAccented ? "-accented" : ""}`, pan: [-0.6, 0, 0.6][seat] }
  ))
  if (isWord) parts.push({ name: `chord-${reference.get(letters)}`, pan: 0 })
  if (scores) parts.push({ name: `sparkle-${reference.get(letters)}`, pan: 0 })
  if (isHit) parts.push({ name: "bell", pan: 0 })

  const sounds = parts.map(({ name, pan }) => ({ samples: decoded(reference.get(name)), pan }))
  return [Math.cos, Math.sin].map(share => {
    const mix = new Float32Array(Math.max(...sounds.map(sound => sound.samples.length)))
    for (const { samples, pan } of sounds) {
      const gain = share((pan + 1) * Math.PI / 4)
      samples.forEach((sample, at) => mix[at] += gain * sample)
    }
    return mix
  })
}

// The first sample that isn't silent, or Infinity.
function onset(channels, from = 0) {
  for (let at = from; at < channels[0].length; at++) {
    if (channels.some(samples => Math.abs(samples[at]) > 1e-4)) return at
  }
  return Infinity
}

// Takes the steps, each of which is a wait in milliseconds or one of controls.mjs. Then it takes
// each beat that was shown out of the recording, which has to leave silence. Returns the beats,
// such as "TAR+*!" for a chord, a sparkle and a bell, and the gaps between them. A beat may be silent
// only if the output stopped before it could set out, and is then left out. For the first
// `untimedFor` milliseconds, beats have to be whole and in order, but needn't come when they're shown.
export async function record(name, steps, { lag = 0, untimedFor = 0 } = {}) {
  // The output has started before the first step, and sounds that were wrongly left have time to come.
  steps = [1000, ...steps, 2000]
  const length = steps.reduce((total, step) => total + (typeof step === "number" ? step + 4 : 12), 0)
  const { shown, stops, absences, lagChanges, endedAt, channels } = await runInPage(perform, { steps, lag, rate, length })

  // When a sample of the recording reached the ear, on the page's clock.
  function timeOf(sample) {
    const at = 1000 * sample / rate
    const lagThen = lagChanges.findLast(change => change.rendered <= at)?.lag ?? lag
    return stops.reduce((time, stop) => stop.rendered <= at ? time + stop.to - stop.from : time, at + lagThen)
  }

  // Only a beat that's picked is drawn ahead of its sound. The latest waits for a stopped output.
  function dueTime(picture) {
    if (!picture.isPicked) return picture.at
    const stop = stops.find(({ from, to }) => from <= picture.at && picture.at < to)
    const isLatest = stop && picture === shown.findLast(other => other.isPicked && other.at <= stop.to)
    return (isLatest ? stop.to : picture.at) + lag
  }

  const session = `${name}, with ${lag} ms of lag`
  const rest = channels.map(decoded)
  const beats = [], times = []
  let next = onset(rest)
  for (const picture of shown) {
    const beat = picture.letters + "+".repeat(picture.isWord) + "*".repeat(picture.scores) + "!".repeat(picture.isHit)
    const which = `${session}, beat ${beats.length + 1} (${beat})`
    const sound = soundOf(picture)
    const start = next - onset(sound)

    const heardAt = timeOf(start)

    // A beat that had set out when the page was left can't be shown until the page is back.
    const wasAway = absences.some(({ from, to }) => picture.at === to && from - 5 <= heardAt && heardAt <= from + lag)
    const isSettling = lagChanges.some(({ from }) => from <= picture.at && Math.max(picture.at, heardAt) < from + settling)
    const isOnTime = wasAway || isSettling || picture.at < 1000 + untimedFor || Math.abs(heardAt - dueTime(picture)) <= 5
    if (!isOnTime && stops.some(({ from, to }) => from <= picture.at && picture.at <= to + lag + notice)) continue
    assert(isOnTime, `${which} was shown at ${picture.at} ms, but the next sound came at ${heardAt}.`)

    rest.forEach((samples, side) => sound[side].forEach((sample, at) => samples[start + at] -= sample))
    next = onset(rest, start)
    assert(next > start + rate / 100, `${which} didn't sound as it's charted.`)
    beats.push(beat)
    times.push(heardAt)
  }

  // If the pots are still playing, the recording ends with beats that are only cued.
  const unshownAt = timeOf(next)
  assert(unshownAt > endedAt - 5, `${session}, the chart doesn't show the sound at ${unshownAt} ms.`)

  const gaps = times.slice(1).map((time, order) => Math.round(time - times[order]))
  return { beats: beats.join(" "), gaps }
}
