#!/usr/bin/env node
// Nudges a pot of the built page in Chromium, and watches what Web Audio is told to start and stop.
// It tries what's too late to change on the real clocks, where heard_as_charted.mjs simulates them.
import assert from "node:assert/strict"
import { runInPage, until } from "./support/page.mjs"
import { spyOnSounds } from "./support/spy.mjs"

// This runs in the page. Its times are in milliseconds, on the audio clock.
async function nudge({ lag, latencyHint, pauses }) {
  window.AudioContext = class extends AudioContext {
    constructor() { super({ latencyHint }) }
  }

  const spy = spyOnSounds()
  const origins = []
  const timestamp = AudioContext.prototype.getOutputTimestamp
  AudioContext.prototype.getOutputTimestamp = function () {
    const { contextTime, performanceTime } = timestamp.call(this)
    if (spy.context) origins.push(performanceTime - 1000 * contextTime)
    return { contextTime: Math.max(contextTime - lag / 1000, 0), performanceTime }
  }

  const connected = new Set()
  const { connect, disconnect } = AudioNode.prototype
  AudioNode.prototype.connect = function (target) {
    connected.add(this)
    return connect.call(this, target)
  }
  AudioNode.prototype.disconnect = function () {
    connected.delete(this)
    disconnect.call(this)
  }

  await until("the page", () => document.querySelector(".play"))
  const shown = []
  new MutationObserver(() => {
    const { contextTime, performanceTime } = spy.context.getOutputTimestamp()
    shown.push({
      at: 1000 * contextTime + performance.now() - performanceTime,
      number: Number(document.querySelector(".beat[aria-selected=true] small").textContent),
      letter: document.querySelector(".letter").textContent,
      isWord: document.querySelector(".singing") !== null,
    })
  }).observe(document.querySelector(".pot"), { childList: true })

  document.querySelector(".play").click()
  await until("the first beat", () => shown.length > 0)
  let due = performance.now()
  for (const pause of pauses) {
    due += pause
    await new Promise(resolve => setTimeout(resolve, due - performance.now()))
    document.querySelector("[aria-label='Left pot later']").click()
  }

  const count = shown.length + 2
  await until("two more beats", () => shown.length >= count)

  // A beat's sounds start together, and the first is the left pot's plop.
  const { starts, cutOff } = spy
  const beats = []
  const buffers = [...starts.keys()].map(source => source.buffer)
  for (const [source, at] of [...starts].sort((a, b) => a[1] - b[1])) {
    if (at - beats.at(-1)?.at < 15) beats.at(-1).sounds++
    else beats.push({ at, sounds: 1, plop: buffers.indexOf(source.buffer) })
  }

  const startsOn = document.querySelector(".start").textContent
  return { cutOff, beats, shown, origins, idleNodes: connected.size - starts.size, startsOn }
}

// The slow clicks fall on every part of a beat, and then there are 121 in four seconds.
const pauses = [...Array(12).fill(433), ...Array(121).fill(33)]

// A latency hint gives a real lag, of about three times as much, and a coarse audio clock.
for (const output of [{ lag: 0 }, { lag: 200 }, { lag: 470 }, { lag: 0, latencyHint: 0.15 }]) {
  const name = `With ${JSON.stringify(output)}`
  const { cutOff, beats, shown, origins, idleNodes, startsOn } = await runInPage(nudge, { ...output, pauses }, [spyOnSounds])
  assert.equal(cutOff, 0, `${name}, ${cutOff} sounds were cut off.`)
  assert.equal(startsOn, "starts on beat 3")
  assert(idleNodes < 20, `${name}, ${idleNodes} nodes with no sound of their own were left connected.`)

  // On a busy machine the audio clock loses time, which the page is right to make up.
  const lost = Math.max(...origins) - Math.min(...origins)

  const letters = new Map()
  for (const [order, picture] of shown.entries()) {
    const beat = beats[order]
    const gap = beats[order + 1].at - beat.at
    const which = `${name}, beat ${order + 1}`
    assert(Math.abs(gap - 400) <= 1 + lost, `${which} lasted ${gap} ms.`)
    assert(picture.at >= beat.at - 5 - lost, `${which} was shown before it was heard.`)
    assert.equal(picture.number, order % 60 + 1, `${which} was shown out of turn.`)
    assert.equal(picture.isWord, beat.sounds > 3, `${which} had the wrong chord.`)
    assert.equal(picture.letter, letters.get(beat.plop) ?? picture.letter, `${which} had the wrong plop.`)
    letters.set(beat.plop, picture.letter)
  }

  console.log(`${name}, ${shown.length} beats were steady to ${(1 + lost).toFixed(0)} ms.`)
}
