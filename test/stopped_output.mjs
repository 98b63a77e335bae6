#!/usr/bin/env node
// A browser can stop the output at any time, as for a phone call. What was shown in the meantime
// mustn't be heard once it starts again.
import assert from "node:assert/strict"
import { runInPage, until } from "./support/page.mjs"

// This runs in the page, with the browser's own AudioContext.
async function interrupt() {
  let context
  const starts = new Map()
  const { start, stop } = AudioBufferSourceNode.prototype
  AudioBufferSourceNode.prototype.start = function (when) {
    context = this.context
    starts.set(this, when)
    start.call(this, when)
  }
  AudioBufferSourceNode.prototype.stop = function () {
    starts.delete(this)
    stop.call(this)
  }

  const beat = () => Number(document.querySelector(".beat[aria-selected=true] small").textContent)
  const waiting = () => [...starts.values()].filter(when => when >= context.currentTime).length
  const play = () => document.querySelector(".play").click()

  await until("the page", () => document.querySelector(".play"))
  play()
  await until("beat 3", () => beat() >= 3)
  await context.suspend()
  const stoppedOn = beat()
  await until("ten more beats", () => beat() >= stoppedOn + 10)
  play()
  const leftOver = waiting()

  // Play starts the output again.
  starts.clear()
  play()
  await until("a sound after Play", () => waiting() < starts.size)
  return leftOver
}

const leftOver = await runInPage(interrupt)
assert.equal(leftOver, 0, `${leftOver} sounds were left to play at once when the output started again.`)
