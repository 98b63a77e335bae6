#!/usr/bin/env node
// A browser can stop the output at any time, as for a phone call. What was shown in the meantime
// mustn't be heard once it starts again.
import assert from "node:assert/strict"
import { runInPage, until } from "./support/page.mjs"
import { spyOnSounds } from "./support/spy.mjs"

// This runs in the page, with the browser's own AudioContext.
async function interrupt() {
  const spy = spyOnSounds()
  const beat = () => Number(document.querySelector(".beat[aria-selected=true] small").textContent)
  const waiting = () => [...spy.starts.values()].filter(at => at >= spy.now()).length
  const play = () => document.querySelector(".play").click()

  await until("the page", () => document.querySelector(".play"))
  play()
  await until("beat 3", () => beat() >= 3)
  await spy.context.suspend()
  const stoppedOn = beat()
  await until("ten more beats", () => beat() >= stoppedOn + 10)
  play()
  const leftOver = waiting()

  // Play starts the output again.
  spy.starts.clear()
  play()
  await until("a sound after Play", () => waiting() < spy.starts.size)
  return leftOver
}

const leftOver = await runInPage(interrupt, {}, [spyOnSounds])
assert.equal(leftOver, 0, `${leftOver} sounds were left to play at once when the output started again.`)
