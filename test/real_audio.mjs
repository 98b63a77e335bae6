#!/usr/bin/env node
// Plays the built page in Chromium, and meters what reaches the speakers. The page tests listen to a
// fake speaker, so only this would notice a mixer that's silent, that clips or that ignores Mute.
import assert from "node:assert/strict"
import { runInPage, until } from "./support/page.mjs"

// This runs in the page. It waits for each level to come, so a slow machine only makes it slower.
async function listen() {
  let meter
  const connect = AudioNode.prototype.connect
  AudioNode.prototype.connect = function (target, ...rest) {
    if (target instanceof AudioDestinationNode) {
      meter = connect.call(this, new AnalyserNode(this.context, { fftSize: 32768 }))
    }
    return connect.call(this, target, ...rest)
  }

  let loudest = 0
  const level = () => {
    const samples = new Float32Array(32768)
    meter?.getFloatTimeDomainData(samples)
    const peak = samples.reduce((most, sample) => Math.max(most, Math.abs(sample)), 0)
    loudest = Math.max(loudest, peak)
    return peak
  }

  await until("the page", () => document.querySelector(".play"))
  document.querySelector(".play").click()
  await until("three seconds of sound", () => level() > 0.1 && meter.context.currentTime > 3)
  document.querySelector("[aria-label=Mute]").click()
  await until("silence after Mute", () => level() < 0.001)
  document.querySelector("[aria-label=Mute]").click()
  await until("sound after a second Mute", () => level() > 0.1)
  document.querySelector(".play").click()
  await until("silence after Pause", () => level() < 0.001)
  return loudest
}

const loudest = await runInPage(listen)
assert(loudest < 1, `The loudest sample should be under 1, but it was ${loudest}.`)
console.log(`The loudest sample was ${loudest.toFixed(2)}.`)
