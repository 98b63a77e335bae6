#!/usr/bin/env node
// Has the browser misreport its output's lag, or change it for good, while the real speaker plays.
import assert from "node:assert/strict"
import { deviceSleeps, lagBecomes, misreport, playOrPause, tempo } from "./support/controls.mjs"
import { below, oneOf } from "./support/random.mjs"
import { record } from "./support/studio.mjs"

// The opening pots' letters, each from its place on beat 1.
function assertInOrder(beats) {
  const heard = beats.split(" ").map(beat => beat.slice(0, 3))
  const charted = beat => ["MWAR", "OASIS", "MUD"].map(letters => letters[beat % letters.length]).join("")
  assert.deepEqual(heard, heard.map((_, beat) => charted(beat)))
}

for (const [lag, by] of [[400, 250], [400, -185], [40, 60]]) {
  const misreports = Array(18).fill([1130, misreport(by, 100)]).flat()
  const { beats, gaps } = await record(`Misreports of ${by} ms`, [tempo(300), playOrPause, ...misreports], { lag })
  assertInOrder(beats)
  assert(gaps.length >= 100)
  assert.deepEqual(gaps, gaps.map(() => 200))
}

{
  const steps = [tempo(300), playOrPause, 2000, lagBecomes(400), 10000, lagBecomes(40), 4000]
  const { beats, gaps } = await record("Other headphones", steps, { lag: 40 })
  assertInOrder(beats)
  assert(gaps.length >= 85)
}

const drawSteps = (count, draw) => Array.from({ length: count }, draw).flat()
const briefMisreport = () => misreport(oneOf([1, -1]) * (31 + below(oneOf([100, 2000]))), oneOf([200, 1 + below(200)]))

// No brief misreport moves a beat, even if one comes on the same part of every beat.
for (const [beatsAMinute, lag] of [[300, 0], [300, 500], [150, 200], [60, 400]]) {
  const gap = 60000 / beatsAMinute
  const steps = [
    tempo(beatsAMinute), playOrPause, 100,
    ...drawSteps(15, () => [300 + below(500), briefMisreport()]),
    ...drawSteps(8, () => [Math.max(gap, 400), misreport(250, 200)]),
  ]
  const { beats, gaps } = await record("Brief misreports", steps, { lag })
  assertInOrder(beats)
  assert(gaps.length * gap > 8000)
  assert.deepEqual(gaps, gaps.map(() => gap))
}

// Any lasting change is followed, with misreports on the way.
for (const beatsAMinute of [60, 300]) {
  const changes = [500, 0, 4 * below(126), 4 * below(126)].flatMap((lag, order, lags) => (
    // The page lets a change of up to 30 ms go, which is more than a recording allows.
    Math.abs(lag - lags[order - 1]) <= 30 ? [] : [lagBecomes(lag), below(600), briefMisreport(), 4200]
  ))
  const { beats, gaps } = await record("Lasting changes", [tempo(beatsAMinute), playOrPause, 1000, ...changes])
  assertInOrder(beats)
  assert(gaps.length * 60000 / beatsAMinute > 15000)
}

// Whatever is reported, and for however long, each beat is heard once and in order.
for (const lag of [40, 400]) {
  const reports = drawSteps(20, () => [misreport(below(1500) - 500, 1000), below(1000)])
  const untimedFor = reports.filter(Number.isInteger).reduce((sum, ms) => sum + ms) + 6000
  const { beats, gaps } = await record("Nonsense", [tempo(300), playOrPause, ...reports, 5000], { lag, untimedFor })
  assertInOrder(beats)
  assert(gaps.length > 50)
}

// The page has only the first report to go by, so if that's wrong, the picture is for a while.
for (const by of [250, -185]) {
  const steps = [tempo(300), misreport(by, 200), playOrPause, 3000]
  const { beats, gaps } = await record("A wrong first report", steps, { lag: 400, untimedFor: 3000 })
  assertInOrder(beats)
  assert(gaps.length > 20)
  assert.deepEqual(gaps, gaps.map(() => 200))
}

{
  const steps = [playOrPause, 200, playOrPause, lagBecomes(400), 3000, misreport(250, 200), playOrPause, 1000]
  const { beats, gaps } = await record("A change and a misreport while paused", steps)
  assertInOrder(beats)
  assert.deepEqual(gaps.slice(1), Array(6).fill(400))
}

{
  const steps = [tempo(300), playOrPause, 2000, deviceSleeps(60000), 5000]
  const { beats, gaps } = await record("A laptop that sleeps", steps, { lag: 200, untimedFor: 65000 })
  assertInOrder(beats)
  assert(gaps.length > 35)
}
