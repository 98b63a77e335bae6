#!/usr/bin/env node
// Has the browser misreport its output's lag, or change it for good, while the real speaker plays.
import assert from "node:assert/strict"
import { lagBecomes, misreport, playOrPause, tempo } from "./support/controls.mjs"
import { record } from "./support/studio.mjs"

// The opening pots' letters, each from its place on beat 1.
function assertInOrder(beats) {
  const heard = beats.split(" ").map(beat => beat.slice(0, 3))
  const charted = beat => ["MWAR", "OASIS", "MUD"].map(letters => letters[beat % letters.length]).join("")
  assert.deepEqual(heard, heard.map((_, beat) => charted(beat)))
}

for (const [lag, by] of [[400, 250], [400, -185], [40, 60]]) {
  const misreports = Array(18).fill([1130, misreport(by, 100)]).flat()
  const { beats, gaps } = await record(`Misreports of ${by} ms`, [tempo(300), playOrPause, ...misreports], { lag })
  assertInOrder(beats)
  assert(gaps.length >= 100)
  assert.deepEqual(gaps, gaps.map(() => 200))
}

{
  const steps = [tempo(300), playOrPause, 2000, lagBecomes(400), 10000, lagBecomes(40), 4000]
  const { beats, gaps } = await record("Other headphones", steps, { lag: 40 })
  assertInOrder(beats)
  assert(gaps.length >= 85)
}
