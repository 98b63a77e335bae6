#!/usr/bin/env node
// The page tests listen to a fake speaker. This checks that the real one sounds all that the chart
// shows, when it's shown, and nothing else.
import assert from "node:assert/strict"
import { beat, later, otherGame, outputStops, playOrPause, tempo, toTheTop, word } from "./support/controls.mjs"
import { record } from "./support/studio.mjs"

{
  const words = [word(0, "bat"), later(0), later(0), word(1, "aa"), word(2, "tent")]
  const { beats, gaps } = await record("A cycle and a bit", [...words, playOrPause, 5000, playOrPause])
  assert.equal(beats, "BAT+* AAE TAN+* BAT+ AAT TAE BAN+* AAT TAT+* BAE AAN TAT+ BAT+*")
  assert.deepEqual(gaps, Array(12).fill(400))
}

{
  const steps = ["abcdefgh", "ijklmnop", "qrstuvwx", "yzyzyzyz"].flatMap(text => [
    word(0, text), word(1, text), word(2, text), playOrPause, 1560, playOrPause,
  ])
  const { beats } = await record("The alphabet", [tempo(300), ...steps])
  for (const seat of [0, 1, 2]) assert.equal(new Set(beats.split(" ").map(letters => letters[seat])).size, 26)
}

{
  const steps = [otherGame, beat(3), 400, later(2), 2300, playOrPause, beat(6)]
  const { beats } = await record("A puzzle's bells", steps)
  assert.equal(beats, "TAA PHR OEC TAR+*! PTA OHT TEE+*! TEE+*!")
}

// At each press here the next beat has been cued, but hasn't yet set out for the ear.
for (const lag of [0, 200, 500]) {
  const { beats } = await record("Taking back a beat", [
    tempo(60), playOrPause, 760, beat(9),
    700, playOrPause, 1000,
    playOrPause, 760, toTheTop,
    1000, otherGame,
    1000, playOrPause,
  ], { lag })
  assert.equal(beats, "MOM+* MID+* WSM MOM+* PHC")
}

// Beat 4 is RIM, or AIM after a nudge. A clicked beat sets out at once, and the next a second later.
for (const lag of [0, 200, 500]) {
  for (const [warning, fourth] of [[40, "AIM+*"], [12, "RIM+*"]]) {
    const steps = [tempo(60), playOrPause, beat(3), 1000 - warning, later(0), lag + 1100, playOrPause]
    const { beats, gaps } = await record(`A nudge with ${warning} ms to spare`, steps, { lag })
    assert.equal(beats, `ASD ${fourth} RSU`)
    assert.deepEqual(gaps, [1000, 1000])
  }
}

{
  const steps = [playOrPause, 400, tempo(240), 760, playOrPause]
  const { beats, gaps } = await record("A new tempo", steps)
  assert.equal(beats, "MOM+* WAU ASD RIM+*")
  assert.deepEqual(gaps, [400, 250, 250])
}

// A picked beat waits a moment for the output to start, and so does Play.
for (const lag of [0, 200]) {
  const { beats } = await record("An output that's slow to start", [
    outputStops(600), beat(4), 200, beat(9), 1000,
    outputStops(3000), beat(12), 4000,
    outputStops(600), toTheTop, playOrPause, lag + 1150, playOrPause,
  ], { lag })
  assert.equal(beats, "MID+* MOM+* WAU")
}
