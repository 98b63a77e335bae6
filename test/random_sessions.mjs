#!/usr/bin/env node
// Uses the controls at random moments, and checks that the real speaker still sounds just what's shown.
// To try other sessions, set SEED.
import assert from "node:assert/strict"
import * as controls from "./support/controls.mjs"
import { below, oneOf } from "./support/random.mjs"
import { record } from "./support/studio.mjs"

const drawSteps = (count, draw) => Array.from({ length: count }, () => [below(300), ...draw()]).flat()

// Puzzle 3 has these words in its tray, so they can be entered in either game.
const tray = ["eel", "frog", "otter", "snail", "ripple"]
const changeAPot = () => oneOf([[controls.later(below(3))], [controls.word(below(3), oneOf(tray))]])
const openPuzzle = [controls.otherGame, controls.puzzle(3)]
const solve = [controls.startOver, ...Array(3).fill(controls.hintOrNext)]

// Changing a pot never cuts off, doubles, skips or delays a beat.
for (const lag of [0, 200, 500]) {
  const changes = drawSteps(100, () => below(8) === 0 ? solve : below(5) === 0 ? [controls.undo] : changeAPot())
  const steps = [...openPuzzle, controls.tempo(300), controls.playOrPause, ...changes]
  const { beats, gaps } = await record("Changing pots", steps, { lag })
  assert(gaps.length > 60 && beats.includes("!"), `With ${lag} ms of lag, too little was heard: ${beats}`)
  assert.deepEqual(gaps, gaps.map(() => 200))
}

// With any lag, Pause and the like could cut off a beat that had set out and was never shown.
{
  const steps = drawSteps(300, () => oneOf([
    changeAPot(), changeAPot(), [controls.playOrPause], [controls.toTheTop], [controls.otherGame],
    [controls.beat(1 + below(3))], [controls.tempo(oneOf([120, 240, 300]))],
  ]))
  const { gaps } = await record("Every control", [...openPuzzle, ...steps])
  assert(gaps.length > 60, `Only ${gaps.length} beats were heard.`)
}

// However the output stops, each beat is heard when it's shown or not at all.
for (const lag of [0, 200]) {
  const steps = drawSteps(120, () => below(6) > 0
    ? oneOf([changeAPot(), changeAPot(), [controls.tempo(oneOf([120, 300]))], [400]])
    : [oneOf([controls.outputStops, controls.awayAndBack])(1 + below(1500))])
  const { gaps } = await record("Stopping", [...openPuzzle, controls.playOrPause, ...steps], { lag })
  assert(gaps.length > 20, `With ${lag} ms of lag, only ${gaps.length} beats were heard.`)
}

// In a challenge too, no change disturbs a beat, whether the pots reach par, count or don't.
for (const lag of [0, 200]) {
  const words = ["net", "tide", "lagoon", "boat", "shrimp", "lobster"]
  const changes = drawSteps(60, () => oneOf([
    [controls.later(below(3))], [controls.word(below(3), oneOf(words))], [controls.word(below(3), oneOf(words))],
    [controls.startOver], [controls.challengeBest], [controls.undo], Array(3).fill(controls.challengeHint),
  ]))
  const steps = [controls.challenges, controls.challenge(3), controls.tempo(300), controls.playOrPause, ...changes]
  const { beats, gaps } = await record("A challenge", steps, { lag })
  assert(gaps.length > 30 && beats.includes("*"), `With ${lag} ms of lag, too little was heard: ${beats}`)
  assert.deepEqual(gaps, gaps.map(() => 200))
}
