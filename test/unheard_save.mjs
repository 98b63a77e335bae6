#!/usr/bin/env node
// Uses Undo just after another tab's save, before the page has been told of it. A page isn't told of
// its own writes to localStorage, so they stand in for that save.
import assert from "node:assert/strict"
import { runInPage, until } from "./support/page.mjs"

// This runs in the page. It returns the pots' starting beats after each step, such as "211".
async function play({ game, steps }) {
  const find = selector => document.querySelector(selector)
  const starts = () => [...document.querySelectorAll(".start")].map(start => start.textContent.at(-1)).join("")
  async function click(element) {
    element.click()
    await new Promise(resolve => setTimeout(resolve, 20))
  }

  // Saves the first one's pots under this number, with the right pot on beat 5.
  function saveUnheard(number) {
    const attempts = new Map(JSON.parse(localStorage[game]).attempts)
    const attempt = structuredClone(attempts.get(1))
    attempt.pots.pots[2].start = 4
    localStorage[game] = JSON.stringify({ attempts: [...attempts.set(number, attempt)] })
  }

  await until("the page", () => find("[role=tab]"))
  await click([...document.querySelectorAll("[role=tab]")].find(tab => tab.textContent.toLowerCase() === game))
  const seen = []
  for (const step of steps) {
    if (typeof step === "number") {
      saveUnheard(step)
    } else {
      await click(find(step))
      seen.push(find(".undo").disabled ? `${starts()} off` : starts())
    }
  }

  return seen
}

const [later, undo] = ["[aria-label='Middle pot later']", ".undo"]
for (const game of ["puzzles", "challenges"]) {
  // Saves to numbers 2 and 3 cost number 1 no changes, and Undo doesn't erase a save to number 1.
  const steps = [later, 2, later, 3, undo, undo, later, 1, undo]
  assert.deepEqual(await runInPage(play, { game, steps }), ["121", "131", "121", "111 off", "121", "125 off"])
}
