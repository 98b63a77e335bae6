#!/usr/bin/env node
// Measures each pot's word chooser in Puzzles and Challenges. Its arrow is a background, which no page test can see.
import assert from "node:assert/strict"
import { runInPage, until } from "./support/page.mjs"

// This runs in the page, and opens a second copy in a frame, whose width it can set. Distances are
// in pixels, from the inside of the chooser's right border.
async function measure({ widths, puzzles, challenges }) {
  const frame = document.body.appendChild(document.createElement("iframe"))
  frame.src = "/index.html"
  const all = selector => [...frame.contentDocument.querySelectorAll(selector)]
  await until("the page", () => all("[role=tab]").length > 0)
  all("[role=tab]")[1].click()
  await until("the puzzles", () => all(".pip").length > 0)

  const pen = document.createElement("canvas").getContext("2d")
  const choosers = []
  function measureAll(where) {
    for (const width of widths) {
      frame.style = `width: ${width}px; max-width: none; height: 4000px; border: 0`
      for (const select of all("select.pot-word")) {
        const inside = select.clientWidth
        const style = frame.contentWindow.getComputedStyle(select)
        pen.font = `${style.fontWeight} ${style.fontSize} ${style.fontFamily}`
        pen.letterSpacing = style.letterSpacing
        choosers.push({
          name: `In ${where} at ${width} pixels, ${select.ariaLabel}`,
          strokes: [...style.backgroundPositionX.matchAll(/([\d.]+)px/g)].map(found => Number(found[1])),
          strokeWidth: parseFloat(style.backgroundSize),
          padding: parseFloat(style.paddingRight),
          room: inside - parseFloat(style.paddingLeft) - parseFloat(style.paddingRight),
          widestWord: Math.max(...[...select.options].map(option => pen.measureText(option.text).width)),
        })
      }
    }
  }

  for (const puzzle of puzzles) {
    all(".pip")[puzzle - 1].click()
    await until("a puzzle", () => all(".pip")[puzzle - 1].ariaCurrent === "true")
    measureAll(`puzzle ${puzzle}`)
  }

  for (const challenge of challenges) {
    frame.src = `/index.html?challenge=${challenge}`
    await until("a challenge", () => all("h2").some(title => title.textContent === `Challenge ${challenge}`))
    measureAll(`challenge ${challenge}`)
  }

  return choosers
}

// These are some phones, and both sides of each width at which the layout changes.
const widths = [320, 340, 390, 700, 701, 1020, 1021, 1200, 1201]
const puzzles = Array.from({ length: 12 }, (_, index) => index + 1)

// These have the widest words.
const challenges = [2, 4, 9, 52, 59, 63, 81, 158]
const choosers = await runInPage(measure, { widths, puzzles, challenges })
assert.equal(choosers.length, 3 * widths.length * (puzzles.length + challenges.length))

for (const { name, strokes: [left, right], strokeWidth, padding, room, widestWord } of choosers) {
  assert(Math.abs(left - right - strokeWidth) <= 1, `${name} has strokes that don't meet as an arrow.`)
  assert(right >= 5, `${name} has its arrow against the border.`)
  assert(padding >= left + strokeWidth + 2, `${name} has its arrow against the word.`)
  assert(widestWord <= room, `${name} has ${room} pixels for a word of ${widestWord}.`)
}
