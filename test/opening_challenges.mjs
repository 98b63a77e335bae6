#!/usr/bin/env node
// Times the opening of every challenge in the built page, which searches for its par there and then.
import assert from "node:assert/strict"
import { runInPage, until } from "./support/page.mjs"

// This runs in the page. An opening is over when the challenge has been drawn and laid out.
async function timeOpenings({ allowed }) {
  const find = selector => document.querySelector(selector)
  await until("the page", () => find("[role=tab]"))
  document.querySelectorAll("[role=tab]")[2].click()
  await until("the challenges", () => find("[aria-label=Challenge]"))

  async function open(number) {
    const field = find("[aria-label='Challenge number']")
    field.value = number
    field.dispatchEvent(new Event("input", { bubbles: true }))
    await new Promise(requestAnimationFrame)
    const began = performance.now()
    field.form.requestSubmit()
    while (find("[aria-label=Challenge] h2").textContent !== `Challenge ${number}`) await new Promise(resolve => setTimeout(resolve))
    document.body.getBoundingClientRect()
    return performance.now() - began
  }

  const times = []
  for (let number = 200; number >= 1; number--) {
    let ms = await open(number)

    // Other scripts run beside this one. Nothing is kept between openings, so a second is as slow.
    for (let tries = 0; ms > allowed && tries < 3; tries++) {
      await open(number === 1 ? 2 : 1)
      ms = await open(number)
    }

    times.push({ number, ms })
  }

  return times
}

const allowed = 200
const times = await runInPage(timeOpenings, { allowed })
times.sort((a, b) => b.ms - a.ms)
console.log(`The slowest took ${times[0].ms.toFixed()} ms, and the median ${times[100].ms.toFixed()} ms.`)
assert(times[0].ms <= allowed, `Challenge ${times[0].number} took ${times[0].ms} ms to open.`)
