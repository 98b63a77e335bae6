#!/usr/bin/env node
// Visits a real tab halfway through typing a word. A page test's tabs never lose the focus.
import assert from "node:assert/strict"
import { runInPage, until } from "./support/page.mjs"

// This runs in the page. It returns the pots' letters, the left pot's start and the score as it goes.
async function typeVolcano() {
  const all = selector => [...document.querySelectorAll(selector)]
  const seen = []
  async function look() {
    await new Promise(resolve => setTimeout(resolve, 100))
    const letters = all(".stone").map(stone => stone.textContent).join("")
    const [start, score] = [".start", ".score b"].map(selector => all(selector)[0].textContent)
    seen.push(`${letters} ${start.at(-1)}, ${score}${localStorage.pots ? ", saved" : ""}`)
  }

  await until("the page", () => all(".pot-word").length > 0 && document.hasFocus())
  const [field] = all(".pot-word")
  field.focus()
  document.execCommand("insertText", false, "vol")
  const other = window.open("about:blank")
  await until("the other tab", () => !document.hasFocus())
  await look()
  other.close()
  await until("this tab", () => document.hasFocus())
  document.execCommand("insertText", false, "cano")
  field.form.requestSubmit()
  await look()
  all("button").find(button => button.textContent === "Undo").click()
  await look()
  return seen
}

assert.deepEqual(
  await runInPage(typeVolcano),
  ["WARMOASISMUD 2, 12", "VOLCANOOASISMUD 2, 9, saved", "WARMOASISMUD 2, 12, saved"],
)
