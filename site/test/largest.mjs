#!/usr/bin/env node
// Runs the largest checks through the built page, whose worker has a browser's stack and speed.
import assert from "node:assert/strict"
import { withTab } from "./support/chromium.mjs"
import { openPage, openSheet, until } from "./support/page.mjs"

const choices = (text, times) => Array(times).fill(text).join(" | ")
const chain = length => Array.from({ length }, (_, i) => `A${i} = A${i + 1}\n`).join("") + `A${length} = empty | "a" S`
const padded = 'T = "a" "b"? "b"?\nsize "b" = 0'
const hundredLetters = "abbab".repeat(20)
const catalan39 = "680425371729975800390"

// A notepad, an object, part of the answer, and the number of pictures.
const lookups = [
  ['S = "1" | S "+" S', "1+".repeat(19) + "1", "size 39, and 1767263190 constructions", 12],
  ['S = ("a" | "a" | "a")*', "a".repeat(40), "size 40, and 12157665459056928801 constructions", 12],
  ['S = empty | "(" S ")" S\nsize ")" = 0', "(".repeat(40) + ")".repeat(40), "size 40, and 1 construction", 1],
  [`S = "a" | S S | ${choices('"c"', 320)}`, "a".repeat(40), `${catalan39} constructions`, 12],
  [`S = T | S S\n${padded}`, hundredLetters, `size 40, and ${BigInt(catalan39) * 2n ** 20n} constructions`, 12],
  ["S = leaf | n(m(k(S)))\nsize m = 0\nsize k = 0", "n(m(k(".repeat(33) + "leaf" + ")))".repeat(33), "1 construction", 1],
  [`S = A0\n${chain(14)}`, "a".repeat(40), "1 construction of S builds it.", 1],
  [`S = A0\n${chain(400)}`, "a".repeat(40), "1 construction of S builds it. It’s too intricate to draw.", 0],
  ["S = a", "(".repeat(200) + "a" + ")".repeat(200), "1 construction", 1],
  ['S = "a"*', "a".repeat(100_000), "Too large to look up", 0],
  ['S = "a"+', ("a" + " εϵ".repeat(830)).repeat(40), "size 40, and 1 construction", 1],
  ["S = a\nsize a = 0", "a (".repeat(99) + "a" + ")".repeat(99), "no construction of S builds it. A node’s bracket has to touch", 0],
  [`S = T | ${choices("S S", 300)}\n${padded}`, hundredLetters, "It has size 40. The lookup gave up", 0],
]

const slowly = '(empty^30)^2)*'
const comparisons = [
  [`S = (("a" | "b") ${slowly}\nR = (("b" | "a") ${slowly}`, "R", "the same objects up to size 11.", 0],
]

// Opens a notepad with one of S's checks filled in, and waits for the answer.
async function ask(tab, check, sheet) {
  await openSheet(tab, sheet)
  return until(tab, check => {
    const answer = document.getElementById(`${check}-answer`)?.textContent.replaceAll("\u2009", "")
    if (!answer || answer.endsWith("…")) return null
    return { answer, pictures: document.querySelectorAll(`#${check} .picture`).length }
  }, check)
}

await withTab(async tab => {
  await openPage(tab)
  for (const [check, field, cases] of [["lookup", "lookups", lookups], ["comparison", "rivals", comparisons]]) {
    for (const [text, asked, expected, drawn] of cases) {
      const { answer, pictures } = await ask(tab, check, { text, [field]: { S: asked } })
      assert(answer.includes(expected) && pictures == drawn, `${text.slice(0, 80)}\nhas ${pictures} pictures, and says: ${answer}`)
    }
  }
})
