#!/usr/bin/env node
// Prints sheets for real. A page test can turn on the print styles, but it has no sheets of paper,
// and it lets the page draw things that a printout never gets.
import assert from "node:assert/strict"
import { pagesOf } from "./support/pdf.mjs"
import { withPrinter } from "./support/printer.mjs"

setTimeout(() => assert.fail("Printing took over five minutes."), 300_000).unref()

const simpleSpan = ["spans 10", "supports pin roller", "stiffness 1e5", "udl 10"]
const upTo = (last, line) => [...simpleSpan, ...Array.from({ length: last - 4 }, (_, i) => line(i + 5))]
const notes = last => upTo(last, number => `# note ${number}`)

const sheets = [
  // About 50 lines fill a page, so some of these end right at the foot of one.
  ...Array.from({ length: 55 }, (_, i) => notes(4 + i)),
  notes(300),
  notes(301),
  notes(1000),
  notes(10_001),
  upTo(400, number => (number < 400 ? "" : "# after a gap")),
  upTo(400, number => `check sagging = ${number}`),
  upTo(400, number => `mistake ${number}`),
]

await withPrinter(process.env.SITE, async print => {
  for (const lines of sheets) {
    const name = `The sheet of ${lines.length} lines that ends with "${lines.at(-1)}"`
    const pages = pagesOf(await print(lines.join("\n")))
    assert.equal(pages.filter(page => page.length === 0).length, 0, `${name} has blank pages.`)

    const typed = new Set(lines.filter(line => line !== ""))
    const printed = pages.flat().filter(run => typed.has(run))
    assert.deepEqual(printed, [...typed], `${name} isn't printed as typed.`)
  }
})
