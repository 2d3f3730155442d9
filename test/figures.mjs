#!/usr/bin/env node
// Every figure in the report is on one line with its sign, and in view, at any width from 320 pixels.
import assert from "node:assert/strict"
import { check } from "./support/chromium.mjs"
import { play_guests, visit_afresh } from "./support/playing.mjs"

// This runs in the page. It finds the figures by reading the text, so it knows no class.
function faults_of_figures() {
  const faults = [], texts = document.createTreeWalker(document.body, NodeFilter.SHOW_TEXT)
  let count = 0
  while (texts.nextNode()) {
    const text = texts.currentNode, parent = text.parentElement
    if (!parent.checkVisibility() || parent.closest(".sr-only, title")) continue
    for (const { 0: figure, index } of text.data.matchAll(/[−+]?\d+%?/g)) {
      const range = new Range()
      range.setStart(text, index)
      range.setEnd(text, index + figure.length)
      const box = range.getBoundingClientRect()
      count++
      if ([...range.getClientRects()].some(part => part.top > box.top + 1)) faults.push(`${figure} is broken`)
      if (box.left < 0 || box.right > document.documentElement.clientWidth) faults.push(`${figure} is out of the window`)
      for (let holder = parent; holder !== document.body; holder = holder.parentElement) {
        const { left, right } = holder.getBoundingClientRect()
        if (box.left < left - 1 || box.right > right + 1) faults.push(`${figure} spills out of its ${holder.localName}`)
      }
    }
  }

  const { scrollWidth, clientWidth } = document.documentElement
  if (scrollWidth > clientWidth) faults.push("the page scrolls sideways")
  return count > 50 ? [...new Set(faults)] : ["the figures weren't found"]
}

const widths = [320, 330, 344, 360, 390, 480, 568, 600, 639, 640, 641, 660, 700, 767, 768, 800, 864, 1024, 1280]

// Between them, these have the longest names, three digits of either sign, and answers.
const evenings = [[17, 0], [12, 0], [2, 0], [2, 13_500], [6, 1500], [15, 30_000], [999_999, 5500]]

await check("every figure in the report is whole and in view, at any width", async tab => {
  for (const [party, held] of evenings) {
    await visit_afresh(tab, `/?party=${party}`)
    for (let guest = 0; guest < 5; guest++) {
      if (held > 0 && guest > 1) await tab.click(".topic-job")
      await play_guests(tab, [held])
    }

    await tab.click("[role=tab]:last-child")
    await tab.click("summary")
    for (const width of widths) {
      // A phone's scroll bar takes no room, and a desktop's does.
      for (const mobile of [true, false]) {
        await tab.send("Emulation.setDeviceMetricsOverride", { width, height: 568, deviceScaleFactor: 1, mobile })
        const [room, whole] = await tab.run(() => [document.documentElement.clientWidth, innerWidth])
        const where = `party ${party} at ${width} pixels, with room for ${room}`
        assert.ok(whole === width && (room === width) === mobile, where)
        const faults = await tab.run(faults_of_figures)
        assert.deepEqual(faults, [], `${where}: ${faults.join(", ")}`)
      }
    }
  }
})
