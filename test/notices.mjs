#!/usr/bin/env node
// The notices can be read and are out of the way, whether or not the browser lets the page copy.
import assert from "node:assert/strict"
import { check } from "./support/chromium.mjs"
import { five_taps, play_guests, visit_afresh } from "./support/playing.mjs"

// This runs in the page. It gives WCAG's contrast ratio for each piece of text in a notice.
function contrasts() {
  const pen = new OffscreenCanvas(1, 1).getContext("2d", { willReadFrequently: true })
  function luminance(color) {
    pen.reset()
    pen.fillStyle = color
    pen.fillRect(0, 0, 1, 1)
    const [r, g, b, opacity] = [...pen.getImageData(0, 0, 1, 1).data].map(byte => byte / 255)
    if (opacity < 1) throw new Error(`the page shows through ${color}`)
    const linear = c => (c <= 0.04045 ? c / 12.92 : ((c + 0.055) / 1.055) ** 2.4)
    return 0.2126 * linear(r) + 0.7152 * linear(g) + 0.0722 * linear(b)
  }

  return [...document.querySelectorAll(".toast *")].map(part => {
    const ink = luminance(getComputedStyle(part).color)
    const paper = luminance(getComputedStyle(part.closest(".toast")).backgroundColor)
    return [part.textContent, (Math.max(ink, paper) + 0.05) / (Math.min(ink, paper) + 0.05)]
  })
}

async function check_contrast(tab) {
  const parts = await tab.run(contrasts)
  assert.ok(parts.length > 0, "there's no notice")
  for (const [text, ratio] of parts) assert.ok(ratio >= 4.5, `"${text}" is ${ratio.toFixed(2)} to 1`)
}

// This runs in the page. At either end of its scroll, a notice should be whole and cover nothing.
async function faults_of_position() {
  const faults = []
  for (const top of [document.body.scrollHeight, 0]) {
    scrollTo({ top, behavior: "instant" })
    await new Promise(drawn => new IntersectionObserver(drawn).observe(document.body))
    const notice = document.querySelector(".toast"), own = notice.getBoundingClientRect()
    if (own.width === 0 || own.left < 0 || own.right > innerWidth) faults.push("it's out of sight")
    if (top === 0 && (own.top < 0 || own.bottom > innerHeight)) faults.push("it's cut off")
    if (notice.scrollWidth > notice.clientWidth) faults.push("its words spill")
    for (const toast of document.querySelectorAll(".toast")) {
      for (const control of document.querySelectorAll(".hold, .verdict button, .entry, .topic, .questions-left")) {
        const [a, b] = [toast, control].map(it => it.getBoundingClientRect())
        if (a.left < b.right && b.left < a.right && a.top < b.bottom && b.top < a.bottom) {
          faults.push(`it covers ${control.className}`)
        }
      }
    }
  }

  return [...new Set(faults)]
}

async function check_position(tab, { width, height }) {
  const faults = await tab.run(faults_of_position)
  assert.deepEqual(faults, [], `at ${width} by ${height}, ${faults.join(" and ")}`)
}

// This works a button that a notice may be covering.
const activate = (tab, selector) => tab.run(selector => document.querySelector(selector).click(), selector)

// Returns the new notice's words.
async function challenge(tab, may_copy) {
  const earlier = (await tab.texts(".toast")).length
  await tab.allow_copying(may_copy)
  await activate(tab, "footer button:not(.golden)")
  await tab.wait_for(`.toast:nth-child(${earlier + 1})`)
  return (await tab.texts(".toast span"))[0]
}

await check("a challenge's notice says whether the link was copied, and can be read", async tab => {
  for (const width of [1280, 390]) {
    for (const may_copy of [true, false]) {
      await visit_afresh(tab, "/?party=2", { width })
      await play_guests(tab, five_taps)
      assert.match(await challenge(tab, may_copy), may_copy ? /^Copied a link/ : /It’s http.*\?party=2$/)
      await check_contrast(tab)
    }
  }
})

await check("each kind of notice can be read, light or dark, at the report, the party and the help", async tab => {
  for (const scheme of ["light", "dark"]) {
    await visit_afresh(tab, "/?party=2", { scheme })
    await play_guests(tab, five_taps)
    await challenge(tab, false)
    for (const next_step of [".golden", "[aria-label='How to play']", null]) {
      for (const kind of ["info", "success", "warning", "error"]) {
        await tab.run(kind => { document.querySelector(".toast").dataset.kind = kind }, kind)
        await check_contrast(tab)
      }

      if (next_step) await tab.click(next_step)
      await tab.wait(600)
    }

    assert.equal((await tab.texts("dialog h2, .hold")).length, 2, "the help is open over a party")
  }
})

const sizes = [[320, 568], [390, 800], [568, 320], [640, 360], [844, 390], [768, 1024], [880, 420], [1280, 800]]
  .map(([width, height]) => ({ width, height }))

await check("the notice of a smudged invitation can be read, and covers nothing", async tab => {
  for (const size of sizes) {
    await visit_afresh(tab, "/?party=2.", size)
    await tab.wait_for(".toast")
    await check_position(tab, size)
    await check_contrast(tab)
  }
})

await check("the notice on coming back can be read, and covers nothing", async tab => {
  for (const size of sizes) {
    await visit_afresh(tab, "/?party=2", size)
    await tab.click(".hold")
    await tab.reload()
    await tab.wait_for(".toast")
    assert.deepEqual(await tab.texts(".toast span"), ["You slip back in. Nobody noticed."])
    await check_position(tab, size)
    await check_contrast(tab)
  }
})

// A refusal stays until it's dismissed, so any number can last through every size of book.
await check("notices that outlast the report cover nothing, all through the next evening", async tab => {
  for (const size of sizes) {
    await visit_afresh(tab, "/?party=2", size)
    await play_guests(tab, five_taps)
    for (let refusals = 0; refusals < 4; refusals++) await challenge(tab, false)
    await activate(tab, ".golden")
    for (let step = 0; step < 10; step++) {
      await tab.wait(1000)
      await check_position(tab, size)
      await tab.click(".hold, .golden")
    }

    assert.equal((await tab.texts(".report")).length, 1, "the evening was played to its end")
  }
})
