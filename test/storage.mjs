#!/usr/bin/env node
// The game loads and plays with megabytes of nonsense for an evening, with little room, and with none.
import assert from "node:assert/strict"
import { in_chromium } from "./support/chromium.mjs"

const place = async tab => (await tab.texts(".score, .of-listener, .toast span, .hold small")).join(", ")
const beginning = "0 charm, Your flatmate, Press and hold, here or on the space bar"

async function play_guest(tab) {
  await tab.click(".hold")
  await tab.wait(1000)
  await tab.click(".golden")
  await tab.wait(600)
  assert.equal(await place(tab), "−10 charm, Aunt Prudence, Press and hold, here or on the space bar")
}

// This runs in the page, and does what a browser does when it's told to block a site's data.
function refuse_storage() {
  for (const name of ["localStorage", "sessionStorage"]) {
    Object.defineProperty(window, name, { get() { throw new DOMException("denied", "SecurityError") } })
  }
}

// This runs in the page.
function fill_storage() {
  let filler = ""
  for (let size = 2 ** 23; size >= 1; size /= 2) {
    try {
      localStorage.setItem("filler", filler + "x".repeat(size))
      filler += "x".repeat(size)
    } catch {}
  }
}

await in_chromium(async tab => {
  // Each is nearly all that a browser has room for.
  const best_and_sound = '{"best_charm":290,"is_muted":true}'
  const damages = [
    ['{"more":', "[", ""],
    ['{"party":', "9", "}"],
    ['{"party":2,"turns":[', '{"held":0,"is_said":true},', '{"held":0,"is_said":true}]}'],
  ]
  for (const damage of damages) {
    await tab.visit("/?party=2")
    await tab.run((best_and_sound, [start, middle, end]) => {
      localStorage.setItem("dear-friend", best_and_sound)
      localStorage.setItem("dear-friend-evening", start + middle.repeat(5_000_000 / middle.length) + end)
    }, best_and_sound, damage)
    await tab.reload()
    assert.equal(await place(tab), beginning)
    assert.equal(await tab.run(() => localStorage.getItem("dear-friend")), best_and_sound)
    assert.ok(await tab.run(() => JSON.stringify(localStorage).length < 1000), "the nonsense still takes up room")
  }

  // The evening never keeps a choice of sound from being saved, which is a letter longer when it's on.
  await play_guest(tab)
  await tab.run(fill_storage)
  await tab.click("[aria-label=Sound]")
  await tab.wait(100)
  assert.equal(await tab.run(() => localStorage.getItem("dear-friend")), '{"best_charm":290,"is_muted":false,"stalls_by_click":false}')
  assert.deepEqual(await tab.texts("[role=alert]:not(:empty), .toast"), [])

  await tab.send("Page.addScriptToEvaluateOnNewDocument", { source: `(${refuse_storage})()` })
  for (let loads = 0; loads < 2; loads++) {
    await tab.reload()
    assert.equal(await place(tab), beginning)
    await play_guest(tab)
  }
})
