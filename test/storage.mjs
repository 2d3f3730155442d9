#!/usr/bin/env node
// The game loads and plays with megabytes of nonsense for an evening, with little room, and with none.
import assert from "node:assert/strict"
import { check } from "./support/chromium.mjs"
import { beginning, evening_key, place, play_guests, settings_key, visit_afresh } from "./support/playing.mjs"

const best_and_sound = '{"best_charm":290,"is_muted":true}'
const after_one_tap = "−10 charm, Aunt Prudence"

const store = (tab, key, text) => tab.run((key, text) => localStorage.setItem(key, text), key, text)
const stored = (tab, key) => tab.run(key => localStorage.getItem(key), key)

// The game is at this place, ready for a hold, and has nothing to say about storage.
async function check_waiting_at(tab, expected) {
  assert.equal(await place(tab), expected)
  assert.deepEqual(await tab.texts(".toast span, .hold small"), ["Press and hold, here or on the space bar"])
}

// This runs in the page, and does what a browser does when it's told to block a site's data.
function refuse_storage() {
  for (const name of ["localStorage", "sessionStorage"]) {
    Object.defineProperty(window, name, { get() { throw new DOMException("denied", "SecurityError") } })
  }
}

// This runs in the page.
function fill_storage() {
  let filler = ""
  for (let size = 2 ** 23; size >= 1; size /= 2) {
    try {
      localStorage.setItem("filler", filler + "x".repeat(size))
      filler += "x".repeat(size)
    } catch {}
  }
}

await check("megabytes of nonsense give way to a new evening, and harm no best score or sound", async tab => {
  // Each is nearly all that a browser has room for.
  const damages = [
    ['{"more":', "[", ""],
    ['{"party":', "9", "}"],
    ['{"party":2,"turns":[', '{"held":0,"is_said":true},', '{"held":0,"is_said":true}]}'],
  ]
  for (const [start, middle, end] of damages) {
    await visit_afresh(tab)
    await store(tab, settings_key, best_and_sound)
    await store(tab, evening_key, start + middle.repeat(5_000_000 / middle.length) + end)
    await tab.reload()
    await check_waiting_at(tab, beginning)
    assert.equal(await stored(tab, settings_key), best_and_sound)
    assert.ok(await tab.run(() => JSON.stringify(localStorage).length < 1000), "the nonsense still takes up room")
    await play_guests(tab, [0])
    await check_waiting_at(tab, after_one_tap)
  }
})

// The choice is a letter longer when the sound is on.
await check("with no room left, the evening never keeps a choice of sound from being saved", async tab => {
  await tab.visit("/?party=2")
  await store(tab, settings_key, best_and_sound)
  await tab.reload()
  await play_guests(tab, [0])
  await tab.run(fill_storage)
  await tab.click("[aria-label=Sound]")
  await tab.wait(100)
  assert.equal(await stored(tab, settings_key), '{"best_charm":290,"is_muted":false,"stalls_by_click":false}')
  assert.deepEqual(await tab.texts("[role=alert]:not(:empty), .toast"), [])
})

await check("a browser that refuses all storage still plays, and each load begins anew", async tab => {
  await tab.visit("/?party=2")
  await tab.before_each_load(refuse_storage)
  for (let loads = 0; loads < 2; loads++) {
    await tab.reload()
    await check_waiting_at(tab, beginning)
    await play_guests(tab, [0])
    await check_waiting_at(tab, after_one_tap)
  }
})
