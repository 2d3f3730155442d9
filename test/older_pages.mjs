#!/usr/bin/env node
// Back, Forward and a switch of tabs wake a page just as it was left, and it has to catch up. The top
// of site/src/playing.tests describes party 2.
import assert from "node:assert/strict"
import { check } from "./support/chromium.mjs"
import { beginning, go_on, place, play_guests, stall_for, take_hold } from "./support/playing.mjs"

await check("Back and Forward take back no name", async tab => {
  await tab.visit("/?party=2")
  await play_guests(tab, [13_500])
  await tab.visit("/")
  await play_guests(tab, [9500, 17_500])
  await tab.go(-1)
  assert.equal(await place(tab), "226 charm, Your ex")
  await stall_for(tab, 13_500)
  await tab.go(1)
  assert.equal(await place(tab), "302 charm, Evelyn Crumb!, Your ex, That’s the one! +76 charm")
})

await check("Back doesn't reopen an evening that has ended, and Forward still has its report", async tab => {
  await tab.visit("/?party=2")
  await play_guests(tab, [0, 0, 0, 0])
  await tab.visit("/")
  await play_guests(tab, [0])
  await tab.go(-1)
  assert.equal(await place(tab), beginning)
  assert.deepEqual(await tab.texts(".top .name"), ["Blair Tuppence"])
  await tab.go(1)
  assert.deepEqual(await tab.texts(".score b, .best b"), ["−260", "−260"])
})

await check("a page that was left as a name hung in the air doesn't put back its older place", async tab => {
  await tab.visit("/?party=2")
  await tab.click(".hold")
  await tab.visit("/")
  await go_on(tab)
  await play_guests(tab, [0])
  await tab.go(-1)
  await tab.wait(1000)
  await tab.reload()
  assert.equal(await place(tab), "−40 charm, Your boss")
})

await check("a hold that's left for an older tab is paused there", async (tab, open) => {
  await tab.visit("/?party=2")
  await play_guests(tab, [0, 0])
  const older = await open()
  await older.visit("/")
  await tab.switch_to()
  await take_hold(tab)
  await tab.wait(13_500)
  const left = await tab.texts(".entry, .hints, .reading")
  await older.switch_to()
  await older.wait_for(".hints li:nth-child(4):not(.to-come)")
  assert.deepEqual(await older.texts(".entry, .hints, .reading"), left)
  assert.deepEqual(await older.texts(".hold strong"), ["“As I was saying…”"])
})
