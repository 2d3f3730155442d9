#!/usr/bin/env node
// Back, Forward and a switch of tabs wake a page just as it was left, and it has to catch up. The top
// of site/src/playing.tests describes party 2.
import assert from "node:assert/strict"
import { in_chromium } from "./support/chromium.mjs"

const place = async tab => (await tab.texts(".score, .of-listener, .blurt, #verdict strong")).join(", ")

async function stall_for(tab, ms) {
  await tab.point_at(".hold")
  await tab.press("left")
  await tab.wait(ms)
  await tab.lift("left")
  await tab.wait(1000)
}

async function play_guests(tab, holds) {
  for (const ms of holds) {
    await stall_for(tab, ms)
    await tab.click(".golden")
    await tab.wait(600)
  }
}

await in_chromium(async (_, open) => {
  // Going by way of another party drops the last evening.
  async function arrive() {
    const tab = await open({ keeps_evening: true })
    await tab.visit("/?party=3")
    await tab.visit("/?party=2")
    return tab
  }

  // Back and Forward take back no name.
  let tab = await arrive()
  await play_guests(tab, [13_500])
  await tab.visit("/")
  await play_guests(tab, [9500, 17_500])
  await tab.go(-1)
  assert.equal(await place(tab), "226 charm, Your ex")
  await stall_for(tab, 13_500)
  await tab.go(1)
  assert.equal(await place(tab), "302 charm, Evelyn Crumb!, Your ex, That’s the one! +76 charm")
  await tab.close()

  // Back doesn't reopen an evening that has ended, and Forward still has its report.
  tab = await arrive()
  await play_guests(tab, [0, 0, 0, 0])
  await tab.visit("/")
  await play_guests(tab, [0])
  await tab.go(-1)
  assert.equal(await place(tab), "0 charm, Your flatmate")
  assert.deepEqual(await tab.texts(".top .name"), ["Blair Tuppence"])
  await tab.go(1)
  assert.deepEqual(await tab.texts(".score b, .best b"), ["−260", "−260"])
  await tab.close()

  // A page that's left as a name hangs in the air wakes with that still to finish.
  tab = await arrive()
  await tab.click(".hold")
  await tab.visit("/")
  await tab.click(".golden")
  await tab.wait(600)
  await play_guests(tab, [0])
  await tab.go(-1)
  await tab.wait(1000)
  await tab.reload()
  assert.equal(await place(tab), "−40 charm, Your boss")

  // A hold that's left for an older tab is paused there.
  const older = await open({ keeps_evening: true })
  await older.visit("/")
  await tab.switch_to()
  await tab.point_at(".hold")
  await tab.press("left")
  await tab.wait(13_500)
  const left = await tab.texts(".entry, .hints, .reading")
  await older.switch_to()
  await older.wait_for(".hints li:nth-child(4):not(.to-come)")
  assert.deepEqual(await older.texts(".entry, .hints, .reading"), left)
  assert.deepEqual(await older.texts(".hold strong"), ["“As I was saying…”"])
})
