#!/usr/bin/env node
// Only the mouse's main button holds and lets go. The top of site/src/playing.tests describes party 2.
import assert from "node:assert/strict"
import { in_chromium } from "./support/chromium.mjs"

await in_chromium(async tab => {
  await tab.visit("/?party=2")
  await tab.point_at(".hold")
  await tab.press("left")
  await tab.wait(11_000)
  await tab.press("right")
  await tab.wait(1000)
  await tab.lift("left")
  assert.deepEqual(await tab.texts(".hold > *"), ["You said", "“Blair Tuppence!”"])
  await tab.wait(2000)
  await tab.lift("right")
  assert.deepEqual(await tab.texts(".blurt, #verdict small"), ["Blair Tuppence!", "You let go after 3 hints, 25% sure."])
})
