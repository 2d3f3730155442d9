#!/usr/bin/env node
// With the help's switch on, whatever presses the hold button makes one click. The top of
// site/src/playing.tests describes party 2.
import assert from "node:assert/strict"
import { in_chromium } from "./support/chromium.mjs"
import { flags, voice_control } from "./support/voice_control.mjs"

await in_chromium(async tab => {
  const say = await voice_control(tab)

  // With the switch off, the page can't tell this from a mouse's click.
  await tab.visit("/?party=2")
  await say("This is my dear friend")
  await tab.wait(1000)
  assert.deepEqual(await tab.texts(".blurt, #verdict strong"), ["Blair Tuppence!", "Wrong name. −10 charm"])

  await tab.visit("/?party=2")
  await say("How to play")
  await tab.wait(100)
  assert.deepEqual(await tab.texts("label:has([role=switch])"), ["Click to stall, click again to say"])
  await tab.click("[role=switch]")
  await tab.reload()
  await say("This is my dear friend")
  await tab.wait(13_500)
  assert.deepEqual(await tab.texts(".hold small"), ["Click again to say"])
  await say("Click again to say")
  await tab.wait(1000)
  assert.deepEqual(await tab.texts(".blurt, #verdict strong"), ["Drew Mulberry!", "That’s the one! +76 charm"])
}, flags)
