#!/usr/bin/env node
// With the help's switch on, whatever presses the hold button makes one click. The top of
// site/src/playing.tests describes party 2.
import assert from "node:assert/strict"
import { check } from "./support/chromium.mjs"
import { place, settings_key, visit_afresh } from "./support/playing.mjs"
import { flags, voice_control } from "./support/voice_control.mjs"

// This runs in the page.
function send_events(names, detail) {
  for (const name of names) {
    const Kind = name.startsWith("pointer") ? PointerEvent : MouseEvent
    document.querySelector(".hold").dispatchEvent(new Kind(name, { bubbles: true, cancelable: true, detail, pointerId: 1 }))
  }
}

// Each takes the tab, and presses and releases the hold button once.
const ways = {}

// A tool may leave out any part of what a mouse sends, and may or may not count its click.
for (const names of [
  "click",
  "mousedown mouseup click",
  "pointerdown pointerup",
  "pointerdown pointerup click",
  "pointerdown mousedown pointerup mouseup click",
  "pointerdown pointerup mousedown mouseup click",
]) {
  for (const detail of [0, 1]) ways[`${names}, counted ${detail}`] = tab => tab.run(send_events, names.split(" "), detail)
}

ways.mouse = tab => tab.click(".hold")
for (const [key, code, text] of [[" ", "Space", " "], ["Enter", "Enter", "\r"]]) {
  ways[code] = async tab => {
    await tab.send("Input.dispatchKeyEvent", { type: "keyDown", key, code, text })
    await tab.send("Input.dispatchKeyEvent", { type: "keyUp", key, code })
  }
}

await check("with the switch on, any way of pressing starts a hold, and any way ends it", async tab => {
  await tab.visit("/?party=2")
  await tab.run(key => localStorage.setItem(key, '{"is_muted":true,"stalls_by_click":true}'), settings_key)
  for (const way of Object.keys(ways)) {
    for (const [first, second] of [[way, way], [way, "click, counted 1"], ["mouse", way]]) {
      await visit_afresh(tab)
      await ways[first](tab)
      await tab.wait(1500)
      assert.deepEqual(await tab.texts(".hold > *"), ["Click again to say", "“Quinn Abara!”"], `${first} doesn't stall`)
      await ways[second](tab)
      await tab.wait(100)
      assert.deepEqual(await tab.texts(".hold > *"), ["You said", "“Quinn Abara!”"], `${second} doesn't end ${first}`)
    }
  }
})

await check("with the switch off, voice control says a name at once, as a mouse's click does", async tab => {
  const say = await voice_control(tab)
  await tab.visit("/?party=2")
  await say("This is my dear friend")
  await tab.wait(1000)
  assert.equal(await place(tab), "−10 charm, Blair Tuppence!, Your flatmate, Wrong name. −10 charm")
}, flags)

await check("with the switch on, voice control can stall and then say the name", async tab => {
  const say = await voice_control(tab)
  await tab.visit("/?party=2")
  await say("How to play")
  await tab.wait(100)
  assert.deepEqual(await tab.texts("label:has([role=switch])"), ["Click to stall, click again to say"])
  await tab.click("[role=switch]")
  await tab.reload()
  await say("This is my dear friend")
  await tab.wait(13_500)
  assert.deepEqual(await tab.texts(".hold small"), ["Click again to say"])
  await say("Click again to say")
  await tab.wait(1000)
  assert.equal(await place(tab), "76 charm, Drew Mulberry!, Your flatmate, That’s the one! +76 charm")
}, flags)
