#!/usr/bin/env node
// Only the mouse's main button holds and lets go. The top of site/src/playing.tests describes party 2.
import assert from "node:assert/strict"
import { in_chromium } from "./support/chromium.mjs"

// Every way to interleave two lists of steps.
function orders(one, other) {
  if (one.length === 0 || other.length === 0) return [[...one, ...other]]
  return [
    ...orders(one.slice(1), other).map(rest => [one[0], ...rest]),
    ...orders(one, other.slice(1)).map(rest => [other[0], ...rest]),
  ]
}

await in_chromium(async tab => {
  await tab.visit("/?party=2")
  await tab.point_at(".hold")
  await tab.press("left")
  await tab.wait(11_000)
  await tab.press("right")
  await tab.wait(1000)
  await tab.lift("left")
  assert.deepEqual(await tab.texts(".hold > *"), ["You said", "“Blair Tuppence!”"])
  await tab.wait(2000)
  await tab.lift("right")
  assert.deepEqual(await tab.texts(".blurt, #verdict small"), ["Blair Tuppence!", "You let go after 3 hints, 25% sure."])

  // After each step, the button's words depend only on what the main button has done.
  const words = { press: "Let go to say", lift: "You said" }
  for (const other of ["right", "middle", "back", "forward"]) {
    for (const steps of orders([["press", "left"], ["lift", "left"]], [["press", other], ["lift", other]])) {
      for (const slides_off of [false, true]) {
        await tab.visit("/?party=2")
        await tab.point_at(".hold")
        let expected = "Press and hold, here or on the space bar"
        for (const [move, button] of steps) {
          await tab[move](button)
          if (button === "left") expected = words[move]
          if (button === "left" && slides_off) await tab.point_at(move === "press" ? "h1" : ".hold")
          await tab.wait(100)
          assert.deepEqual(await tab.texts(".hold small"), [expected], `${move} ${button}, in ${steps.join(" ")}`)
        }
      }
    }
  }

  // A tool's click may count itself as a first click, just as the mouse's does.
  for (const detail of [0, 1]) {
    await tab.visit("/?party=2")
    for (const expected of ["Click again to say", "You said"]) {
      await tab.run(detail => {
        document.querySelector(".hold").dispatchEvent(new MouseEvent("click", { bubbles: true, detail }))
      }, detail)
      await tab.click(".hold")
      await tab.wait(100)
      assert.deepEqual(await tab.texts(".hold small"), [expected])
    }
  }

  // The hold button never saw this pointer go down, and still has to follow it.
  await tab.visit("/?party=2")
  for (const [place, move, button] of [["h1", "press", "middle"], [".hold", "press", "left"], ["h1", "lift", "left"]]) {
    await tab.point_at(place)
    await tab[move](button)
    await tab.wait(100)
  }

  assert.deepEqual(await tab.texts(".hold small"), ["You said"])
})
