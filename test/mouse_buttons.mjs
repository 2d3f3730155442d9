#!/usr/bin/env node
// Only the mouse's main button holds and lets go. The top of site/src/playing.tests describes party 2.
import assert from "node:assert/strict"
import { check } from "./support/chromium.mjs"
import { take_hold, visit_afresh } from "./support/playing.mjs"

// Every way to interleave two lists of steps.
function orders(one, other) {
  if (one.length === 0 || other.length === 0) return [[...one, ...other]]
  return [
    ...orders(one.slice(1), other).map(rest => [one[0], ...rest]),
    ...orders(one, other.slice(1)).map(rest => [other[0], ...rest]),
  ]
}

await check("lifting the main button lets go, though another is still down", async tab => {
  await tab.visit("/?party=2")
  await take_hold(tab)
  await tab.wait(11_000)
  await tab.press("right")
  await tab.wait(1000)
  await tab.lift("left")
  assert.deepEqual(await tab.texts(".hold > *"), ["You said", "“Blair Tuppence!”"])
  await tab.wait(2000)
  await tab.lift("right")
  assert.deepEqual(await tab.texts(".blurt, #verdict small"), ["Blair Tuppence!", "You let go after 3 hints, 25% sure."])
})

await check("in any order of two buttons, the hold goes only by what the main one has done", async tab => {
  const words = { press: "Let go to say", lift: "You said" }
  for (const other of ["right", "middle", "back", "forward"]) {
    for (const steps of orders([["press", "left"], ["lift", "left"]], [["press", other], ["lift", other]])) {
      for (const slides_off of [false, true]) {
        await visit_afresh(tab)
        await tab.point_at(".hold")
        let expected = "Press and hold, here or on the space bar"
        for (const [move, button] of steps) {
          await tab[move](button)
          if (button === "left") expected = words[move]
          if (button === "left" && slides_off) await tab.point_at(move === "press" ? "h1" : ".hold")
          await tab.wait(100)
          assert.deepEqual(await tab.texts(".hold small"), [expected], `${move} ${button}, in ${steps.join(" ")}`)
        }
      }
    }
  }
})

await check("a tool's click is a bare click, even if it counts itself as the mouse's does", async tab => {
  for (const detail of [0, 1]) {
    await visit_afresh(tab)
    for (const expected of ["Click again to say", "You said"]) {
      await tab.run(detail => {
        document.querySelector(".hold").dispatchEvent(new MouseEvent("click", { bubbles: true, detail }))
      }, detail)
      await tab.click(".hold")
      await tab.wait(100)
      assert.deepEqual(await tab.texts(".hold small"), [expected])
    }
  }
})

await check("the hold follows a pointer whose other button went down elsewhere", async tab => {
  await tab.visit("/?party=2")
  for (const [target, move, button] of [["h1", "press", "middle"], [".hold", "press", "left"], ["h1", "lift", "left"]]) {
    await tab.point_at(target)
    await tab[move](button)
    await tab.wait(100)
  }

  assert.deepEqual(await tab.texts(".hold small"), ["You said"])
})
