// How every script opens the game, plays it by mouse and reads it back. Most go to party 2, which the
// top of site/src/playing.tests describes.

export const settings_key = "dear-friend"
export const evening_key = "dear-friend-evening"

// Visits the page with no evening to come back to. The page that's left may save as it goes, so the
// evening is dropped as the new one begins to load.
export async function visit_afresh(tab, address = "/?party=2", device) {
  const { identifier } = await tab.before_each_load(key => localStorage.removeItem(key), evening_key)
  await tab.visit(address, device)
  await tab.send("Page.removeScriptToEvaluateOnNewDocument", { identifier })
}

export async function take_hold(tab) {
  await tab.point_at(".hold")
  await tab.press("left")
}

// Holds the button for this long, lets go, and waits for the room to react.
export async function stall_for(tab, ms) {
  await take_hold(tab)
  await tab.wait(ms)
  await tab.lift("left")
  await tab.wait(1000)
}

// Goes from a verdict to the next guest or the report, and waits for it to settle.
export async function go_on(tab) {
  await tab.click(".verdict button")
  await tab.wait(600)
}

// Plays a guest for each of these holds, in milliseconds.
export async function play_guests(tab, holds) {
  for (const ms of holds) {
    await stall_for(tab, ms)
    await go_on(tab)
  }
}

export const five_taps = [0, 0, 0, 0, 0]

// The charm and who's listening, with the name and its verdict if one has been said.
export const place = async tab => (await tab.texts(".score, .of-listener, .blurt, #verdict strong")).join(", ")

export const beginning = "0 charm, Your flatmate"
