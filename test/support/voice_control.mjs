// Presses buttons through Chromium's accessibility interface, by the extension in voice_control/.
import { createHash, randomUUID } from "node:crypto"
import { setTimeout as sleep } from "node:timers/promises"
import { fileURLToPath } from "node:url"

const folder = fileURLToPath(new URL("voice_control", import.meta.url))

// Chromium names an unpacked extension after its folder.
const id = createHash("sha256").update(folder).digest("hex").slice(0, 32)
  .replace(/./g, digit => "abcdefghijklmnop"[parseInt(digit, 16)])

export const flags = [`--load-extension=${folder}`, `--allowlisted-extension-id=${id}`, "--force-renderer-accessibility"]

// Returns a function that presses the button with the given words, and waits for the page to get the click.
export async function voice_control(tab) {
  let worker
  while (!worker) {
    await sleep(50)
    worker = (await tab.browser.send("Target.getTargets")).targetInfos.find(it => it.url.includes(id))
  }

  const { sessionId } = await tab.browser.send("Target.attachToTarget", { targetId: worker.targetId, flatten: true })
  const run = expression => tab.browser.send("Runtime.evaluate", { expression, awaitPromise: true }, sessionId)
  while ((await run("globalThis.press")).result.type !== "function") await sleep(50)

  return async words => {
    // The browser's tree lags behind the page, and a new title shows when it has caught up.
    const title = randomUUID()
    await tab.run(title => {
      document.title = title
      window.clicked = new Promise(heard => addEventListener("click", () => heard(), true))
    }, title)
    const reply = await run(`press(...${JSON.stringify([title, words])})`)
    if (reply.exceptionDetails) throw new Error(reply.result.description)
    await tab.run(() => clicked)
  }
}
