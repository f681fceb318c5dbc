// Steps that the scripts share, for a tab from chromium.mjs.
import { setTimeout as sleep } from "node:timers/promises"

// Runs `find` in the page until it finds something, and returns that once the page has stopped moving.
export async function until(tab, find, ...values) {
  let found
  while (!(found = await tab.run(find, ...values))) await sleep(20)
  await tab.run(() => Promise.allSettled(document.getAnimations().map(it => it.finished)))
  return found
}

export async function openPage(tab) {
  await tab.send("Page.navigate", { url: tab.origin })
  await until(tab, () => !!document.querySelector(".shelf"))
}

// Opens a notepad as its link would, and waits for its preview.
export async function openSheet(tab, sheet) {
  await tab.run(packed => { location.hash = packed }, Buffer.from(JSON.stringify(sheet)).toString("base64url"))
  await until(tab, text => {
    return document.querySelector("textarea").value == text && !!document.querySelector(".sheet:not(.stale)")
  }, sheet.text)
}
