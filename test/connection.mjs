#!/usr/bin/env node
// The match goes on, whatever the connection does once the page has loaded. A page test can't show
// that, since it fakes the worker that the rival thinks in, and never fetches its script.
import assert from "node:assert/strict"
import { test } from "node:test"
import { setTimeout as sleep } from "node:timers/promises"
import { answer, serveSite, withChromium } from "./lib/browser.mjs"

const savedMoves = () => JSON.parse(localStorage.getItem("match")).moves

test("she answers while the server doesn't, and makes no move again once it does", async () => {
  await withChromium(async open => {
    const site = await serveSite()
    const page = await open(site.address)
    const unanswered = []
    site.handle = (...exchange) => unanswered.push(exchange)

    await page.press("ArrowLeft", "ArrowUp", "Enter")
    await page.click("Organ")
    await page.click("Send it")
    await page.until(10, () => document.querySelector(".held")?.ariaLabel.includes("Chandelier"))
    const hers = await page.run(() => document.querySelector("#floor-rival .display").ariaLabel)
    assert.match(hers, /^Organ at/)
    const moves = await page.run(savedMoves)
    assert.equal(moves.length, 5)

    site.handle = answer
    for (const exchange of unanswered) await answer(...exchange)
    await sleep(3000)
    assert.deepEqual(await page.run(savedMoves), moves)
  })
})
