#!/usr/bin/env node
// The match goes on, whatever the connection does once the page has loaded. A page test can't show
// that, since it fakes the worker that the rival thinks in, and never fetches its script.
import assert from "node:assert/strict"
import { test } from "node:test"
import { setTimeout as sleep } from "node:timers/promises"
import { answer, serveSite, withChromium } from "./lib/browser.mjs"

const savedMoves = () => JSON.parse(localStorage.getItem("match")).moves

test("she answers while the server doesn't, and makes no move again once it does", async () => {
  await withChromium(async open => {
    const site = await serveSite()
    const page = await open(site.address)
    const unanswered = []
    site.handle = (...exchange) => unanswered.push(exchange)

    await page.press("ArrowLeft", "ArrowUp", "Enter")
    await page.click("Organ")
    await page.click("Send it")
    await page.until(10, () => document.querySelector(".held")?.ariaLabel.includes("Chandelier"))
    const hers = await page.run(() => document.querySelector("#floor-rival .display").ariaLabel)
    assert.match(hers, /^Organ at/)
    const moves = await page.run(savedMoves)
    assert.equal(moves.length, 5)

    site.handle = answer
    for (const exchange of unanswered) await answer(...exchange)
    await sleep(3000)
    assert.deepEqual(await page.run(savedMoves), moves)
  })
})

const badConnections = {
  "is cut": request => request.socket.destroy(),
  "gives errors": (_, response) => response.writeHead(503).end(),
  "gives a sign-in page": (_, response) =>
    response.writeHead(200, { "content-type": "text/html" }).end("<h1>Sign in</h1>"),
  "never answers": () => {},
  "stops partway": (_, response) =>
    response.writeHead(200, { "content-type": "text/javascript" }).write("// "),
  "answers late": (...exchange) => setTimeout(answer, 3000, ...exchange),
}

test("she plays the same match on any connection, and never takes ten seconds", async () => {
  await withChromium(async open => {
    const expected = await playMatch(open, answer)
    assert.ok(expected.length >= 9)
    const faults = await Promise.all(Object.entries(badConnections).map(([name, handle]) =>
      playMatch(open, handle)
        .then(moves => assert.deepEqual(moves, expected))
        .catch(error => `If the connection ${name}: ${error.message}`)))
    assert.deepEqual(faults.filter(Boolean), [])
  })
})

// Puts each present on its first dot, and sends the first gift that's left.
async function playMatch(open, handle) {
  const site = await serveSite()
  const page = await open(site.address)
  await page.openMatch({ plan: "summer", rival: "shrewd", seed: 1, moves: [{ send: "giraffe" }] })
  site.handle = handle

  while (await page.run(() => !document.querySelector(".letter"))) {
    while (await page.run(() => !document.querySelector(".fits"))) await page.press("r")
    await page.clickAt(...await page.run(() => {
      const { x, y } = document.querySelector(".fits").getBoundingClientRect()
      return [x, y]
    }))
    await page.click(await page.run(() => document.querySelector(".entry :enabled").ariaLabel))
    await page.click("Send it")
    await page.until(10, () => !!document.querySelector("#floor-you .held, .letter"))
  }

  return page.run(savedMoves)
}
