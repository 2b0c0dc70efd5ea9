#!/usr/bin/env node
// Whatever is chosen is plainly marked with forced colors on, which a page test can't turn on.
import assert from "node:assert/strict"
import { test } from "node:test"
import { serveSite, withChromium } from "./lib/browser.mjs"

function testInEachTheme(title, steps) {
  test(title, () => withChromium(async open => {
    const site = await serveSite()
    for (const theme of ["light", "dark"]) {
      await steps(await open(site.address, [
        { name: "forced-colors", value: "active" },
        { name: "prefers-color-scheme", value: theme },
      ]))
    }
  }))
}

// The names of the options that look marked, once the pointer and the focus have moved on. A mark
// is a fill or a thick frame, with a contrast of at least 3 to 1 against the theme's background.
async function marked(page, selector) {
  await page.send("Input.dispatchMouseEvent", { type: "mouseMoved", x: 0, y: 0 })
  await page.run(() => [...document.querySelectorAll(".primary")].at(-1).focus())
  const { data } = await page.send("Page.captureScreenshot")
  return page.run(async (selector, png) => {
    const bytes = Uint8Array.from(atob(png), letter => letter.charCodeAt(0))
    const picture = await createImageBitmap(new Blob([bytes]))
    const pen = new OffscreenCanvas(picture.width, picture.height).getContext("2d")
    const lightAt = (x, y) => {
      const [red, green, blue] = [...pen.getImageData(x, y, 1, 1).data].map(it => (it / 255) ** 2.2)
      return 0.2126 * red + 0.7152 * green + 0.0722 * blue + 0.05
    }

    pen.drawImage(picture, 0, 0)
    const background = lightAt(0, 0)
    const standsOut = light => Math.max(light / background, background / light) >= 3
    return [...document.querySelectorAll(selector)].flatMap(option => {
      const label = option.closest("label") ?? option
      const { left, top, right, bottom } = label.getBoundingClientRect()
      const [x, y] = [(left + right) / 2, (top + bottom) / 2]
      const insideEdges = [[left + 2, y], [right - 2, y], [x, top + 2], [x, bottom - 2]]
      const isMarked = insideEdges.every(point => standsOut(lightAt(...point)))
      return isMarked ? [option.ariaLabel ?? label.textContent] : []
    })
  }, selector, data)
}

testInEachTheme("New match marks what's chosen in each row", async page => {
  await page.click("New match")
  assert.deepEqual(
    await marked(page, "dialog [type=radio]"),
    ["Philippa", "Summer Palace", "Classic", "She sends first"],
  )

  for (const option of ["Brunhilde", "The Folly", "You send first"]) await page.click(option)
  assert.deepEqual(
    await marked(page, "dialog [type=radio]"),
    ["Brunhilde", "The Folly", "Classic", "You send first"],
  )
})

testInEachTheme("the catalog marks the gift that's chosen", async page => {
  await page.press("ArrowLeft", "ArrowUp", "Enter")
  await page.click("Organ")
  assert.deepEqual(await marked(page, "#catalog [type=radio]"), ["Organ"])
})

// She has placed the cheese, and your harp has taken the whole dome when the giraffe arrives.
const defeat = [
  { send: "harp" }, { place: { gift: "harp", at: { x: 4, y: 3 }, rotation: "upright" } },
  { send: "cheese" }, { place: { gift: "cheese", at: { x: 7, y: 5 }, rotation: "upright" } },
  { send: "giraffe" },
]

// The options are found by what they are, so that any that's added to these screens is tried too.
async function chooseEachOption(page, screen) {
  const options = `${screen} :is([type=radio], [role=radio], [aria-pressed], [aria-selected])`
  const namesOf = selector => page.run(
    selector => [...document.querySelectorAll(selector)]
      .map(option => option.ariaLabel ?? (option.closest("label") ?? option).textContent),
    selector,
  )

  const chosen = ":is(:checked, [aria-checked=true], [aria-pressed=true], [aria-selected=true])"
  const names = await namesOf(`${options}:not(:disabled)`)
  assert.ok(names.length > 1)
  for (const name of names) {
    await page.click(name)
    const expected = await namesOf(options + chosen)
    assert.ok(expected.includes(name))
    assert.deepEqual(await marked(page, options), expected)
  }
}

testInEachTheme("on every screen, an option is marked exactly when it's chosen", async page => {
  await page.openMatch({ plan: "summer", rival: "careless", seed: 1, moves: defeat })
  await chooseEachOption(page, "main")
  await page.openMatch({ plan: "summer", rival: "careless", seed: 1, moves: defeat.slice(0, 2) })
  await chooseEachOption(page, "main")
  await page.click("New match")
  await chooseEachOption(page, "dialog")
})
