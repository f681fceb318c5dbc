#!/usr/bin/env node
// Checks that what tells one object from another can be seen. A page test can't read an SVG's
// pixels, so this takes screenshots of the built page. Something is seen if hiding it changes
// enough pixels by enough, whichever style paints it.
import assert from "node:assert/strict"
import { withTab } from "./support/chromium.mjs"
import { openPage, openSheet, until } from "./support/page.mjs"

// Contrast is WCAG's ratio, which should be 3 for a graphic that carries meaning.
const strong = { contrast: 3, pixels: 10 }
const thin = { contrast: 2, pixels: 5 }
const faint = { contrast: 1.3, pixels: 3 }

const divider = ".is-divider .body", letter = ".is-letter text"
const words = '\nW = "a"+'
const inEachInk = [..."bcdefghi"].map(name => `${name}(W, W)`).join(" | ")

// A notepad, a size, and the letters and dividers that each of its pictures shows from left to right.
const readings = [
  [`P = (W, W)${words}`, 2, ["aa"]],
  [`P = (W, W)${words}`, 3, ["a|aa", "aa|a"]],
  [`P = (W, W, W)${words}`, 3, ["aaa"]],
  [`P = (W, W, W)${words}`, 4, ["a|a|aa", "a|aa|a", "aa|a|a"]],
  [`P = (W?, W?)${words}`, 2, ["|aa", "aa", "aa|"]],
  [`P = ${inEachInk}${words}`, 4, Array(8).fill(["a|aa", "aa|a"]).flat()],
]

const everyPiece = 'T = top(leaf, bud, tip, (x?, "a"), [1])\nsize bud = 0\nsize tip = 0'

// A notepad, a size, a style, and the other things that have to be seen. A label is looked at apart
// from what it's written on.
const others = [
  [everyPiece, 4, "Objects", {
    ".is-node .body": strong, ".is-bud .body": strong, ".is-joint .body": strong, ".is-tile .body": strong,
  }],
  [everyPiece, 4, "Objects", {
    ".is-node text": thin, ".is-bud text": thin, ".is-tile circle": faint, "line.to-gap": faint,
    "line.to-node": thin, "line.to-bud": thin, "line.to-joint": thin, "line.to-letter": thin, "line.to-tile": thin,
  }],
  [everyPiece, 4, "How they’re built", { "polyline.to-step": thin, "polyline.to-letter": thin, "polyline.to-gap": faint }],
  ['P = "UFD"', 3, "Paths", { ".is-slope path": strong }],
]

const balanced = 'S = empty | "a" S "b" S | "b" S "a" S'

// A notepad, a size and a style whose edges fan out over a row of letters or tiles.
const fans = [
  [`P = (W, W, W)${words}`, 7, "Objects"],
  ['P = node(leaf "aaaaaaa" leaf)', 10, "Objects"],
  ["P = node([1]^6)", 7, "Objects"],
  ['P = "a"^7', 7, "How they’re built"],
  [balanced, 4, "How they’re built"],
]

const colors = ["", "red", "orange", "yellow", "green", "blue", "purple", "white", "black"]

// This runs in the page, and leaves its functions there for the checks of edges.
function defineGeometry() {
  window.boxesIn = (picture, selector) => [...picture.querySelectorAll(selector)].map(it => it.getBoundingClientRect())

  window.isNear = (box, { x, y }, margin) => {
    return x > box.left - margin && x < box.right + margin && y > box.top - margin && y < box.bottom + margin
  }

  // Where an edge is on the screen: its two ends, and a point for each unit of its length.
  window.routeOf = edge => {
    const length = edge.getTotalLength()
    const at = along => edge.getPointAtLength(along).matrixTransform(edge.getScreenCTM())
    return { ends: [at(0), at(length)], points: Array.from({ length: Math.ceil(length) }, (_, along) => at(along)) }
  }
}

async function drawAs(tab, style) {
  await until(tab, style => {
    const button = [...document.querySelectorAll("button")].find(it => it.textContent == style)
    if (button.ariaPressed == "true") return true
    button.click()
  }, style)
}

// Keeps a gallery's pixels in the page, as a function of that name from a point to its color.
async function photograph(tab, size, name) {
  const { clip, left, top } = await tab.run(size => {
    const gallery = document.getElementById(`size-${size}`)
    gallery.scrollIntoView({ behavior: "instant" })
    const box = gallery.getBoundingClientRect()
    if (box.bottom > innerHeight) throw new Error("The gallery doesn't fit in the window.")
    const [left, top, width, height] = [box.left, box.top, box.width, box.height].map(Math.round)
    return { clip: { x: left + scrollX, y: top + scrollY, width, height, scale: 1 }, left, top }
  }, size)

  const { data } = await tab.send("Page.captureScreenshot", { clip, optimizeForSpeed: true })
  await tab.run(async (name, data, left, top) => {
    const image = await createImageBitmap(new Blob([Uint8Array.from(atob(data), it => it.charCodeAt(0))]))
    const canvas = new OffscreenCanvas(image.width, image.height).getContext("2d")
    canvas.drawImage(image, 0, 0)
    const { data: bytes, width } = canvas.getImageData(0, 0, image.width, image.height)
    window[name] = (x, y) => [0, 1, 2].map(channel => bytes[4 * ((y - top) * width + x - left) + channel])
  }, name, data, left, top)
}

async function photographWithAndWithout(tab, size, selector) {
  const setVisibility = value => tab.run((all, value) => {
    for (const it of document.querySelectorAll(all)) it.style.visibility = value
  }, `#size-${size} :is(${selector})`, value)

  await photograph(tab, size, "shown")
  await setVisibility("hidden")
  await photograph(tab, size, "hidden")
  await setVisibility("")
}

// For each picture of a size, where each element of some kinds is, and whether it's seen. `kinds`
// has the least that must be seen for each selector.
async function look(tab, size, kinds) {
  const selector = Object.keys(kinds).join(", ")
  await photographWithAndWithout(tab, size, selector)
  return tab.run((size, selector, kinds) => {
    const linear = byte => byte <= 10 ? byte / 3295 : ((byte / 255 + 0.055) / 1.055) ** 2.4
    const light = ([r, g, b]) => 0.2126 * linear(r) + 0.7152 * linear(g) + 0.0722 * linear(b) + 0.05
    const measure = element => {
      const [kind, least] = Object.entries(kinds).find(([it]) => element.matches(it))
      const box = element.getBoundingClientRect()
      let pixels = 0
      for (let y = Math.floor(box.top) - 1; y <= box.bottom; y++) {
        for (let x = Math.floor(box.left) - 1; x <= box.right; x++) {
          const ratio = light(shown(x, y)) / light(hidden(x, y))
          if (Math.max(ratio, 1 / ratio) >= least.contrast) pixels++
        }
      }

      const color = shown(Math.round(box.left + box.width / 4), Math.round(box.top + box.height / 4))
      return { kind, x: box.left + box.width / 2, text: element.textContent, color, isSeen: pixels >= least.pixels }
    }

    return [...document.querySelectorAll(`#size-${size} .picture`)]
      .map(picture => [...picture.querySelectorAll(selector)].map(measure))
  }, size, selector, kinds)
}

async function checkDividers(tab, where) {
  for (const [text, size, expected] of readings) {
    await openSheet(tab, { text })
    for (const style of ["Objects", "How they’re built"]) {
      await drawAs(tab, style)
      const pictures = await look(tab, size, { [divider]: strong, [letter]: thin })
      const read = pictures.map(marks => {
        const seen = marks.filter(it => it.isSeen).sort((a, b) => a.x - b.x)
        return seen.map(it => it.kind == divider ? "|" : it.text).join("")
      })

      assert.deepEqual(read.sort(), expected.toSorted(), `${where}, ${style}: size ${size} of\n${text}\nreads as ${read}`)
    }
  }
}

async function checkOthers(tab, where) {
  for (const [text, size, style, kinds] of others) {
    await openSheet(tab, { text })
    await drawAs(tab, style)
    const marks = (await look(tab, size, kinds)).flat()
    for (const kind of Object.keys(kinds)) {
      const own = marks.filter(it => it.kind == kind)
      assert(own.length > 0 && own.every(it => it.isSeen), `${where}: ${kind} can't be seen in\n${text}`)
    }
  }
}

// Walks along each edge, from its parent's rim to its child's, and counts the points where hiding the
// edges changes nothing.
async function checkEdges(tab, where) {
  for (const [text, size, style] of fans) {
    await openSheet(tab, { text })
    await drawAs(tab, style)
    await photographWithAndWithout(tab, size, "line, polyline")
    const { points, breaks } = await tab.run(size => {
      let points = 0, breaks = 0
      for (const picture of document.querySelectorAll(`#size-${size} .picture`)) {
        const boxes = boxesIn(picture, ".body")
        const distance = (box, { x, y }) => Math.hypot(box.x + box.width / 2 - x, box.y + box.height / 2 - y)
        for (const line of picture.querySelectorAll(":is(line, polyline):not(.to-divider)")) {
          const route = routeOf(line)
          const joined = route.ends.map(end => boxes.toSorted((a, b) => distance(a, end) - distance(b, end))[0])
          for (const point of route.points) {
            if (joined.some(box => isNear(box, point, 4))) continue
            const x = Math.floor(point.x), y = Math.floor(point.y)
            points++
            if ([-1, 0, 1].every(dy => `${shown(x, y + dy)}` == `${hidden(x, y + dy)}`)) breaks++
          }
        }
      }

      return { points, breaks }
    }, size)

    assert(points > 50 && breaks == 0, `${where}, ${style}: edges are broken at ${breaks} of ${points} points in\n${text}`)
  }
}

// In a lookup's picture and in the twins', an edge only enters the boxes that its ends are in.
async function checkBoxes(tab, where) {
  await openSheet(tab, { text: balanced, lookups: { S: "aabbbbaa" } })
  await until(tab, () => !!document.querySelector("#lookup .picture"))
  const pictures = await tab.run(() => {
    return [...document.querySelectorAll(":is(#lookup, .twins) li .picture")].map(picture => {
      const boxes = boxesIn(picture, ".is-step .body")
      const edges = [...picture.querySelectorAll("line, polyline")]
      const touches = (box, points) => points.some(point => isNear(box, point, 2))
      const behind = edges.map(routeOf).filter(({ ends, points }) => {
        return boxes.some(box => touches(box, points) && !touches(box, ends))
      })

      return `${behind.length} of ${edges.length}`
    })
  })

  assert.deepEqual(pictures, ["0 of 21", "0 of 11", "0 of 11"], `${where}: ${pictures.join(", ")} edges pass behind a box`)
}

async function checkColors(tab, where) {
  await openSheet(tab, { text: `S = ${colors.map(it => `[1 ${it}]`).join(" ")}` })
  const [tiles] = await look(tab, colors.length, { ".is-tile .body": strong })
  for (let i = 0; i < colors.length; i++) {
    for (let j = 0; j < i; j++) {
      const distance = Math.hypot(...tiles[i].color.map((byte, channel) => byte - tiles[j].color[channel]))
      assert(distance >= 40, `${where}: [1 ${colors[i]}] looks like [1 ${colors[j]}]`)
    }
  }
}

await withTab(async tab => {
  await openPage(tab)
  await tab.run(defineGeometry)
  for (const [scheme, width] of [["light", 1280], ["dark", 1280], ["light", 390]]) {
    await tab.send("Emulation.setEmulatedMedia", { features: [{ name: "prefers-color-scheme", value: scheme }] })
    await tab.send("Emulation.setDeviceMetricsOverride", { width, height: 1200, deviceScaleFactor: 1, mobile: false })
    for (const check of [checkDividers, checkOthers, checkEdges, checkBoxes, checkColors]) await check(tab, `${scheme}, ${width} wide`)
  }
})
