#!/usr/bin/env node
// Measures the page's words in a dark and a light high-contrast theme, which test_tabs can't turn on.
import assert from "node:assert/strict"
import { withTab } from "./helpers/chromium.mjs"

const leastContrast = 4.5
const pixelRatio = 2

// In the page, gives each run of words inside `selector`, with its contrast in the picture. That's
// between the commonest color in its box and the one that's furthest from it.
async function contrasts(selector, png, pixelRatio) {
  const picture = await createImageBitmap(new Blob([Uint8Array.from(atob(png), c => c.charCodeAt(0))]))
  const pen = new OffscreenCanvas(picture.width, picture.height).getContext("2d", { willReadFrequently: true })
  pen.drawImage(picture, 0, 0)

  const linear = byte => (byte <= 10 ? byte / 255 / 12.92 : ((byte / 255 + 0.055) / 1.055) ** 2.4)
  const luminance = rgba =>
    0.2126 * linear(rgba & 255) + 0.7152 * linear((rgba >> 8) & 255) + 0.0722 * linear((rgba >> 16) & 255)
  const ratio = (a, b) => (Math.max(a, b) + 0.05) / (Math.min(a, b) + 0.05)

  function contrastIn({ x, y, width, height }) {
    const { data } = pen.getImageData(...[x, y, width, height].map(length => length * pixelRatio))
    const counts = new Map()
    for (const color of new Uint32Array(data.buffer)) counts.set(color, (counts.get(color) ?? 0) + 1)
    const shades = [...counts].sort((a, b) => b[1] - a[1]).map(([color]) => luminance(color))
    return Math.max(...shades.map(shade => ratio(shade, shades[0])))
  }

  const found = []
  const texts = document.createTreeWalker(document.body, NodeFilter.SHOW_TEXT)
  while (texts.nextNode()) {
    const words = texts.currentNode.data.trim()
    const range = new Range()
    range.selectNode(texts.currentNode)
    const box = range.getBoundingClientRect()
    if (words && box.width > 0 && texts.currentNode.parentElement.matches(selector)) {
      found.push({ words, contrast: contrastIn(box) })
    }
  }

  return found
}

// The window is made as tall as the page, so that nothing lies under the faces or the foot.
async function measure(tab, width, selector) {
  const resize = height =>
    tab.send("Emulation.setDeviceMetricsOverride", { width, height, deviceScaleFactor: pixelRatio, mobile: false })
  await resize(800)
  await resize(await tab.run(() => document.documentElement.scrollHeight))
  await tab.run(() => document.getAnimations().forEach(animation => animation.finish()))
  const { data } = await tab.send("Page.captureScreenshot", { optimizeForSpeed: true })
  return tab.run(contrasts, selector, data, pixelRatio)
}

await withTab(process.env.SITE, async tab => {
  const faults = []
  for (const theme of ["dark", "light"]) {
    await tab.send("Emulation.setEmulatedMedia", {
      features: [{ name: "forced-colors", value: "active" }, { name: "prefers-color-scheme", value: theme }],
    })

    // Gives the words that it measured.
    async function check(screen, width, selector) {
      const found = await measure(tab, width, selector)
      assert(found.length > 0, `${screen} has no words`)
      for (const { words, contrast } of found.filter(({ contrast }) => contrast < leastContrast)) {
        faults.push(`${theme} theme, ${screen}, ${width} wide: "${words}" is ${contrast.toFixed(1)} to 1`)
      }

      return found.map(({ words }) => words).join(" ")
    }

    for (const [page, suspicion] of [
      [4, "Maren 4 ← watched Aldous 2 Bess 0 Jory 2 Nell 0"],
      [7, "Maren 8 ← blamed Aldous 4 Bess 0 Jory 2 Nell 0"],
    ]) {
      await tab.visit(`/?village=1&commission=mercy&told=bbbmrb&page=${page}`)
      assert.equal(await check(`page ${page}'s chart`, 1280, ".name, .suspicion, .accusation"), suspicion)
    }

    // Only what can't be used may be faint.
    const inUse = "main :not(:disabled, :disabled *, a:not([href]), a:not([href]) *)"
    for (const [screen, address] of [
      ["the title page", "/?village=3"],
      ["a draft", "/?commission=twist&told=ffg&page=4"],
      ["a marked chapter", "/?commission=mercy&told=bbbbrb&marks=43&page=4"],
      ["the review", "/?village=7&commission=twist&told=gmrfbb&page=7"],
    ]) {
      await tab.visit(address)
      for (const width of [1280, 320]) await check(screen, width, inUse)
    }
  }

  for (const fault of faults) console.error(fault)
  if (faults.length > 0) process.exitCode = 1
})
