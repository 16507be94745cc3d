#!/usr/bin/env node
// Restarts Chromium's graphics under the built site, which a page test can't do. Each picture has to
// come back just as it is on the same bowl with no restart.
import { spawn } from "node:child_process"
import { mkdtempSync, readFileSync, rmSync } from "node:fs"
import { createServer } from "node:http"
import { tmpdir } from "node:os"
import { extname, join } from "node:path"
import { setTimeout as sleep } from "node:timers/promises"

const { SITE, CHROME = "chromium", CHROME_PATH = CHROME } = process.env
const patience = 40_000

// This runs in the page, before the site's own code.
function instrument() {
  const panels = Array(48).fill({ bulge: 0, dent: 0, sag: 0, strain: 0 })
  const pot = { order: "jug", tenths: 40, clay: { panels } }
  localStorage.setItem("shelf", JSON.stringify({ pots: [["jug", pot]] }))

  // Each frame is a quarter of a second, so that the bowl goes the same way on any machine.
  const request = requestAnimationFrame
  let lastFrame, clock = 0
  window.requestAnimationFrame = draw => request(time => {
    if (time !== lastFrame) [lastFrame, clock] = [time, clock + 250]
    draw(clock)
  })

  // The mean shade of each square of 8 by 8 pixels, which is smaller than any citizen. It's read from
  // a copy, since Chromium takes a canvas off the GPU if it's read often.
  function shades(canvas) {
    const pen = new OffscreenCanvas(canvas.width, canvas.height).getContext("2d", { willReadFrequently: true })
    pen.drawImage(canvas, 0, 0)
    const { data, width, height } = pen.getImageData(0, 0, canvas.width, canvas.height)
    const sums = new Int32Array(width * height / 64)
    for (let y = 0, at = 0; y < height; y++) {
      for (let x = 0; x < width; x++, at += 4) {
        sums[(y >> 3) * (width >> 3) + (x >> 3)] += data[at] + data[at + 1] + data[at + 2]
      }
    }

    return Array.from(sums, sum => Math.round(sum / 192)).join()
  }

  let clipping
  HTMLCanvasElement.prototype.toBlob = function (done) { clipping = shades(this); done(null) }

  window.losses = 0
  document.addEventListener("contextlost", () => window.losses++, true)

  const frames = async count => { for (let n = 0; n < count; n++) await new Promise(request) }
  const click = label => [...document.querySelectorAll("button")].find(it => it.textContent.trim() === label)?.click()

  // The latest canvas of each size that a picture was printed on or from, on the page or off it.
  const inUse = new Map()
  const { drawImage } = CanvasRenderingContext2D.prototype
  CanvasRenderingContext2D.prototype.drawImage = function (source, ...place) {
    for (const canvas of [source, this.canvas]) inUse.set(`${canvas.width} by ${canvas.height}`, canvas)
    drawImage.call(this, source, ...place)
  }

  window.sizes = () => [...inUse.keys()]

  // A browser loses and restores each canvas by itself. This acts that out, a frame apart.
  window.loseAndRestore = async sizes => {
    const canvases = sizes.map(size => inUse.get(size))
    for (const event of ["contextlost", "contextrestored"]) {
      for (const canvas of canvases) {
        canvas.getContext("2d").reset()
        canvas.dispatchEvent(new Event(event))
        await frames(1)
      }
    }
  }

  // A pointer in the sky changes nothing in the picture, but has it printed again.
  window.stir = clientX => {
    const stage = document.querySelector(".stage canvas")
    stage.dispatchEvent(new PointerEvent("pointermove", { clientX, bubbles: true }))
  }

  window.wreck = () => {
    const speed = document.querySelector("[aria-label=Speed]")
    speed.value = 16
    speed.dispatchEvent(new Event("input", { bubbles: true }))
    click("Resume")
  }

  window.look = async () => {
    await frames(3)
    clipping = undefined
    click("Save the clipping")
    await frames(1)
    const canvases = [...document.querySelectorAll("canvas")]
    return {
      pictures: { ...Object.fromEntries(canvases.map(it => [it.ariaLabel, shades(it)])), clipping },
      figures: [...document.querySelectorAll(".readings dd, .count b")].map(it => it.textContent).join(" "),
    }
  }
}

const server = createServer((request, response) => {
  const path = new URL(request.url, "http://site").pathname.replace(/\/$/, "/index.html")
  const types = { ".html": "text/html", ".js": "text/javascript", ".css": "text/css" }
  try {
    const body = readFileSync(join(SITE, path))
    response.writeHead(200, { "content-type": types[extname(path)] ?? "" }).end(body)
  } catch {
    response.writeHead(404).end()
  }
}).listen(0, "127.0.0.1")

const profile = mkdtempSync(join(tmpdir(), "graphics-restart-"))
const chromium = spawn(CHROME_PATH, [
  "--headless", "--no-sandbox", "--remote-debugging-pipe", `--user-data-dir=${profile}`,
  "--use-angle=swiftshader", "--enable-unsafe-swiftshader", "--ignore-gpu-blocklist",
  "--enable-gpu-rasterization", "--disable-gpu-process-crash-limit", "--force-prefers-reduced-motion",
  "--disable-background-networking", "--window-size=1280,900",
], { stdio: ["ignore", "ignore", "ignore", "pipe", "pipe"] })
const closed = new Promise(done => chromium.on("close", done))

// DevTools' messages are JSON, and each ends with a zero byte.
const waiting = []
let unread = ""
chromium.stdio[4].setEncoding("utf8").on("data", text => {
  const messages = (unread + text).split("\0")
  unread = messages.pop()
  for (const message of messages.map(it => JSON.parse(it))) waiting[message.id - 1]?.(message)
})

function send(method, params = {}, sessionId) {
  return new Promise((resolve, reject) => {
    const id = waiting.push(({ result, error }) => error ? reject(Error(`${method}: ${error.message}`)) : resolve(result))
    chromium.stdio[3].write(JSON.stringify({ id, method, params, sessionId }) + "\0")
    setTimeout(() => reject(Error(`${method} got no answer`)), patience).unref()
  })
}

// Opens bowl 7, and gives a function that evaluates an expression there.
async function open() {
  const { targetId } = await send("Target.createTarget", { url: "about:blank" })
  const { sessionId } = await send("Target.attachToTarget", { targetId, flatten: true })
  await send("Page.enable", {}, sessionId)
  await send("Page.addScriptToEvaluateOnNewDocument", { source: `(${instrument})()` }, sessionId)
  await send("Page.navigate", { url: `http://127.0.0.1:${server.address().port}/?bowl=7` }, sessionId)
  const page = async expression => {
    const answer = await send("Runtime.evaluate", { expression, awaitPromise: true, returnByValue: true }, sessionId)
    if (answer.exceptionDetails) throw Error(`${expression}: ${answer.result.description}`)
    return answer.result.value
  }

  await until("the pot is on the shelf", () => page("!!document.querySelector('.shelf canvas')"))
  return page
}

async function until(what, isSo, explain = () => "") {
  const deadline = Date.now() + patience
  while (!await isSo()) {
    if (Date.now() > deadline) throw Error(`It never came true that ${what}. ${explain()}`)
    await sleep(100)
  }
}

async function wreck(page) {
  await page("wreck()")
  await until("the paper is out", () => page("!!document.querySelector('#evidence')"))
}

async function restartGraphics(page) {
  const losses = await page("losses")
  await send("Browser.crashGpuProcess")
  await until("a canvas was lost", async () => await page("losses") > losses)
}

// When the citizens' sheet is drawn a second time, Chromium shades their edges up to 2 in 255 apart.
function isAlike(seen = "", whole) {
  const shades = seen.split(",")
  return whole.split(",").every((shade, at) => Math.abs(shade - shades[at]) <= 2)
}

async function expectWhole(what, page, whole) {
  let spoiled
  await until(`${what} is whole`, async () => {
    const { pictures, figures } = await page("look()")
    if (figures !== whole.figures) throw Error(`The page says ${figures}, and not ${whole.figures}.`)
    spoiled = Object.keys(whole.pictures).filter(name => !isAlike(pictures[name], whole.pictures[name]))
    return spoiled.length === 0
  }, () => `These differ: ${spoiled.join("; ")}.`)
  console.log(`whole: ${what}`)
}

try {
  const first = await open()
  const paused = await first("look()")
  await wreck(first)
  const paper = await first("look()")
  if (!paper.pictures.clipping) throw Error("No clipping was cut out.")

  const sizes = await first("sizes()")
  for (const last of sizes) {
    await first(`loseAndRestore(${JSON.stringify([...sizes.filter(size => size !== last), last])})`)
    await expectWhole(`the paper, with the canvas of ${last} restored last`, first, paper)
  }

  const page = await open()
  await expectWhole("the page before any restart", page, paused)
  for (const [index, size] of (await page("sizes()")).entries()) {
    await page(`loseAndRestore(["${size}"]).then(() => stir(${400 + index}))`)
    await expectWhole(`the paused page, with only the canvas of ${size} lost`, page, paused)
  }

  await restartGraphics(page)
  await expectWhole("the paused page, with nothing pressed", page, paused)
  await wreck(page)
  await expectWhole("a paper that came out after a restart", page, paper)
  await restartGraphics(page)
  await expectWhole("a paper that was open during a restart", page, paper)

  const running = await open()
  await running("look()")
  await Promise.all([wreck(running), restartGraphics(running)])
  await expectWhole("the paper of a bowl that was turning during a restart", running, paper)
} finally {
  chromium.kill()
  await closed
  server.close()
  rmSync(profile, { recursive: true, force: true, maxRetries: 10 })
}
