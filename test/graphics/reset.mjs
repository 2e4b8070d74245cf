// Restarts Chromium's GPU process under the game, and compares the whole window before and after.
import { withTheSite } from "./chromium.mjs"

// In the page, the frames' clock stands still unless `pass` moves it, by a quarter second a frame.
// So a screen looks the same for as long as it's left alone, and a walk is the same on any machine.
function prepare() {
  const request = requestAnimationFrame.bind(window)
  const nextFrame = () => new Promise(request)
  window.now = 0
  window.requestAnimationFrame = callback => request(() => callback(now))
  window.pass = async seconds => {
    for (let frame = 0; frame < 3; frame++) await nextFrame()
    for (let frame = 0; frame < seconds * 4; frame++) {
      now += 250
      await nextFrame()
    }

    await nextFrame()
  }

  window.lost = window.restored = 0
  addEventListener("contextlost", () => window.lost++, true)
  addEventListener("contextrestored", () => window.restored++, true)
  window.until = async (isDone, what) => {
    for (let tries = 0; !isDone(); tries++) {
      if (tries === 600) throw Error(`gave up waiting for ${what}`)
      await new Promise(resolve => setTimeout(resolve, 50))
    }
  }
}

// In the page, counts the pixels that are plainly different in two pictures.
async function countChanges(...pictures) {
  const [before, after] = await Promise.all(pictures.map(async base64 => {
    const bytes = Uint8Array.from(atob(base64), letter => letter.charCodeAt(0))
    const image = await createImageBitmap(new Blob([bytes]))
    const pen =
      new OffscreenCanvas(image.width, image.height).getContext("2d", { willReadFrequently: true })
    pen.drawImage(image, 0, 0)
    return pen.getImageData(0, 0, image.width, image.height).data
  }))

  let count = 0
  for (let at = 0; at < before.length; at += 4) {
    if ([0, 1, 2].some(part => Math.abs(before[at + part] - after[at + part]) > 16)) count++
  }

  return count
}

await withTheSite(prepare, async ({ browser, page, run, resize }) => {
  const pass = seconds => run(seconds => pass(seconds), seconds)
  const key = (type, key, code) => page("Input.dispatchKeyEvent", { type, key, code })

  async function hold(name, seconds, code = name) {
    await key("keyDown", name, code)
    await pass(seconds)
    await key("keyUp", name, code)
  }

  const click = label => run(async label => {
    const find = () => [...document.querySelectorAll("button")].find(it => (it.ariaLabel ?? it.innerText).includes(label))
    await until(find, label)
    find().click()
  }, label)

  async function look() {
    await pass(0)
    await run(() => Promise.allSettled(document.getAnimations().map(it => it.finished)))
    return (await page("Page.captureScreenshot")).data
  }

  async function expectToSee(picture, what) {
    const changes = await run(countChanges, picture, await look())
    console.log(`${what}: ${changes} pixels changed`)
    if (changes > 0) process.exitCode = 1
  }

  async function survivesAReset(what) {
    const before = await look()
    await run(() => { lost = restored = 0 })
    await browser("Browser.crashGpuProcess")
    await run(() => until(() => restored > 0 && restored >= lost, "the canvases to be restored"))
    await new Promise(resolve => setTimeout(resolve, 1000))
    await expectToSee(before, what)
  }

  await resize(390, 800)
  await click("The Wide Lane")
  await survivesAReset("the title")
  await click("Set out")
  await hold("ArrowRight", 2)
  await survivesAReset("a trip")
  await click("Pause")
  await survivesAReset("its pause")

  // A GPU in software draws a small window sooner.
  await resize(160, 120)
  await hold("r", 0, "KeyR")
  await hold("ArrowRight", 9.75)
  await hold("ArrowUp", 6)
  await hold("ArrowRight", 13)
  await resize(390, 800)
  await hold("k", 0, "KeyK")

  // The map is finished four seconds after it appears.
  await run(() => { now += 5000 })
  await click("Tumbo")
  await survivesAReset("the map, with Tumbo picked out")

  // What's out of sight during a reset has to come back too. A wide window hides the map's key.
  const map = await look()
  await resize(1280, 720)
  await survivesAReset("the map in a wide window")
  await resize(390, 800)
  await expectToSee(map, "the map's key, which was hidden")

  // The ground was painted before those resets, and is painted afresh for another night.
  await click("Try again")
  const kept = await look()
  for (const label of ["Pause", "Choose a night", "Melon Row", "The Wide Lane", "Set out"]) {
    await click(label)
    await pass(0)
  }

  await expectToSee(kept, "the ground, which was kept while the map showed")
})
