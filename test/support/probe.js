// What a script uses in the page. The game's clock moves only in `play`, so that two pictures of one
// moment can be compared, however slow the machine is.
{
  const nextFrame = window.requestAnimationFrame.bind(window)
  let clock = 0
  let kept = null
  window.requestAnimationFrame = (callback) => nextFrame(() => callback(clock))

  // Every canvas that the game has drawn on, whether or not it's on the page.
  const canvases = new Set()
  const getContext = HTMLCanvasElement.prototype.getContext
  HTMLCanvasElement.prototype.getContext = function (...options) {
    canvases.add(this)
    return getContext.apply(this, options)
  }

  const shown = () => document.querySelector("canvas")

  // This reads a copy, since a canvas that's read from is moved off the GPU.
  function pixels() {
    const { width, height } = shown()
    const pen = new OffscreenCanvas(width, height).getContext("2d", { willReadFrequently: true })
    pen.drawImage(shown(), 0, 0)
    return pen.getImageData(0, 0, width, height).data
  }

  window.probe = {
    async frames(count) {
      for (let i = 0; i < count; i++) await new Promise(nextFrame)
    },

    async play(tenthsOfASecond) {
      for (let i = 0; i < tenthsOfASecond; i++) {
        clock += 100
        await probe.frames(1)
      }
    },

    async click(label) {
      const buttons = [...document.querySelectorAll("button")]
      buttons.find((it) => (it.ariaLabel ?? it.textContent).trim() == label).click()
      await probe.frames(2)
    },

    async choose(label) {
      while (!document.querySelector(".place")) await probe.frames(1)
      document.querySelector(".place").click()
      await probe.frames(2)
      await probe.click(label)
    },

    async aim(angle, power) {
      for (const [label, value] of [["Angle", angle], ["Power", power]]) {
        const slider = document.querySelector(`[aria-label=${label}]`)
        slider.value = value
        slider.dispatchEvent(new Event("input", { bubbles: true }))
        await probe.frames(2)
      }
    },

    // All that the page says, with what's in its fields and which buttons are off.
    words: () => [
      document.body.innerText,
      [...document.querySelectorAll("input, select, button")].map((it) => [it.value, it.disabled]),
    ],

    // Keeps the picture, and gets ready to hear of the browser giving the canvas back.
    keepPicture() {
      kept = pixels()
      probe.restored = new Promise((done) => shown().addEventListener("contextrestored", done))
      if (kept.some((value, i) => i % 4 == 3 && value == 0)) throw Error("The picture has holes.")
    },

    changedValues: () => pixels().reduce((count, value, i) => count + (value != kept[i]), 0),

    // Does what a reset does, to just one canvas, counting back from the newest. The page's own
    // canvas is the oldest, so it's given as null.
    async wipe(age) {
      const canvas = age === null ? shown() : [...canvases].at(-1 - age)
      canvas.dispatchEvent(new Event("contextlost"))

      // Unless its size changes, Chromium goes on drawing from a copy of what it had.
      canvas.width += 1
      canvas.width -= 1
      await probe.frames(1)
      canvas.dispatchEvent(new Event("contextrestored"))
      await probe.frames(3)
    },

    canvasCount: () => canvases.size,
  }
}
