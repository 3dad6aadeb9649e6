#!/usr/bin/env node
// A touch acts on whatever is at its center, however wide the finger and whatever else it overlaps.
import assert from "node:assert/strict"
import { with_phone } from "./support/chromium.mjs"
import { button, handle } from "./support/selectors.mjs"

// The center, and two rings around it.
function around({ x, y }, radius) {
  const ring = share => [0, 1, 2, 3, 4, 5].map(sixth => ({
    x: x + share * radius * Math.sin(sixth * Math.PI / 3),
    y: y + share * radius * Math.cos(sixth * Math.PI / 3),
  }))
  return [{ x, y }, ...ring(0.5), ...ring(0.95)]
}

const radius_of = (tab, selector) => tab.ask(it => document.querySelector(it).getBoundingClientRect().height / 2, selector)
const gripped = tab => tab.ask(() => document.querySelector(".gripped")?.getAttribute("aria-label"))
const hover = (tab, place) => tab.send("Input.dispatchMouseEvent", { type: "mouseMoved", ...place })

// The mouse says what's right, wherever it finds a handle.
async function a_finger_holds_what_a_mouse_would(tab) {
  const widths = [2, 28, 40, 80]
  let touches = 0
  for (const size of [[667, 320], [844, 390], [320, 520]]) for (const is_puzzle of [false, true]) {
    await tab.open(...size)
    if (is_puzzle) await tab.ask(() => document.querySelector(".puzzles").click())
    for (const name of ["silver.upper", "silver.lower", "copper.upper"]) {
      const reach = `.handle.${name} .reach`
      for (const place of around(await tab.middle(reach), await radius_of(tab, reach))) {
        const width = widths[touches++ % widths.length]
        const where = `${width} px at ${JSON.stringify(place)}, in ${size.join(" by ")}`
        await hover(tab, place)
        const wanted = await gripped(tab)
        if (!wanted) continue
        await hover(tab, { x: 1, y: 1 })
        await tab.touch("touchStart", [place], width)
        assert.equal(await gripped(tab), wanted, `no hold on ${wanted} with ${where}`)
        await tab.touch("touchEnd")
        assert.equal(await tab.count(".rider"), 0, `a bead was flicked by ${where}`)
        assert.equal(await tab.count(".slide-button:focus"), 0, `a button was focused by ${where}`)
      }
    }
  }
}

// A first finger on the handle below the button makes a second one of the next.
async function a_finger_anywhere_on_a_button_flicks_onto_its_slide(tab) {
  for (const is_second of [false, true]) for (const slide of [1, 5]) for (const turn of [0, 7, 8, 9, 10, 11, 12]) {
    await tab.open(667, 320)
    const place = around(await tab.middle(button(slide)), await radius_of(tab, button(slide)) - 1)[turn]
    const first = is_second ? [await tab.middle(handle(slide, "upper"))] : []
    if (is_second) await tab.touch("touchStart", first, 40)
    await tab.touch("touchStart", [...first, place], 40)
    assert.equal(await tab.count(`${handle(slide, "upper")}.locked`), 1, `slide ${slide}, at ${JSON.stringify(place)}`)
    await tab.touch("touchEnd")
    assert.equal(await tab.count(".rider"), 1)
  }
}

async function a_finger_anywhere_on_the_front_bead_picks_it_up(tab) {
  await tab.open(667, 320)
  for (const place of around(await tab.middle(".spotlight"), await radius_of(tab, ".spotlight"))) {
    await tab.touch("touchStart", [place], 40)
    assert.equal(await tab.count(".carried"), 1, `no bead was picked up at ${JSON.stringify(place)}`)
    await tab.touch("touchEnd")
    assert.equal(await tab.count(".rider"), 0)
  }
}

await with_phone(process.env.SITE, async tab => {
  await a_finger_holds_what_a_mouse_would(tab)
  await a_finger_anywhere_on_a_button_flicks_onto_its_slide(tab)
  await a_finger_anywhere_on_the_front_bead_picks_it_up(tab)
})
