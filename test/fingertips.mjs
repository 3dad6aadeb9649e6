#!/usr/bin/env node
// Touches the built page with fingertips of real widths, which a page test can't give. Chromium
// hands such a touch to any button that the fingertip overlaps, wherever it's centered.
import assert from "node:assert/strict"
import { with_phone } from "./support/chromium.mjs"
import { button, handle } from "./support/selectors.mjs"

const sideways = [[667, 320], [844, 340], [844, 390]]

const wires = tab => tab.ask(() => [...document.querySelectorAll(".wire")].map(it => it.getAttribute("d")))

async function drag(tab, from, to, width) {
  await tab.touch("touchStart", [from], width)
  await tab.touch("touchMove", [to], width)
  await tab.touch("touchEnd")
}

async function every_handle_bends_its_own_slide(tab) {
  for (const size of sideways) for (const width of [28, 40]) {
    await tab.open(...size)
    const unbent = await wires(tab)
    for (let slide = 1; slide <= 9; slide++) for (const name of ["upper", "lower"]) {
      const where = `slide ${slide}'s ${name} handle, at ${size.join(" by ")}, with ${width} px`
      const from = await tab.middle(handle(slide, name))
      await drag(tab, from, { x: from.x, y: from.y + 25 }, width)
      assert.equal(await tab.count(".rider"), 0, `a bead was flicked by ${where}`)
      const bent = (await wires(tab)).flatMap((wire, index) => wire === unbent[index] ? [] : [index + 1])
      assert.deepEqual(bent, [slide], `slides [${bent}] were bent by ${where}`)
      assert.equal(await tab.count(".welcome"), 1, `the game was begun by ${where}`)
      if (size[1] === 340 && slide === 1 && name === "upper") {
        assert.equal((await tab.texts(".trip"))[0], "3.6 s")
      }

      await tab.ask(() => document.querySelector(".undo").click())
    }
  }
}

async function a_button_flicks_as_the_finger_comes_down(tab) {
  for (const size of sideways) for (const width of [28, 40]) {
    await tab.open(...size)
    await tab.touch("touchStart", [await tab.middle(button(1))], width)
    assert.equal(await tab.count(".ember .silver.locked"), 2)
    await tab.touch("touchEnd")
    assert.equal(await tab.count(".rider"), 1)
  }
}

async function a_fingertip_that_only_overlaps_a_button_still_presses_it(tab) {
  await tab.open(844, 340)
  const { x, y } = await tab.middle(button(3))
  await tab.touch("touchStart", [{ x, y: y - 10 }])
  assert.equal(await tab.count(".ember .copper.locked"), 2)
  await tab.touch("touchEnd")
  assert.equal(await tab.count(".rider"), 1)
}

async function a_screen_reader_can_click_a_button_after_a_tap(tab) {
  await tab.open(844, 340)
  await tab.touch("touchStart", [await tab.middle(button(1))])
  await tab.touch("touchEnd")
  await tab.ask(it => document.querySelector(it).dispatchEvent(new MouseEvent("click", { bubbles: true })), button(1))
  assert.equal(await tab.count(".rider"), 2)
}

async function the_front_bead_can_be_dragged(tab) {
  for (const best of [0, 1235]) {
    await tab.ask(gentle => localStorage.setItem("best-scores", JSON.stringify({ by_pace: { gentle } })), best)
    for (const size of [[320, 520], [375, 553], [360, 640], [390, 664], ...sideways]) {
      await tab.open(...size)
      await drag(tab, await tab.middle(".front"), await tab.middle(".ember .gold .wire"), 28)
      assert.equal(await tab.count(".ember .gold.locked"), 2, `at ${size.join(" by ")}`)
      assert.equal(await tab.count(".rider"), 1)
    }
  }
}

await with_phone(process.env.SITE, async tab => {
  await every_handle_bends_its_own_slide(tab)
  await a_button_flicks_as_the_finger_comes_down(tab)
  await a_fingertip_that_only_overlaps_a_button_still_presses_it(tab)
  await a_screen_reader_can_click_a_button_after_a_tap(tab)
  await the_front_bead_can_be_dragged(tab)
})
