#!/usr/bin/env node
// Every photograph that Save is pressed on is saved, however long its file takes to make.
import assert from "node:assert/strict"
import { open_tab, run_tests, take_downloads } from "./support/chromium.mjs"

// Presses Save under a photograph, and says whether it looked busy before and after.
const save = (tab, number) =>
  tab.run(async number => {
    const is_busy = () => control("Save").ariaBusy == "true"
    await open_at(number)
    const was_busy = is_busy()
    await press("Save")
    return [was_busy, is_busy()]
  }, number)

await run_tests({
  async "Save on four photographs gives four files, though none has been made by the last press"() {
    const tab = await open_tab()
    const alone = []
    for (const number of [1, 2, 3, 4]) {
      // Another size makes the next one another picture.
      await tab.resize(160 + number, 100)
      await tab.run(() => finish_lit())
      await save(tab, number)
      alone.push(...await take_downloads(1))
    }

    assert.deepEqual(alone.map(([name]) => name), [1, 2, 3, 4].map(n => `lightning-in-the-ash-${n}.png`))
    assert.ok(alone.every(([, bytes]) => bytes.length > 10_000))

    await tab.run(() => held.add("encoding"))
    for (const number of [4, 3, 2, 1]) assert.deepEqual(await save(tab, number), [false, true])
    await tab.run(() => press("Close").then(() => held.clear()))
    assert.deepEqual(await take_downloads(4), alone)
  },
})
