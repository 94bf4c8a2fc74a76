#!/usr/bin/env node
// Every photograph that Save is pressed on is saved, however long its file takes to make.
import assert from "node:assert/strict"
import { open_tab, run_tests, take_downloads } from "./support/chromium.mjs"

// Presses Save under a photograph, and says whether it looked busy before and after.
const save = (tab, number) =>
  tab.run(async number => {
    const is_busy = () => control("Save").ariaBusy == "true"
    await open_at(number)
    const was_busy = is_busy()
    await press("Save")
    return [was_busy, is_busy()]
  }, number)

// Each photograph has a width of its own, by which its file is known.
async function save_at_random(jobs, seed) {
  const below = limit => (seed = (seed * 48271) % 2147483647) % limit
  const tab = await open_tab()
  let [photographs, saving, width] = [[{ number: 1, width: 160 }], new Set(), 160]
  for (let round = 0; round < 4; round++) {
    await tab.run(jobs => jobs.forEach(job => held.add(job)), jobs)
    for (let step = 0; step < 12; step++) {
      if (below(5) < 2) {
        await tab.resize(++width, 100)
        await tab.run(() => finish())
        photographs = [...photographs.slice(-11), { number: photographs.at(-1).number + 1, width }]
      } else {
        // The oldest is soon dropped, and the newest is still exposing.
        const chosen = photographs.at([0, -1, below(photographs.length)][below(3)])
        assert.deepEqual(await save(tab, chosen.number), [saving.has(chosen), true])
        saving.add(chosen)
      }
    }

    await tab.run(() => held.clear())
    const files = await take_downloads(saving.size)
    assert.deepEqual(
      files.map(([name, bytes]) => `${name} ${bytes.readUInt32BE(16)}`).sort(),
      [...saving].map(it => `lightning-in-the-ash-${it.number}.png ${it.width}`).sort(),
    )
    saving.clear()
  }

  assert.ok(photographs[0].number > 3, "some were dropped")
}

await run_tests({
  "each press gives the photograph that was open, while files are slow to make": () =>
    save_at_random(["encoding"], 1),

  "each press gives the photograph that was open, while the GPU is slow too": () =>
    save_at_random(["copying", "encoding"], 2),

  async "a new exposure can be saved while the lost one of its number still is"() {
    const tab = await open_tab()
    await tab.run(() => held.add("encoding"))
    await save(tab, 1)
    await tab.resize(170, 100)
    await tab.run(() => until(() => waiting == 1).then(lose_gpu))
    assert.deepEqual(await save(tab, 1), [false, true])
    await tab.run(() => held.clear())
    const files = await take_downloads(2)
    assert.deepEqual(files.map(([, bytes]) => bytes.readUInt32BE(16)).sort(), [160, 170])
  },

  async "Save on four photographs gives four files, though none has been made by the last press"() {
    const tab = await open_tab()
    const alone = []
    for (const number of [1, 2, 3, 4]) {
      // Another size makes the next one another picture.
      await tab.resize(160 + number, 100)
      await tab.run(() => finish_lit())
      await save(tab, number)
      alone.push(...await take_downloads(1))
    }

    assert.deepEqual(alone.map(([name]) => name), [1, 2, 3, 4].map(n => `lightning-in-the-ash-${n}.png`))
    assert.ok(alone.every(([, bytes]) => bytes.length > 10_000))

    await tab.run(() => held.add("encoding"))
    for (const number of [4, 3, 2, 1]) assert.deepEqual(await save(tab, number), [false, true])
    await tab.run(() => press("Close").then(() => held.clear()))
    assert.deepEqual(await take_downloads(4), alone)
  },
})
