#!/usr/bin/env node
// Three seconds after a photograph is finished, kept or let go, it's stored or says that it isn't.
// The three seconds are counted in the page, whose timers keep their order on a busy machine.
import assert from "node:assert/strict"
import { not_stored, open_tab, run_tests, until } from "./support/chromium.mjs"

// Each photograph but the one that's exposing, as it's shown and as it's stored.
async function compare(tab) {
  const [shown, stored] = await tab.run(async () => [await album(), await stored()])
  return shown.slice(0, -1).map((seen, k) => ({
    has_note: seen.includes(not_stored),
    is_stored: stored[k + 1]?.endsWith("kept") === seen.includes("kept"),
  }))
}

async function try_holding(job) {
  const tab = await open_tab()
  await tab.run(async () => {
    await finish().then(finish).then(finish).then(() => keep(2))
    await until(async () => (await stored())[3] && (await stored())[2].endsWith("kept"))
  })

  // No. 1 is kept, No. 2 let go, No. 3 left alone, No. 4 finished, and No. 5 kept as it's exposing.
  const shown = await tab.run(async job => {
    held.add(job)
    await keep(1).then(() => keep(2)).then(finish).then(() => keep(5))
    await sleep(3000)
    return album()
  }, job)

  // Only a photograph that's just been finished has to be copied out of the GPU.
  const late = job == "copying" ? [4, 5] : [1, 2, 4, 5]
  assert.deepEqual([1, 2, 3, 4, 5, 6].filter(k => shown[k - 1].includes(not_stored)), late)

  await tab.run(() => held.clear())
  await until("all are stored, with no note", async () =>
    (await compare(tab)).every(it => it.is_stored && !it.has_note)
  )
}

const jobs = ["copying", "sealing", "storing", "reading", "writing"]

await run_tests({
  ...Object.fromEntries(jobs.map(job => [
    `whatever is held up in ${job} has the note until it's stored, and nothing else has`,
    () => try_holding(job),
  ])),

  async "the note stays if what's stored at last is an earlier choice"() {
    const tab = await open_tab()
    await tab.run(async () => {
      held.add("storing")
      await finish()
      await until(() => waiting == 1)
      await keep(1)
      await sleep(3000)
      held.add("sealing").delete("storing")
      await until(async () => (await stored())[1] && waiting == 1)
    })

    assert.deepEqual(await compare(tab), [{ has_note: true, is_stored: false }])
  },

  async "a choice has its own three seconds, however soon it follows one that was stored"() {
    const tab = await open_tab()
    const notes = await tab.run(async () => {
      await finish()
      await until(async () => (await stored())[1])
      await sleep(1500)
      held.add("sealing")
      const [early, due] = [sleep(2000), keep(1).then(() => sleep(3000))]
      return [await early.then(() => texts(".album p")), await due.then(() => texts(".album p"))]
    })

    assert.deepEqual(notes, [[], [not_stored]])
  },

  async "while another tab is stuck, a choice and a photograph have the note until they're stored"() {
    const first = await open_tab()
    await first.run(() => finish().then(finish).then(() => until(async () => (await stored())[2])))
    const second = await open_tab()
    await second.run(async () => {
      held.add("storing")
      await keep(1)
      await until(() => waiting == 1)
    })

    assert.deepEqual(await first.run(() => keep(2).then(finish).then(() => sleep(3000)).then(album)), [
      "No. 1 · 0 flashes",
      `No. 2 · 0 flashes · kept | ${not_stored}`,
      `No. 3 · 0 flashes | ${not_stored}`,
      "No. 4 · 0 flashes",
    ])

    await second.run(() => held.clear())
    await second.run(() => until(async () => (await stored())[1].endsWith("kept")))
    await second.close()
    await first.run(() => until(async () => (await stored())[3]))
    assert.deepEqual(await first.run(() => sleep(3000).then(album)), [
      "No. 1 · 0 flashes",
      "No. 2 · 0 flashes · kept",
      "No. 3 · 0 flashes",
      "No. 4 · 0 flashes",
    ])

    await first.reload()
    assert.deepEqual(await first.run(() => album()), [
      "No. 1 · 0 flashes · kept",
      "No. 2 · 0 flashes · kept",
      "No. 3 · 0 flashes",
      "No. 4 · 0 flashes",
    ])
  },
})
