#!/usr/bin/env node
// Three seconds after a photograph is finished, kept or let go, it's stored or says that it isn't.
// The three seconds are counted in the page, whose timers keep their order on a busy machine.
import assert from "node:assert/strict"
import { not_stored, open_tab, run_tests } from "./support/chromium.mjs"

await run_tests({
  async "while another tab is stuck, a choice and a photograph have the note until they're stored"() {
    const first = await open_tab()
    await first.run(() => finish().then(finish).then(() => until(async () => (await stored())[2])))
    const second = await open_tab()
    await second.run(async () => {
      held.add("storing")
      await keep(1)
      await until(() => waiting == 1)
    })

    assert.deepEqual(await first.run(() => keep(2).then(finish).then(() => sleep(3000)).then(album)), [
      "No. 1 · 0 flashes",
      `No. 2 · 0 flashes · kept | ${not_stored}`,
      `No. 3 · 0 flashes | ${not_stored}`,
      "No. 4 · 0 flashes",
    ])

    await second.run(() => held.clear())
    await second.run(() => until(async () => (await stored())[1].endsWith("kept")))
    await second.close()
    await first.run(() => until(async () => (await stored())[3]))
    assert.deepEqual(await first.run(() => sleep(3000).then(album)), [
      "No. 1 · 0 flashes",
      "No. 2 · 0 flashes · kept",
      "No. 3 · 0 flashes",
      "No. 4 · 0 flashes",
    ])

    await first.reload()
    assert.deepEqual(await first.run(() => album()), [
      "No. 1 · 0 flashes · kept",
      "No. 2 · 0 flashes · kept",
      "No. 3 · 0 flashes",
      "No. 4 · 0 flashes",
    ])
  },
})
