#!/usr/bin/env node
import assert from "node:assert/strict"
import { not_stored, open_tab, run_tests } from "./support/chromium.mjs"

await run_tests({
  async "if storage is stuck as the page opens, the eruption still starts, and replaces nothing"() {
    const tab = await open_tab()
    await tab.run(() => finish().then(() => until(async () => (await stored())[1])))
    const before = await tab.run(() => stored())

    await tab.resize(170, 100)
    await tab.visit("/?seed=7&held=reading")
    await tab.run(() => held.clear())
    assert.deepEqual(
      await tab.run(() => finish().then(() => sleep(3000)).then(album)),
      [`No. 1 · 0 flashes | ${not_stored}`, "No. 2 · 0 flashes"],
    )
    assert.deepEqual(await tab.run(() => stored()), before)
  },
})
