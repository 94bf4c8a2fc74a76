#!/usr/bin/env node
// With one tab, no stored photograph is replaced by another, however slow or faulty the browser is.
import assert from "node:assert/strict"
import { isDeepStrictEqual } from "node:util"
import { network, open_tab, run_tests, until } from "./support/chromium.mjs"

await run_tests({
  async "a photograph that was on its way to storage as the page was left replaces none after Back"() {
    const tab = await open_tab()
    await tab.run(async () => {
      held.add("sealing")
      await finish()
      await until(() => waiting == 1)

      // This waits with the page, and goes on as soon as it's back.
      addEventListener("pageshow", async () => {
        held.clear()
        await sleep(1000)
        localStorage.has_resumed = true
      })
    })

    // Another size makes another No. 1.
    await tab.resize(170, 100)
    await tab.visit("/?seed=7")
    await tab.run(() => finish().then(() => until(async () => (await stored())[1])))
    const before = await tab.run(() => stored())

    // The old page lingers while a new one is on its way.
    const witness = await open_tab()
    const { promise, resolve } = Promise.withResolvers()
    network.held = promise
    await tab.run(() => history.back())
    await until("the old page resumes", () => witness.run(() => localStorage.has_resumed))
    resolve()
    assert.deepEqual(await witness.run(() => stored()), before)
  },

  async "a stored photograph that the browser can't read on one visit is still there on the next"() {
    const tab = await open_tab()
    await tab.run(() => finish().then(finish).then(() => until(async () => (await stored())[2])))
    const before = await tab.run(() => stored())

    await tab.resize(170, 100)
    await tab.visit("/?seed=7&unreadable=2")
    await tab.run(() => finish())
    await until("it's stored", async () => !isDeepStrictEqual(await tab.run(() => stored()), before))
    assert.equal((await tab.run(() => stored()))[2], before[2])
    assert.deepEqual(await tab.run(() => album()), [1, 3, 4].map(n => `No. ${n} · 0 flashes`))

    await tab.visit("/?seed=7")
    assert.deepEqual(await tab.run(() => album()), [1, 2, 3, 4].map(n => `No. ${n} · 0 flashes`))
  },
})
