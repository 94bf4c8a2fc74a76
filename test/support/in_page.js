// Runs in each page before the page's own script, and has what the scripts do and see there.

const sleep = ms => new Promise(resolve => setTimeout(resolve, ms))

async function until(is_so) {
  while (!(await is_so())) await sleep(20)
}

// The storm stands still, so that no bolt comes and the film winds on only when it's asked to.
// Drawing in software is slow, so nothing is drawn unless that's asked for.
let is_drawing = false
{
  const request_frame = requestAnimationFrame
  window.requestAnimationFrame = show => request_frame(() => show(0))
  const real = GPURenderPassEncoder.prototype.draw
  GPURenderPassEncoder.prototype.draw = function (...values) {
    if (is_drawing) real.apply(this, values)
  }
}

let device
{
  const real = GPUAdapter.prototype.requestDevice
  GPUAdapter.prototype.requestDevice = async function (...values) {
    return (device = await real.apply(this, values))
  }
}

async function lose_gpu() {
  device.destroy()
  await until(() => !corner())
  await until(corner)
}

// Holding up the browser's work.

// The address can hold a job from the start, as in `&held=reading`.
const query = new URLSearchParams(location.search)
const held = new Set(query.getAll("held"))
let waiting = 0

async function wait_while_held(job) {
  waiting += 1
  await until(() => !held.has(job))
  waiting -= 1
}

function let_hold(job, type, method) {
  const real = type.prototype[method]
  type.prototype[method] = async function (...values) {
    const result = await real.apply(this, values)
    if (held.has(job)) await wait_while_held(job)
    return result
  }
}

let_hold("copying", GPUBuffer, "mapAsync")
let_hold("sealing", SubtleCrypto, "digest")
let_hold("encoding", OffscreenCanvas, "convertToBlob")

// A tab that's held here has its turn to store, and has stopped just as it began.
{
  const real = LockManager.prototype.request
  LockManager.prototype.request = function (...values) {
    const work = values.pop()
    return real.call(this, ...values, lock => wait_while_held("storing").then(() => work(lock)))
  }
}

// A transaction that won't end gets in just ahead of the page's own.
{
  const real = IDBDatabase.prototype.transaction
  IDBDatabase.prototype.transaction = function (stores, mode, ...rest) {
    const job = mode == "readwrite" ? "writing" : "reading"
    if (held.has(job)) {
      const files = real.call(this, "files", "readwrite").objectStore("files")
      const linger = () => { if (held.has(job)) files.count().onsuccess = linger }
      linger()
    }

    return real.call(this, stores, mode, ...rest)
  }
}

// The browser can't read the stored photograph whose number is in the address, as in `&unreadable=2`.
{
  const number = query.get("unreadable")
  const real = Blob.prototype.arrayBuffer
  Blob.prototype.arrayBuffer = async function () {
    const bytes = await real.call(this)
    if (this instanceof File && new TextDecoder().decode(bytes).includes(`"number":${number},`)) {
      throw new DOMException("", "NotReadableError")
    }

    return bytes
  }
}

// Using the page.

const texts = selector => [...document.querySelectorAll(selector)].map(found => found.textContent)
const corner = () => texts(".corner span")[0]
const caption = () => texts(".album h2")[0]
const number_in = text => Number(text.split(" ")[1])

const control = label =>
  [...document.querySelectorAll("button, label")].find(
    found => (found.ariaLabel ?? found.textContent.trim()) == label
  )

async function press(label) {
  control(label).click()
  await sleep(0)
}

async function open_at(number) {
  if (!caption()) await press("Open the album")
  while (number_in(caption()) != number) {
    await press(number_in(caption()) > number ? "Earlier" : "Later")
  }
}

async function finish() {
  const before = number_in(corner())
  await open_at(before)
  await press("New exposure")
  await until(() => number_in(corner()) > before)
}

// Gives the photograph a frame of light first.
async function finish_lit() {
  is_drawing = true
  await new Promise(requestAnimationFrame)
  is_drawing = false
  await finish()
}

async function keep(number) {
  await open_at(number)
  await press("Keep")
}

// Each photograph's caption, and then its notes.
async function album() {
  const seen = []
  for (await open_at(number_in(corner())); ; await press("Earlier")) {
    seen.unshift([caption(), ...texts(".album p")].join(" | "))
    if (control("Earlier").disabled) return seen
  }
}

// Looking at storage.

const answer = request => new Promise(resolve => (request.onsuccess = () => resolve(request.result)))

async function open_database() {
  const [{ name }] = await indexedDB.databases()
  return answer(indexedDB.open(name))
}

// The seal of each stored photograph, by its number, followed by " kept" if it's marked so.
async function stored() {
  const database = await open_database()
  const files = await answer(database.transaction("files").objectStore("files").getAll())
  database.close()
  const seals = {}
  for (const { key, name, body } of files) {
    const seal = (await new Response(body).bytes()).slice(0, 32).join()
    seals[key.split("/")[1]] = name.startsWith("kept") ? `${seal} kept` : seal
  }

  return seals
}
