// Serves the built site and opens it in Chromium, for the scripts in test/. A page test's clock is
// simulated, so only they can time the page.
import assert from 'node:assert/strict'
import { spawn } from 'node:child_process'
import { once } from 'node:events'
import fs from 'node:fs'
import http from 'node:http'
import net from 'node:net'
import os from 'node:os'
import path from 'node:path'
import { setTimeout as sleep } from 'node:timers/promises'

// The scripts start together, and would slow each other down. So they take turns at holding a name,
// which Linux frees when its holder ends.
while (process.platform === 'linux') {
  const lock = net.createServer().unref().listen('\0slow-requests-timing')
  const refusal = await once(lock, 'listening').then(() => null, error => error)
  if (refusal?.code !== 'EADDRINUSE') break
  await sleep(200)
}

const folder = fs.mkdtempSync(path.join(os.tmpdir(), 'slow-requests-'))

const types = { '.html': 'text/html', '.js': 'text/javascript', '.svg': 'image/svg+xml' }
const server = http.createServer((request, response) => {
  const name = request.url === '/' ? 'index.html' : request.url
  fs.readFile(path.join(process.env.SITE, name), (missing, body) => {
    response.writeHead(missing ? 404 : 200, { 'content-type': types[path.extname(name)] ?? '' })
    response.end(body)
  })
})
await once(server.listen(0, '127.0.0.1'), 'listening')
const origin = `http://127.0.0.1:${server.address().port}`

// Chromium's sandbox doesn't start for root.
const flags = ['--headless', '--remote-debugging-pipe', '--window-size=1366,900']
if (process.getuid() === 0) flags.push('--no-sandbox')
const chromium = spawn(
  process.env.CHROME_PATH ?? process.env.CHROME ?? 'chromium',
  [...flags, `--user-data-dir=${folder}/profile`],
  { stdio: ['ignore', 'ignore', 'ignore', 'pipe', 'pipe'], timeout: 180_000 },
)

// The DevTools protocol sends JSON, with a zero after each message.
const replies = []
export const sent = []
let sessionId, unread = ''
chromium.stdio[4].setEncoding('utf8').on('data', data => {
  const messages = (unread + data).split('\0')
  unread = messages.pop()
  for (const { id, result, method, params } of messages.map(text => JSON.parse(text))) {
    if (id) replies[id - 1](result)
    if (method === 'Network.requestWillBeSent') sent.push(params.request.url)
    if (method === 'Network.webSocketCreated') sent.push(params.url)
  }
})

const exited = once(chromium, 'exit')
export const send = (method, params) => Promise.race([
  new Promise(reply => {
    const id = replies.push(reply)
    chromium.stdio[3].write(JSON.stringify({ id, method, params, sessionId }) + '\0')
  }),
  exited.then(() => assert.fail('Chromium ended')),
])

export const evaluate = async expression =>
  (await send('Runtime.evaluate', { expression, awaitPromise: true, returnByValue: true }))?.result.value
export const texts = selector =>
  evaluate(`[...document.querySelectorAll('${selector}')].map(it => it.textContent)`)
const nextFrame = () => evaluate('new Promise(done => requestAnimationFrame(() => setTimeout(done)))')

export async function until(selector, text) {
  for (const start = performance.now(); ;) {
    await nextFrame()
    const found = await texts(selector)
    if (found?.includes(text)) return
    assert(performance.now() - start < 60_000, `${selector} should read "${text}", and has "${found}"`)
  }
}

export async function within(limit, what, work) {
  const start = performance.now()
  await work()
  const ms = Math.round(performance.now() - start)
  console.log(`${what} took ${ms} ms`)
  assert(ms < limit, `${what} should take under ${limit} ms`)
  return ms
}

async function mouse(type, column, row) {
  const map = await evaluate('document.querySelector("#map").getBoundingClientRect().toJSON()')
  const [x, y] = [map.x + (column + 0.5) * map.width / 120, map.y + (34.5 - row) * map.height / 35]
  await send('Input.dispatchMouseEvent', { type, x, y, button: 'left', clickCount: 1 })
}

// Drags from one corner to the other, and allows the page a second to show `text`.
export async function drawBox([left, right, bottom, top], selector, text) {
  await mouse('mousePressed', left, bottom)
  await within(1000, `A box of ${text}`, async () => {
    await mouse('mouseMoved', right, top)
    await mouse('mouseReleased', right, top)
    await until(selector, text)
  })
}

export function save(name, contents) {
  const file = path.join(folder, name)
  fs.writeFileSync(file, contents)
  return file
}

export async function choose(file) {
  const { result } = await send('Runtime.evaluate', { expression: 'document.querySelector("[type=file]")' })
  await send('DOM.setFileInputFiles', { objectId: result.objectId, files: [file] })
}

// Runs `steps` on the first screen, and then tidies up.
export async function onPage(steps) {
  try {
    const { targetId } = await send('Target.createTarget', { url: origin })
    sessionId = (await send('Target.attachToTarget', { targetId, flatten: true })).sessionId
    await send('Network.enable')
    await send('Browser.grantPermissions', { permissions: ['clipboardReadWrite', 'clipboardSanitizedWrite'] })
    await until('.showing', 'All 21,453 requests')
    await steps()
  } finally {
    chromium.kill()
    await exited
    server.close().closeAllConnections()
    fs.rmSync(folder, { recursive: true, force: true, maxRetries: 10 })
  }
}
