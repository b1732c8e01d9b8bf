#!/usr/bin/env node
// Opens the largest file in the built site, in Chromium. A page test's clock is simulated, so only
// this can time it. It also watches all that the page sends and saves.
import assert from 'node:assert/strict'
import { spawn } from 'node:child_process'
import { once } from 'node:events'
import fs from 'node:fs'
import http from 'node:http'
import os from 'node:os'
import path from 'node:path'

const folder = fs.mkdtempSync(path.join(os.tmpdir(), 'largest-file-'))
const file = path.join(folder, 'largest.csv')
const rows = Array.from({ length: 100_000 }, (_, i) => [
  new Date(Date.UTC(2027, 0, 8, 14, 0, Math.floor(i / 14))).toISOString(),
  i >= 50_000 && i % 100 === 0 ? 3000 : 100,
  `v${i % 7}`,
  `r${i % 11}`,
  i % 50 === 0 ? 'big' : `c${i % 4999}`,
  `/e${i % 301}`,
])
fs.writeFileSync(file, ['time,ms,version,region,customer,endpoint', ...rows].join('\n'))

const types = { '.html': 'text/html', '.js': 'text/javascript', '.svg': 'image/svg+xml' }
const server = http.createServer((request, response) => {
  const name = request.url === '/' ? 'index.html' : request.url
  fs.readFile(path.join(process.env.SITE, name), (missing, body) => {
    response.writeHead(missing ? 404 : 200, { 'content-type': types[path.extname(name)] ?? '' })
    response.end(body)
  })
})
await once(server.listen(0, '127.0.0.1'), 'listening')
const origin = `http://127.0.0.1:${server.address().port}`

// Chromium's sandbox doesn't start for root.
const flags = ['--headless', '--remote-debugging-pipe', '--window-size=1366,900']
if (process.getuid() === 0) flags.push('--no-sandbox')
const chromium = spawn(
  process.env.CHROME_PATH ?? process.env.CHROME ?? 'chromium',
  [...flags, `--user-data-dir=${folder}/profile`],
  { stdio: ['ignore', 'ignore', 'ignore', 'pipe', 'pipe'], timeout: 60_000 },
)

// The DevTools protocol sends JSON, with a zero after each message.
const replies = [], sent = []
let sessionId, unread = ''
chromium.stdio[4].setEncoding('utf8').on('data', data => {
  const messages = (unread + data).split('\0')
  unread = messages.pop()
  for (const { id, result, method, params } of messages.map(text => JSON.parse(text))) {
    if (id) replies[id - 1](result)
    if (method === 'Network.requestWillBeSent') sent.push(params.request.url)
    if (method === 'Network.webSocketCreated') sent.push(params.url)
  }
})

const exited = once(chromium, 'exit')
const send = (method, params) => Promise.race([
  new Promise(reply => {
    const id = replies.push(reply)
    chromium.stdio[3].write(JSON.stringify({ id, method, params, sessionId }) + '\0')
  }),
  exited.then(() => assert.fail('Chromium ended')),
])

const evaluate = async expression =>
  (await send('Runtime.evaluate', { expression, awaitPromise: true, returnByValue: true }))?.result.value
const texts = selector =>
  evaluate(`[...document.querySelectorAll('${selector}')].map(it => it.textContent)`)
const nextFrame = () => evaluate('new Promise(done => requestAnimationFrame(() => setTimeout(done)))')

async function until(selector, text) {
  do await nextFrame(); while (!(await texts(selector))?.includes(text))
}

async function within(limit, what, work) {
  const start = performance.now()
  await work()
  const ms = Math.round(performance.now() - start)
  console.log(`${what} took ${ms} ms`)
  assert(ms < limit, `${what} should take under ${limit} ms`)
}

async function mouse(type, column, row) {
  const map = await evaluate('document.querySelector("#map").getBoundingClientRect().toJSON()')
  const [x, y] = [map.x + (column + 0.5) * map.width / 120, map.y + (34.5 - row) * map.height / 35]
  await send('Input.dispatchMouseEvent', { type, x, y, button: 'left', clickCount: 1 })
}

async function drawBox(left, right, bottom, top, count) {
  await mouse('mousePressed', left, bottom)
  await within(1000, `A box of ${count}`, async () => {
    await mouse('mouseMoved', right, top)
    await mouse('mouseReleased', right, top)
    await until('.outline span', `${count} requests`)
  })
}

async function pinCustomer(name, counts) {
  await evaluate('document.querySelector(".chart-customer input").focus()')
  await send('Input.insertText', { text: name })
  await within(1000, `Pinning ${name}`, async () => {
    await send('Input.dispatchKeyEvent', { type: 'keyDown', key: 'Enter', text: '\r' })
    await until('.pinned .counts', counts)
  })
  await evaluate('scrollTo(0, 0)')
}

try {
  const { targetId } = await send('Target.createTarget', { url: origin })
  sessionId = (await send('Target.attachToTarget', { targetId, flatten: true })).sessionId
  await send('Network.enable')
  await until('.showing', 'All 21,453 requests')

  const { result } = await send('Runtime.evaluate', { expression: 'document.querySelector("[type=file]")' })
  await within(10_000, 'Opening', async () => {
    await send('DOM.setFileInputFiles', { objectId: result.objectId, files: [file] })
    await until('.showing', 'All 100,000 requests')
  })

  await pinCustomer('c4998', '20 of 100,000')
  assert.deepEqual(await texts('.chart-customer .name'), [
    'c4998', 'big', 'c0', 'c1', 'c10', 'c1020', 'c1021', 'c1022', 'c1023', '4,991 other values',
  ])
  assert.equal(
    await evaluate('document.querySelector(".chart-customer .others").dataset.tip'),
    '97,840 of 100,000',
  )
  await evaluate('document.querySelector(".pin-heading button").click()')
  await until('.others .name', '4,992 other values')

  await drawBox(59, 119, 20, 34, '500')
  assert.deepEqual(await texts('.lead :is(.description, .gap, .count)'), [
    'customer big', '+98 points', '500 of 500 in the box', '1,500 of 99,500 outside',
    '508 of 49,940 outside in the same minutes',
  ])
  assert.deepEqual(
    await texts('.chart:first-child :is(h3, li:last-child .name)'),
    ['Customer', '4,992 other values'],
  )

  await pinCustomer('big', '500 of 500 in the box, 1,500 of 99,500 outside')
  await drawBox(0, 117, 0, 15, '98,628')
  assert.doesNotMatch(await evaluate('location.search'), /big/)

  // The browser asks for the icon again when the address changes.
  assert.deepEqual(sent.filter(url => !/^[^?]*\/(|icon\.svg|assets\/[\w-]+\.js)$/.test(url)), [])
  assert.doesNotMatch(await evaluate('JSON.stringify([localStorage, sessionStorage, document.cookie])'), /big|c4998/)
  assert.deepEqual(await evaluate('indexedDB.databases()'), [])
} finally {
  chromium.kill()
  await exited
  server.close().closeAllConnections()
  fs.rmSync(folder, { recursive: true, force: true, maxRetries: 10 })
}
