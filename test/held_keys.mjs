#!/usr/bin/env node
// Holds keys down in the built site. Their presses come whether or not the page is ready.
import assert from 'node:assert/strict'
import { setTimeout as sleep } from 'node:timers/promises'
import { choose, drawBox, evaluate, onPage, save, send, texts, until, within } from './support/browser.mjs'
import { largest } from './support/files.mjs'

const shift = 8

// Presses 30 times a second, and returns straight after the last press. Some systems report that a
// held key is let go after each of its presses.
async function hold(key, presses, { modifiers = 0, isLetGoEachTime = false } = {}) {
  const start = performance.now()
  for (let i = 0; i < presses; i++) {
    await sleep(Math.max(0, start + i * 1000 / 30 - performance.now()))
    send('Input.dispatchKeyEvent', { type: 'rawKeyDown', key, modifiers, autoRepeat: i > 0 && !isLetGoEachTime })
    if (isLetGoEachTime || i === presses - 1) send('Input.dispatchKeyEvent', { type: 'keyUp', key, modifiers })
  }
}

const boxIn = address => new URL(address).searchParams.get('box')
const linkedBox = async () => boxIn(await evaluate('location.href'))

// Within a second, the page describes the box and the address has it.
const catchUp = (words, box) => within(1000, `Catching up with ${box}`, async () => {
  await until('.bounds', words)
  while (await linkedBox() !== box) await sleep(10)
})

// A drag that began on the old box would move it.
async function clearBox() {
  await evaluate('document.querySelector(".bounds + button")?.click()')
  await until('.welcome h2', 'Drag a box around anything odd')
}

async function back(words) {
  await evaluate('history.back()')
  await within(1000, 'Back', () => until('.bounds', words))
}

// Clicks Copy as soon as `before` is over, without waiting for the page.
async function copyAfter(before) {
  await evaluate('navigator.clipboard.writeText("")')
  const { x, y } = await evaluate('document.querySelector("#leads header button").getBoundingClientRect().toJSON()')
  await before()
  for (const type of ['mousePressed', 'mouseReleased']) {
    send('Input.dispatchMouseEvent', { type, x: x + 20, y: y + 10, button: 'left', clickCount: 1 })
  }
  for (;;) {
    const text = await evaluate('navigator.clipboard.readText()')
    if (text) return text.split('\n')
  }
}

const edges = [
  10, 13, 16, 20, 25, 32, 40, 50, 63, 80, 100, 125, 160, 200, 250, 320, 400, 500, 630, 800, 1000, 1250, 1600,
  2000, 2500, 3200, 4000, 5000, 6300, 8000, 10_000, 12_500, 16_000, 20_000, 25_000, Infinity,
]
const requests = largest().split('\n').slice(1).map(row => row.split(','))
  .map(([time, ms]) => [(Date.parse(time) - Date.UTC(2027, 0, 8, 14)) / 60_000, Number(ms)])
const clock = column => new Date(Date.UTC(2027, 0, 8, 14, column)).toISOString().slice(11, 16)
const duration = ms => ms < 1000 ? `${ms} ms` : `${ms / 1000} s`

// These two say what's right for a box that's clear of the map's bottom and top.
const wordsFor = ([left, right, bottom, top]) =>
  `${clock(left)} to ${clock(right + 1)}, ${duration(edges[bottom])} to ${duration(edges[top + 1])}`
const countFor = ([left, right, bottom, top]) => requests
  .filter(([minute, ms]) => left <= minute && minute < right + 1 && edges[bottom] <= ms && ms < edges[top + 1])
  .length.toLocaleString('en')

// Notes where each frame draws the box, and what it says of it.
const watchFrames = () => evaluate(`seen = []; (function look() {
  const { left, width, bottom, height } = document.querySelector('.outline').style
  const [x, w, y, h] = [[left, 120], [width, 120], [bottom, 35], [height, 35]]
    .map(([percent, cells]) => Math.round(parseFloat(percent) * cells / 100))
  const said = [...document.querySelectorAll('.outline span, .bounds, .key .inside')].map(it => it.textContent)
  seen.push({ box: [x, x + w - 1, y, y + h - 1], said })
  watching = requestAnimationFrame(look)
})()`)

// The box follows each of the keys in time, and every frame on the way describes the box it draws.
async function holdEachArrow() {
  const start = [45, 74, 9, 24]
  await clearBox()
  await drawBox(start, '.bounds', wordsFor(start))
  for (const [key, modifiers, presses, end] of [
    ['ArrowLeft', 0, 60, [0, 29, 9, 24]],
    ['ArrowRight', 0, 44, [89, 118, 9, 24]],
    ['ArrowUp', 0, 9, [45, 74, 18, 33]],
    ['ArrowDown', 0, 8, [45, 74, 1, 16]],
    ['ArrowLeft', shift, 40, [45, 45, 9, 24]],
    ['ArrowRight', shift, 60, [45, 119, 9, 24]],
    ['ArrowUp', shift, 9, [45, 74, 9, 33]],
    ['ArrowDown', shift, 30, [45, 74, 9, 9]],
  ]) {
    await watchFrames()
    await hold(key, presses, { modifiers })
    await catchUp(wordsFor(end), end.join('-'))
    const seen = await evaluate('cancelAnimationFrame(watching), seen')
    for (const { box, said } of seen) {
      assert.deepEqual(said, [`${countFor(box)} requests`, wordsFor(box), `${countFor(box)} in the box`])
    }
    if (presses >= 40) assert(new Set(seen.map(it => `${it.box}`)).size > 3, 'the box should be seen to move')
    await back(wordsFor(start))
  }

  // Back doesn't have to wait for the page either.
  await hold('ArrowRight', 20)
  await back(wordsFor(start))
  assert.equal(await linkedBox(), start.join('-'))
}

// There are seven tabs, and the last is the file's.
async function holdArrowOnTabs() {
  await evaluate('document.querySelector("[role=tab][aria-selected=true]").focus()')
  await hold('ArrowRight', 7 * 12 + 1)
  await within(1000, 'Catching up with the tabs', async () => {
    await send('Input.dispatchKeyEvent', { type: 'keyUp', key: 'Shift' })
    await until('.showing', 'All 21,453 requests')
  })
  assert.deepEqual(await texts('[role=tab]:is([aria-selected=true], :focus)'), ['The smear'])
}

async function holdRight(isLetGoEachTime) {
  const withShift = { modifiers: shift, isLetGoEachTime }
  await clearBox()
  await drawBox([0, 19, 5, 34], '.bounds', '14:00 to 14:20, 32 ms and over')
  await hold('ArrowRight', 90, withShift)
  await catchUp('14:00 to 15:50, 32 ms and over', '0-109-5-34')
  assert.deepEqual(await texts('.outline span, .lead'), ['92,400 requests'])
  await back('14:00 to 14:20, 32 ms and over')
  assert.equal(await linkedBox(), '0-19-5-34')

  await hold('ArrowRight', 90, { isLetGoEachTime })
  await catchUp('15:30 to 15:50, 32 ms and over', '90-109-5-34')
  assert.deepEqual(await texts('.outline span'), ['16,800 requests'])

  await clearBox()
  await drawBox([59, 69, 20, 34], '.bounds', '14:59 to 15:10, 1 s and over')
  await hold('ArrowRight', 40, withShift)
  await catchUp('14:59 to 15:50, 1 s and over', '59-109-20-34')
  assert.deepEqual(await texts('.lead :is(.description, .gap)'), ['customer big', '+98 points'])
  const copied = await copyAfter(() => {})
  assert.deepEqual(copied.with(3, boxIn(copied[3])), [
    'File: largest.csv, 2027-01-08 UTC',
    'Box: 14:59 to 15:50, 1 s and over',
    'customer big: 424 of 424 in the box, 1,576 of 99,576 outside, 432 of 42,416 outside in the same minutes',
    '59-109-20-34',
  ])

  await back('14:59 to 15:10, 1 s and over')
  await evaluate('document.querySelector("#brush").focus()')
  assert.deepEqual(await copyAfter(() => hold('ArrowRight', 40, withShift)), copied)
  await back('14:59 to 15:10, 1 s and over')
}

await onPage(async () => {
  await choose(save('largest.csv', largest()))
  await until('.showing', 'All 100,000 requests')

  for (const isLetGoEachTime of [true, false]) await holdRight(isLetGoEachTime)
  await holdEachArrow()
  await holdArrowOnTabs()
})
