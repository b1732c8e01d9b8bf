#!/usr/bin/env node
// Holds keys down in the built site. Their presses come whether or not the page is ready.
import assert from 'node:assert/strict'
import { setTimeout as sleep } from 'node:timers/promises'
import { choose, evaluate, mouse, onPage, save, send, texts, until, within } from './support/browser.mjs'
import { largest } from './support/files.mjs'

const shift = 8

// Presses 30 times a second, and returns straight after the last press.
async function hold(key, presses, modifiers = 0) {
  const start = performance.now()
  for (let i = 0; i < presses; i++) {
    await sleep(Math.max(0, start + i * 1000 / 30 - performance.now()))
    send('Input.dispatchKeyEvent', { type: 'rawKeyDown', key, modifiers, autoRepeat: i > 0 })
  }
  send('Input.dispatchKeyEvent', { type: 'keyUp', key, modifiers })
}

const boxIn = address => new URL(address).searchParams.get('box')
const linkedBox = async () => boxIn(await evaluate('location.href'))

async function drawBox(left, right, bottom, top, words) {
  await evaluate('document.querySelector(".bounds + button")?.click()')
  await until('.welcome h2', 'Drag a box around anything odd')
  await mouse('mousePressed', left, bottom)
  await mouse('mouseMoved', right, top)
  await mouse('mouseReleased', right, top)
  await until('.bounds', words)
}

async function back(words) {
  await evaluate('history.back()')
  await within(1000, 'Back', () => until('.bounds', words))
}

// Clicks Copy as soon as `before` is over, without waiting for the page.
async function copyAfter(before) {
  await evaluate('navigator.clipboard.writeText("")')
  const { x, y } = await evaluate('document.querySelector("#leads header button").getBoundingClientRect().toJSON()')
  await before()
  for (const type of ['mousePressed', 'mouseReleased']) {
    send('Input.dispatchMouseEvent', { type, x: x + 20, y: y + 10, button: 'left', clickCount: 1 })
  }
  for (;;) {
    const text = await evaluate('navigator.clipboard.readText()')
    if (text) return text.split('\n')
  }
}

await onPage(async () => {
  await choose(save('largest.csv', largest()))
  await until('.showing', 'All 100,000 requests')

  await drawBox(0, 19, 5, 34, '14:00 to 14:20, 32 ms and over')
  await hold('ArrowRight', 90, shift)
  await within(1000, 'Catching up with Shift and Right', () => until('.bounds', '14:00 to 15:50, 32 ms and over'))
  assert.deepEqual(await texts('.outline span, .lead'), ['92,400 requests'])
  assert.equal(await linkedBox(), '0-109-5-34')
  await back('14:00 to 14:20, 32 ms and over')
  assert.equal(await linkedBox(), '0-19-5-34')

  await hold('ArrowRight', 90)
  await within(1000, 'Catching up with Right', () => until('.bounds', '15:30 to 15:50, 32 ms and over'))
  assert.deepEqual(await texts('.outline span'), ['16,800 requests'])
  assert.equal(await linkedBox(), '90-109-5-34')

  await drawBox(59, 69, 20, 34, '14:59 to 15:10, 1 s and over')
  await hold('ArrowRight', 40, shift)
  await within(1000, 'Catching up with a lead', () => until('.bounds', '14:59 to 15:50, 1 s and over'))
  assert.deepEqual(await texts('.lead :is(.description, .gap)'), ['customer big', '+98 points'])
  const copied = await copyAfter(() => {})
  assert.deepEqual(copied.with(3, boxIn(copied[3])), [
    'File: largest.csv, 2027-01-08 UTC',
    'Box: 14:59 to 15:50, 1 s and over',
    'customer big: 424 of 424 in the box, 1,576 of 99,576 outside, 432 of 42,416 outside in the same minutes',
    '59-109-20-34',
  ])

  await back('14:59 to 15:10, 1 s and over')
  await evaluate('document.querySelector("#brush").focus()')
  assert.deepEqual(await copyAfter(() => hold('ArrowRight', 40, shift)), copied)
  await back('14:59 to 15:10, 1 s and over')
})
