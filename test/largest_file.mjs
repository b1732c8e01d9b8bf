#!/usr/bin/env node
// Times the largest file in the built site, and watches all that the page sends and saves.
import assert from 'node:assert/strict'
import { choose, drawBox, evaluate, onPage, save, send, sent, texts, until, within } from './support/browser.mjs'
import { largest } from './support/files.mjs'

async function pinCustomer(name, counts) {
  await evaluate('document.querySelector(".chart-customer input").focus()')
  await send('Input.insertText', { text: name })
  await within(1000, `Pinning ${name}`, async () => {
    await send('Input.dispatchKeyEvent', { type: 'keyDown', key: 'Enter', text: '\r' })
    await until('.pinned .counts', counts)
  })
  await evaluate('scrollTo(0, 0)')
}

await onPage(async () => {
  const file = save('largest.csv', largest())
  await within(10_000, 'Opening', async () => {
    await choose(file)
    await until('.showing', 'All 100,000 requests')
  })

  await pinCustomer('c4998', '20 of 100,000')
  assert.deepEqual(await texts('.chart-customer .name'), [
    'c4998', 'big', 'c0', 'c1', 'c10', 'c1020', 'c1021', 'c1022', 'c1023', '4,991 other values',
  ])
  assert.equal(
    await evaluate('document.querySelector(".chart-customer .others").dataset.tip'),
    '97,840 of 100,000',
  )
  await evaluate('document.querySelector(".pin-heading button").click()')
  await until('.others .name', '4,992 other values')

  await drawBox([59, 119, 20, 34], '.outline span', '500 requests')
  assert.deepEqual(await texts('.lead :is(.description, .gap, .count)'), [
    'customer big', '+98 points', '500 of 500 in the box', '1,500 of 99,500 outside',
    '508 of 49,940 outside in the same minutes',
  ])
  assert.deepEqual(
    await texts('.chart:first-child :is(h3, li:last-child .name)'),
    ['Customer', '4,992 other values'],
  )

  await pinCustomer('big', '500 of 500 in the box, 1,500 of 99,500 outside')
  await drawBox([0, 117, 0, 15], '.outline span', '98,628 requests')
  assert.doesNotMatch(await evaluate('location.search'), /big/)

  // The browser asks for the icon again when the address changes.
  assert.deepEqual(sent.filter(url => !/^[^?]*\/(|icon\.svg|assets\/[\w-]+\.js)$/.test(url)), [])
  assert.doesNotMatch(await evaluate('JSON.stringify([localStorage, sessionStorage, document.cookie])'), /big|c4998/)
  assert.deepEqual(await evaluate('indexedDB.databases()'), [])
})
