#!/usr/bin/env node
// Times the refusal of files that are far too large.
import assert from 'node:assert/strict'
import fs from 'node:fs'
import { choose, evaluate, onPage, save, texts, until, within } from './support/browser.mjs'
import { header } from './support/files.mjs'

const row = '2027-01-08T14:00:00Z,100,4.2,eu,acme,/checkout'
const tooLarge = "It's over 200 MB. The page takes up to 100,000 rows."
const tooLong = 'It has over 100,000 rows.'

const huge = rows => save('huge.csv', `${header}\n${`${row}\n`.repeat(rows)}`)
const showing = async () => [await evaluate('location.href'), ...await texts('.masthead, .board')]

async function refuse(file, reason, limit) {
  const before = await showing()
  await within(limit, `Refusing ${fs.statSync(file).size} bytes`, async () => {
    await choose(file)
    await until('.refusal button', 'Dismiss')
  })
  assert.deepEqual(await texts('.refusal p'), [`huge.csv wasn't opened. ${reason}`])
  assert.deepEqual(await showing(), before)
  await evaluate('document.querySelector(".refusal button").click()')
}

// Zeros make up the size, and take no room on the disk.
function padded(file, size) {
  fs.truncateSync(file, size)
  return file
}

await onPage(async () => {
  await refuse(padded(huge(100_001), header.length + 1 + 47 * 12_000_000), tooLarge, 1000)
  await refuse(huge(4_255_319), tooLarge, 1000)
  await refuse(huge(4_255_318), tooLong, 10_000)
  await refuse(huge(2_000_000), tooLong, 5000)
  await refuse(save('huge.csv', ''), "It's empty.", 1000)
})
