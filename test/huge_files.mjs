#!/usr/bin/env node
// Times the refusal of files that are far too large.
import assert from 'node:assert/strict'
import fs from 'node:fs'
import { choose, evaluate, onPage, save, texts, until, within } from './support/browser.mjs'
import { header } from './support/files.mjs'

const row = '2027-01-08T14:00:00Z,100,4.2,eu,acme,/checkout'
const tooLarge = "It's over 200 MB. The page takes up to 100,000 rows."
const tooLong = 'It has over 100,000 rows.'

const huge = rows => save('huge.csv', `${header}\n${`${row}\n`.repeat(rows)}`)
const showing = async () => [await evaluate('location.href'), ...await texts('.masthead, .board')]

async function refuse(file, reason, limit) {
  const before = await showing()
  await within(limit, `Refusing ${fs.statSync(file).size} bytes`, async () => {
    await choose(file)
    await until('.refusal button', 'Dismiss')
  })
  assert.deepEqual(await texts('.refusal p'), [`huge.csv wasn't opened. ${reason}`])
  assert.deepEqual(await showing(), before)
  await evaluate('document.querySelector(".refusal button").click()')
}

// Zeros make up the size, and take no room on the disk.
function padded(file, size) {
  fs.truncateSync(file, size)
  return file
}

// Whatever its rows are like, a file is refused in about the time that its start takes to open.
async function refuseEachKind() {
  const kinds = [
    [row, '\r'],
    [row.replace('acme', 'Café €'), '\r\n'],
    [row.replace('acme', ' "two\nlines" ') + '\n', '\n'],
  ]
  for (const [i, [written, ending]] of kinds.entries()) {
    const line = Buffer.from(written + ending)
    const text = Buffer.alloc(200_000_000 - 200_000_000 % line.length - 100 * line.length, line)
    const file = (name, rows) => save(name, Buffer.concat([Buffer.from(header + ending), ...rows]))
    const opened = file(`${i}.csv`, [text.subarray(0, 100_000 * line.length)])
    const ms = await within(10_000, 'Opening', async () => {
      await choose(opened)
      await until('[aria-selected=true]', `${i}.csv`)
    })

    // Every byte still has to be read, in case one isn't UTF-8.
    const limit = 2 * ms + 3000
    await refuse(file('huge.csv', [text]), tooLong, limit)
    await refuse(file('huge.csv', [text, Buffer.of(0xff)]), "It can't be read as UTF-8 text.", limit)
    await refuse(
      file('huge.csv', [Buffer.from(`15" laptop${ending}`), text]),
      "It isn't valid CSV: on line 2, an unquoted cell contains a quote.",
      limit,
    )
  }
}

await onPage(async () => {
  await refuse(padded(huge(100_001), header.length + 1 + 47 * 12_000_000), tooLarge, 1000)
  await refuse(huge(4_255_319), tooLarge, 1000)
  await refuse(huge(4_255_318), tooLong, 10_000)
  await refuse(huge(2_000_000), tooLong, 5000)
  await refuse(save('huge.csv', ''), "It's empty.", 1000)

  // The size comes before any other reason, and starts just past the limit.
  await refuse(padded(save('huge.csv', Buffer.of(0xff)), 200_000_001), tooLarge, 1000)
  await refuse(padded(huge(100_001), 200_000_000), tooLong, 10_000)
  await refuseEachKind()
})
