# What slow requests share

This page helps an engineer on call to find out why some requests are slow. It draws them on a heat map, by time and duration. You draw a box around the odd ones, and it shows which versions, regions, customers and endpoints set them apart from the rest. The requests come from a made-up incident, or from a file of your own.

It runs in the browser, with no server. It's written in Stet, whose pages are experimental, and has been tried only in Chromium.

## Start it

Run this in the project's folder, with Stet and node 22.15 or later, and open http://127.0.0.1:8080.

    stet run --watch

### Find the cause of an incident

1. The page opens on The smear. Press **Draw one for me**, and a box appears round the slow requests. Amber is always the box, and blue is the rest.
2. Read the first *lead*, which is a short description of the box. `v4.13 + eu-west` matches "857 of 863 in the box", but only "381 of 20,590 outside".
3. Press its **Hide**. Just 6 requests are left in the box, so that's the whole cause. If many were left, there would be another.
4. Press **Reveal the cause** to check.

There are six incidents. One has two causes, one has an innocent suspect, and Mystery picks its cause at random.

### Find a cause in a file

This makes a file of 360 requests, in which version 4.2 is slow in Europe from 15:00.

```sh
awk 'BEGIN {
  print "time,ms,version,region"
  for (i = 0; i < 360; i++) {
    version = i % 2 ? "4.2" : "4.1"
    region = i % 3 ? "us" : "eu"
    ms = i >= 180 && version == "4.2" && region == "eu" ? 3000 : 100
    printf "2027-01-08T%d:%02d:00Z,%d,%s,%s\n", 14 + i / 180, i / 3 % 60, ms, version, region
  }
}' > /tmp/requests.csv
```

Press **Open a file** and choose it, or drop it on the page. Drag from just after 15:00 and just above 1 s to the map's top right corner, and press **Copy**. You get these lines, and then a link.

    File: requests.csv, 2027-01-08 UTC
    Box: 15:00 to 16:00, 1 s and over
    version 4.2 + region eu: 30 of 30 in the box, 30 of 330 outside, 0 of 150 outside in the same minutes

## Using the page

- **Drag on the map** to draw a box, and drag the box or its edges to adjust it. Under the map are a chart for each attribute, percentiles, and the requests themselves.
- **Use the keys** while the map has the focus. The arrows move the box, Shift with an arrow resizes it, and Escape clears it. A line under the map says so once you tab to it. Every press of a held key counts. On a large file the box may move several cells at a time, but the page and Copy always describe the box that's drawn.
- **Point at a lead or a chart's value** to see its requests on the map, and click to filter everything to them. Hide does the opposite.
- **Copy** writes up the main leads, with their three counts, any warning in brackets, and a link.
- **Back undoes a step,** or a whole run of keys, since the box, the filters and the pins are in the address. Choosing another tab starts with none of them.
- **A damaged part of a link is left out,** as is a filter that names an attribute twice. A filter's values always go in the order version, region, customer, endpoint, so it shows once.

## Your own file

A file is read in the browser, and is never sent or saved. It gets a tab, which the next file replaces. If several are dropped together, the first is opened.

### What it can have

The file is UTF-8 CSV. Its header names `time` and `ms`, and any of `version`, `region`, `customer` and `endpoint`, in any order or case. Other columns, empty lines and spaces around a cell's text are ignored.

- `time` is like `2027-01-08T14:03:27Z`. It may have a space for the T, a fraction, which is dropped, and an offset like `+01:00`. No zone means UTC.
- `ms` is a decimal number from 0 to 86,400,000, with no sign or exponent. It's rounded to a whole one, and a half goes up.
- A value is any text, and case matters. An empty or missing one is "(none)", and is the same value as a cell that says so.
- A line ends at LF, CR LF or a lone CR, so CR CR LF ends two. That's so inside quotes too, where the cell keeps the ending as it's written.

A row with a bad `time` or `ms`, or the wrong number of cells, is skipped. The page says how many were, with the line and reason for the first five. Every other row is one request, whose number is the line where its row starts.

A file is refused for any of these reasons. The page says which, until that's dismissed or another file opens, and nothing else changes.

- It has over 200,000,000 bytes, and then it isn't even read.
- It isn't UTF-8 CSV. One misplaced quote is enough, and so is mixing lone CRs with other endings outside quotes.
- Its header lacks `time` or `ms`, or names one of the six twice.
- It has no usable row, or over 100,000 rows, counting the skipped ones.
- Its requests are over 24 hours apart.

### How it's shown

The map has 120 columns, each the shortest of 1, 2, 5, 10 or 15 minutes that fits every request. The first holds the earliest request, and starts a whole number of columns after midnight. The percentile lines step every five columns. The bottom row also has what took under 10 ms, and the top row what took 32 s or more, so a box that reaches them reads "0 ms to" or "and over". The table and percentiles have the real durations.

Times are in UTC. The heading has the date on which the map starts, and Copy has the one on which the box starts. A map or a box that spans 24 hours or more has the dates of both ends, in the heading, in the box's words under the map and in Copy. Nothing else says that a time is on the next day.

Leads, filters and Copy name a value with its attribute, as in `customer 17`. Values' *usual order* is most requests in the file first, and then by character code. A chart shows its first eight values, and then one row for all the others, which can't be clicked and never affects a rank or a lead. A name that needs over two lines there is cut short, and pointing at it shows it all.

### Pinning a value

A chart of over eight values has a field, such as "Pin a customer", to keep one in sight. Type the value's whole name, and press Enter. Case matters, and spaces around it don't.

- The value goes to the top of its chart, marked "Pinned", with its bars and counts. The first eight of the remaining values follow, and then the row for any others.
- A chart has one pin at most. A new one replaces it, and "Unpin" removes it. It stays as the box and filters change, even if they leave it no requests.
- A pin changes no lead, no chart's points, verdict or place, and nothing on the map. A tiny group can be pinned, and keeps its hollow bars.
- If the file has no such value, the chart just says so, until the text or the pin changes. Enter in a blank field does nothing, so type `(none)` for the empty value. Escape empties the field, and only clears the box if it was empty already.

### Links to a file

The address has the file's name, a fingerprint of its contents, and the numbers of the values that are in a filter or pinned, so the site sees those on a reload. It has none of the file's text. When a link, a reload or Back leads to a file that isn't open, the page asks for it by name. A file with the same contents restores the box, filters and pins, and any other starts with none.

## How it ranks

Every request that the filters keep is either in the box or in the *comparison group*, which is all the rest, at any time. A *group* is the requests that match a description. Its *gap* is its share of the box less its share of the rest, in percentage points. Points are shown to the nearest whole one, and a half goes up. A group is *tiny* if it has fewer than 20 requests in the box, or if there are fewer than 20 of any kind outside.

**A lead** has up to three values. Its group isn't tiny, has a gap of 10 points, and passes a z-test at four standard errors. It also has to beat every shorter description that's made of its values, so a lead of three has to beat each pair and each one alone. To beat one, it needs a wider gap, and has to pass the z-test among that description's requests, of which at least 20 must be outside the box.

A lead that says just a part of a better one is marked "looser", and comes after the others. Otherwise the widest gap comes first, and the best four are shown.

**A chart's difference** is the sum of all its values' positive gaps, leaving out tiny groups. The charts are in order of their differences, and one with only tiny groups comes after the others. A chart says "Differs by" if a group that isn't tiny passes the z-test. It says "could be chance" if no value is that far out in either direction, and otherwise "no clear suspect", as when a version is missing from the box.

### Timing

A version that was deployed partway through looks more common in any later box, as the innocent v4.13 does in The blip. So each lead, looser or not, has a third count, of the *same minutes*. Those are the part of the comparison group that's directly above or below the box.

- If they have fewer than 20 requests of any kind, the lead warns "Too few to rule out timing".
- Otherwise its whole description is compared with them. Unless its gap there is at least 10 points before rounding, and passes the z-test, it warns "May be just timing".

A lead with a warning looks less sure, and while any has one, a sentence under the leads explains it. Copy leaves that sentence out. A warning never changes which leads there are, their order or their points.

## Limits

- A lead is a place to look, and isn't proof of a cause.
- A box that's much wider than its requests can lose a warning about timing, as at `?incident=blip&box=55-78-22-29`, so draw it snugly.
- If little is outside the box, a handful of requests can decide which chart is first. At `?box=0-119-0-28`, Hobby Hut's 19 are most of the 26 outside, which widens the other customers' gaps. So Customer comes first, with "73 points, no clear suspect", though Hobby Hut neither heads it nor is a lead.
- With many values, a chart that "could be chance" can come first. A real difference can round to 0 points.
- A value that has all the requests can be among "other values".
- The map can't separate durations under 13 ms, or times within a minute.
- A pin needs the exact characters, even where two names look alike. A value with a line break can't be pinned.
- Forced colors hide the bars.
- With 100,000 rows, opening takes about 1.5 s, a pin under 0.1 s, and a box or catching up with a held key about 0.3 s. If all four attributes differ in every row, a box takes about a second, and catching up takes two.
- Refusing a file for its number of rows takes a second or two, since all of it is first checked for UTF-8. A quote that's never closed is only found at the end, which takes about 7 s for 200 MB.

## What's proved, and what's only tested

A proof covers every input, and a test only those that it tries. An incident and a file go through the same rules, and there are two gaps in all of their proofs.

- **They cover the calculations, and not what the page shows.** It's only tested that each rule is given the right requests, that the page and Copy show its answer with the right names, dates, percentages and bars, and that they follow the box, the filters and Back. The colors were only looked at.
- **They don't rule out a panic.** They say that an answer is right if there is one. Wherever it isn't proved, the page checks as it runs that a count is at most its total, a box is on the map and not inside out, a chart has values, a value has a name, a gap that's turned into points isn't negative, and a filter's values are in order.

| | This is proved | This is only tested |
|-|-|-|
| Reading a file | No file of over 200,000,000 bytes is read. If one opens, each usable row is one request, numbered by its line, and every other row is skipped. Two cells are the same value just when they're read as the same text, and values are put in their usual order. | The text is split into the right rows, lines and columns, so a request has its own row's time, duration and values. The right rows are usable, the right files are refused, and the reasons are right. |
| The map | A request's column covers its time, and each cell counts just its own requests. Given the earliest and latest times, the columns are the shortest that fit, and start where they should. | Those times are the file's earliest and latest. The labels, the shades and a box's words are right. |
| The box | Each request is on exactly one side, and is in the box just when its cell is. Moving the box never resizes it, and resizing it by a key never moves its bottom left corner. A held edge goes as far as it's pulled, or to the map's end. | A press takes hold of the right part, and a pull is measured correctly. |
| Filters and links | "Only" keeps just the requests that match, and "Without" just the others. Reading a link never gives two equal filters. | A click or Hide adds the right filter. A preview adds to the filters, and changes only the map. A link, even a damaged one, gives the right box, filters and pins. |
| Leads | Each has one to three values and meets the conditions above, so none is tiny. None is repeated, and one is left out only for four that rank at least as high. The right ones are looser, and those that don't tie are in order. | The conditions find the causes that are planted in the made-up traffic, and pass over noise. The proofs' formula is the textbook's z-test. |
| Counts | The counts and totals of each lead and chart value equal those from counting one by one. A lead's points are its gap, rounded, and a chart's are its difference. | |
| Timing | The same minutes are exactly the requests above or below the box, and all are in the comparison group. Each lead gets the warning that's due, or none. | The right leads look less sure, and the sentence shows when it should. |
| The charts' order | Each attribute has one chart, with the verdict that's due, and none differs more than the one before. Its values are ranked by their gaps, with tiny groups last. A tiny group's own gap adds no points, and never earns "Differs by". One heads the first chart only if every group in every chart is tiny. | Ties are in the right order. A chart of only tiny groups comes last, with its values in their usual order. Only "Differs by" is marked for amber. |
| A chart's rows | No value has two rows. The row for other values is there just when over eight aren't pinned, and has exactly the requests that no other row has. So on each side of the box, the rows count each request once. | That row can't be clicked, and affects no rank. |
| Pins | A name is found just when a value has exactly that text. A chart of over eight values sets that value apart, and lists the first eight of the rest. A shorter one ignores a pin. | Spaces around a name are dropped. Each chart keeps its own pin, which changes nothing else, and is still marked if it's tiny. |
| Percentiles | Each is the duration of one of the requests: the shortest that covers that percentage of them. There's one whenever there are requests. | Each step of a line uses its own five columns. A duration is written without rounding. |

The compiler also checks that the page's code uses no HTTP or storage, which package.stet forbids.

## For a programmer

    stet prove --thorough
    stet test --thorough --scripts    # needs Chromium and node
    stet release                      # writes the site to site/dist

### The code

These are in site/src.

- **rules/** has the analysis. To the rules a value is just a number, and catalog.stet has its name. worth.stet defines a lead and its check of timing for the proofs, so a change to either goes there and in model.tests, as well as in the code.
- **traffic/** makes up the incidents, and **files/** reads a file. **subject.stet** has the ways in which the page treats those two differently.
- **inquiry.stet** has all that a person has chosen, and reads and writes it as an address.
- **session/** has the page's state. history.stet keeps the inquiry in the address, choosing.stet ends any gesture before a step, and boxing.stet says which box is drawn when.
- **views/** draws the page, and **testing/** has the helpers for its tests.

### The tests

rules/model.tests is a slow, plain version of "How it ranks". Like worth.stet, the spec functions and testing/plain_answers.tests, it has to stay apart from the code that it checks. The rules are compared with it on generated requests, and session/panels.tests compares every panel with it on odd boxes, random clicks and generated files. Other page tests try gestures, the focus, Back, narrow screens, random use and this file's examples.

The scripts in test/ time the built site in Chromium. On 100,000 rows, they allow ten seconds to open the file, and one for a box, a pin or catching up with a held key. They also check that nothing is sent or saved, that every frame describes the box that it draws, and that huge files are refused in time.

### Stet's parts

The page uses Stet's look, icons, tabs, dialog, tooltips, toasts, uploads and extra/data_table. These might have fitted, and were left:

- extra/zoomable and extra/gestures turn a drag into a pan, and here it draws the box. widgets/range_slider would set the box one axis at a time.
- A refusal isn't a toast, since it has to stay until it's read. uploads' queue is for sending.
- A long value uses the browser's own `title`, since a chart's row already has a tooltip for its counts.
- extra/undo isn't needed, since the browser's history does that job.
- widgets/shortcuts is for commands that work anywhere, and the arrows belong to the map. The hint covers eight shortcuts in a sentence, so it has no key caps. It isn't a tooltip, which would also show for a mouse, and could cover cells.
- widgets/combobox suggests values as they're typed, where a pin takes a whole name. Its MultiSelect picks chips by typing, and the filters' come from clicks.
- extra/panes fills a fixed frame, and this page scrolls and reflows.
