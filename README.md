# What slow requests share

A heat map of requests, plotted by time and duration. They're made up, or come from a file of your own. Draw a box around odd ones, and the page shows what sets them apart from the rest. It runs in the browser, with no server.

    stet run --watch    # serves it on your own machine, at port 8080
    stet release        # writes the site to site/dist

It's written in Stet. Stet's pages are experimental, and this one has been tried only in Chromium.

## Using it

- **Drag on the map** to draw a box, and drag the box or its edges to adjust it. While the map has the focus, the arrow keys move the box and Shift with an arrow resizes it. Escape clears it. A line under the map says so once you tab to it. Every press of a held key counts, and one Back undoes the run. On a large file the box may move several cells at a time, and the page and Copy always describe the box that's drawn.
- **Read the leads.** Each is a description of up to three values, such as `v4.13 + eu-west`. Amber is always the box, and blue is the rest. A lead's third row counts just the rest in the box's own minutes, and the lead has a warning if it may be just timing. Below are a chart for each attribute, percentiles, and the requests themselves.
- **Point at a lead or a chart's value** to see its requests on the map, and click to filter everything to them. **Hide** does the opposite. If that leaves much in the box, the lead isn't the whole cause.
- **Back undoes a step,** since the box, the filters and the pins are in the address. A damaged part of a link is left out, as is a filter that names an attribute twice. A filter's values go in the order version, region, customer, endpoint, whatever the link's, so it shows once. **Copy** writes up the main leads, with their three counts, any warning in brackets, and a link.
- **There are six incidents.** One has two causes, one has an innocent suspect, and Mystery picks its cause at random. "Reveal the cause" gives the answer.

## Your own requests

Press "Open a file", or drop one on the page. It's read in the browser, and is never sent or saved.

**The file** is UTF-8 CSV. Its header names `time` and `ms`, and any of `version`, `region`, `customer` and `endpoint`, in any order or case. Other columns, empty lines and spaces around a cell's text are ignored.

- `time` is like `2027-01-08T14:03:27Z`. It may have a space for the T, a fraction, which is dropped, and an offset like `+01:00`. No zone means UTC.
- `ms` is a decimal number from 0 to 86,400,000, with no sign or exponent. It's rounded to a whole one, and a half goes up.
- A value is any text, and case matters. An empty or missing one is "(none)", and is the same value as a cell that says so.
- A row with a bad `time` or `ms`, or the wrong number of cells, is skipped. The page says how many were, with the line and reason for the first five. Every other row is one request, whose number is the line where its row starts.
- A line ends at LF, CR LF or a lone CR, inside quotes too, where the cell keeps it as it's written. So CR CR LF ends two lines. Outside quotes, a file can't mix lone CRs with the other endings.
- A file of over 200,000,000 bytes is refused unread. A smaller one is refused if it isn't UTF-8 CSV, lacks `time` or `ms`, names one of the six twice, or has no usable row, over 100,000 rows, or requests over 24 hours apart. The page says which, until that's dismissed or another file opens, and nothing else changes. A misplaced quote makes the whole file invalid CSV. Skipped rows count toward the 100,000.
- Of several files that are dropped together, the first is opened.

**The map** has 120 columns, each the shortest of 1, 2, 5, 10 or 15 minutes that fits every request. The first holds the earliest request, and starts a whole number of columns after midnight. Times are in UTC, and the percentile lines step every five columns. The bottom row also has what took under 10 ms, and the top row what took 32 s or more, so a file's box that reaches them reads "0 ms to" or "and over". The table and percentiles keep the real duration. The heading has the date on which the map starts, and Copy has the one on which the box starts. Where the map or the box spans 24 hours or more, both of its ends have their dates, in the heading, in the box's words under the map and in Copy. Nothing else says that a time is on the next day.

**Leads and charts** follow "How it ranks", over all of the file's values. Leads, chips and Copy name a value with its attribute, as in `version 4.2 + customer 17`. Values' usual order is most requests in the file first, and then by character code. A chart shows its first eight values, and then one row for all the others, which can't be clicked and never affects a rank or a lead. A name in a chart has up to two lines. A longer one is cut short, and pointing at it shows it all.

**Pin a value** to keep it in sight. A chart that has over eight values has a field for that, such as "Pin a customer". Type a value's whole name, and press Enter. Case matters, and spaces around it don't.

- The value goes to the top of its chart's panel, marked "Pinned", with its bars and its counts. The first eight of the remaining values follow, and then the row for any others. So the rows still count each request that the filters keep exactly once.
- A chart has one pin at most. A new one replaces it, and "Unpin" removes it. It stays as the box and filters change, even if they leave it no requests.
- A pin is set apart from the ranking, and is no part of it. It changes no lead, no chart's points, verdict or place, and nothing on the map. A tiny group can be pinned, and keeps its hollow bars.
- If the file has no such value, the chart says so until the text or the pin changes, and nothing else happens. Enter in a blank field does nothing, so type `(none)` for the empty value. Escape empties the field, and only clears the box if the field was empty already.

**The file has a tab,** which the next file replaces. Choosing any tab starts afresh, with no box, filter or pin. When a link, a reload or Back leads to a file that isn't open, the page asks for it by name. Opening one with the same contents restores the box, filters and pins, and any other starts with none. The address has the file's name, a fingerprint of its contents and the numbers of the values that are in a filter or pinned, so the site sees those on a reload. It has none of the file's text.

## How it ranks

A *group* is the requests that match a description. Its *gap* is its share of the box less its share of the rest, in percentage points. A group is *tiny* if it has fewer than 20 requests in the box, or if there are fewer than 20 requests of any kind outside.

An attribute's difference is the sum of its values' positive gaps, leaving out tiny groups. The charts are in order of their differences, and one with only tiny groups comes after the others. Points are rounded to the nearest whole one, and a half goes up.

A lead is a group that isn't tiny, has a gap of 10 points, and passes a z-test at four standard errors. It also has to beat every shorter description that's made of its values, so a lead of three has to beat each pair and each one alone. To beat one, it needs a wider gap, and has to pass the z-test among that description's requests, of which at least 20 must be outside the box.

A lead that says just a part of a better one is marked "looser", and comes after the others. Otherwise the widest gap comes first, and the best four are shown.

A chart says "Differs by" if a group that isn't tiny passes that z-test. It says "could be chance" if no value is that far out in either direction, and otherwise "no clear suspect", as when a version is missing from the box.

### Timing

The comparison group is everything outside the box, at any time. So a version that was deployed partway through looks more common in any later box, as the innocent v4.13 does in The blip. Each lead, looser or not, is therefore also checked against the *same minutes*: the requests that the filters keep, in the box's minutes, above or below the box. They're a part of the comparison group.

- If the same minutes have fewer than 20 requests of any kind, the lead says "Too few to rule out timing".
- Otherwise its whole description is compared with them. Unless its gap there is at least 10 points before rounding, and passes the z-test, it says "May be just timing".
- A lead that passes says neither.

A lead with a warning looks less sure, and while any has one, a sentence under the leads explains it. Copy has the warning without that sentence. A warning never changes which leads there are, their order or their points.

### Limits

- A lead is a place to look, and isn't proof of a cause.
- A handful of requests outside the box can decide which chart is first, if little else is outside. At `?box=0-119-0-28`, Hobby Hut's 19 requests are most of the 26 outside. That widens the other customers' gaps, so Customer comes first, with "73 points, no clear suspect". Customer really does differ there, and Hobby Hut neither heads the chart nor is a lead.
- A box that's much wider than its requests can lose a warning about timing, as The blip's does at `?incident=blip&box=55-78-22-29`, so draw it snugly.
- With many values, a chart that "could be chance" can come first. A real difference can round to 0 points.
- A value that has all the requests can be among "other values".
- The map can't separate durations under 13 ms, or times within a minute.
- A pin needs the exact characters, even where two names look alike. A value with a line break can't be pinned.
- Forced colors hide the bars.

## The rules, and how they're checked

The rules are in site/src/rules and site/src/files, and an incident and a file go through the same ones. Two gaps apply to every rule below:

- **The proofs cover the calculations, and not what the page shows.** It's only tested that each rule is given the right requests, that the page and Copy show its answer with the right names, percentages and bars, and that they follow the box, the filters and Back.
- **The proofs don't rule out a panic.** They say that an answer is right if there is one.

| Rule | Proved | Also only tested |
|-|-|-|
| Every row of a file is one request or is skipped, never both. | If a file opens, each usable row is one request, numbered by its line, and every other row is skipped. | Splitting the text into rows, and numbering their lines. Reading each cell from the right column, and so which rows are usable, and that a request has its own row's time, duration and values. The reason for a skip. Which files are refused, and why. |
| Every request is on the map, at its own time. | Its column covers its time. Given the earliest and latest times, the columns are the shortest that fit both, and start as "The map" says. | That those are the file's earliest and latest times. The labels, and a box's wording. |
| A file's values keep their names and order. | Two cells are the same value just when they're read as the same text, and values are put in their usual order. | That a link names the right value. |
| A chart's rows, pinned or not, count each request that the filters keep exactly once. | No value has two rows, and each row has its value's exact counts. The row for other values is there just when over eight values aren't pinned, and has exactly the requests that no other row has. On each side of the box, the rows add up to all the requests. | That the row for other values can't be clicked, and affects no rank. |
| A pin shows the value that was named, and changes nothing else. | A name is found just when a value has exactly that text. A chart of over eight values sets that value apart, and then lists the first eight of the rest. A shorter chart ignores a pin. | That a pin changes nothing else. Dropping the spaces around a name. That each chart keeps its own pin, in a link too. |
| Every request is in the box or in the comparison group, never both. | Each request is on exactly one side. It's in the box just when its cell on the map is. | |
| Clicking a description filters everything. | "Only" keeps just the requests that match a description, and "Without" keeps just the others. | That a click or Hide adds the right filter, and that the whole page follows. That a preview adds to the filters, and changes only the map. |
| The page proposes short descriptions of the box. | Each lead has one to three values, and meets the conditions in "How it ranks". None is repeated, and a description that meets them is left out only for four that rank at least as high. Which leads are looser, and the order of those that don't tie. | That those conditions find the planted causes and pass over noise. That the formula in the proofs is the textbook's z-test. |
| Each proposed description shows exactly how many it matches on both sides. | The counts and totals of each lead and chart value equal those from counting one by one. A lead's points are its gap, rounded. | |
| A lead's third count is exact, and none of its requests is in the box. | The same minutes are exactly the requests above or below the box, and all are in the comparison group. A lead's third count and total equal those from counting them one by one. | |
| A lead has no warning just when it also stands out in the same minutes. | Each lead gets the warning that "Timing" gives it, or none. | Which cards look less sure, and when the sentence about timing shows. |
| The charts are sorted by how much they differ. | Each attribute has one chart, and no chart differs more than the one before it. Its points are its difference, rounded. Its values are ranked by their gaps, apart from tiny groups. Which verdict it gets. | The order of charts or values that tie. That only "Differs by" is marked for amber. |
| Percentiles come from the requests themselves. | Each is the duration of one of the requests: the shortest that covers that percentage of them. There's one whenever there are requests. | That each step of the lines on the map uses its own five columns. That a duration is written without rounding. |
| Tiny groups never lead the ranking. | No lead is tiny. A tiny group's own gap adds nothing to its chart's rank or points, and never earns it "Differs by", though its requests still count in the totals (see "Limits"). In a chart, it ranks below every group that isn't tiny. It heads the first chart only if every group in every chart is tiny. | That a chart of only tiny groups comes last, with its values in their usual order. That a tiny group that's pinned, and so shown above the ranking, is still marked as tiny. |

It's proved that reading a link never gives two equal filters. That a filter's values are in order, and so that two which mean the same are equal, is checked whenever one is made. Which filters a link gives is only tested.

It's also proved that each cell of the heat map counts just its own requests, that moving the box never resizes it, and that resizing it by a key never moves its bottom left corner. A held edge is proved to go as far as it's pulled, or to the map's end. A cell's shade, what a press takes hold of, and how far a pointer has pulled are only tested.

A few things are checked at run time wherever they aren't proved, and would panic: that a count is at most its total, that a box is on the map and not inside out, that a chart has values, that a value has a name, and that a gap that's turned into points isn't negative.

package.stet forbids the page's code to use HTTP or storage, which the compiler checks. test/largest_file.mjs opens 100,000 rows in Chromium, and watches that nothing is sent or saved. It allows ten seconds to open them, and one second for a box or a pin. Those take about 1.5 s, 0.3 s and under 0.1 s. test/held_keys.mjs holds each arrow on that file, allows a second to catch up, and checks every frame's words and count against the box that it draws. Catching up takes about 0.3 s. If all four attributes have a different value in every row, a box takes about a second, and catching up takes two.

It's proved that the page never reads a file of over 200,000,000 bytes. The reason that it gives is only tested, by test/huge_files.mjs, which times the refusal of files on both sides of that size. One with too many rows is checked for UTF-8 to its end, but split into rows only up to the limit, which takes a second or two in all. A quote that's never closed can only be found at the end, which takes about 7 s for 200 MB.

rules/model.tests is a slow, plain version of "How it ranks", which shares no logic with the rules. The leads, their warnings and the charts are compared with it on generated requests. session.tests reads back the map's cells, the leads, charts, percentiles and table together, and compares them with that model and plain counts, on odd boxes, after random clicks in each incident, and on generated files, with and without pins. Other page tests try interrupted drags, double clicks, held keys, the focus, the hint of the keys, Back, narrow screens and random use. A test can't read a color, so the colors themselves were only looked at. Reading damaged links, restoring a file's box, filters and pins, the dates in the heading, a box's words and Copy, and making up the traffic are only tested too.

    stet prove --thorough
    stet test --thorough --scripts    # needs Chromium and node

## The code

In site/src, rules/ has the analysis, traffic/ makes up the incidents, files/ reads a file, session.stet has the state, inquiry.stet reads and writes the address, and views/ draws the page. rules/worth.stet defines a lead and its check of timing for the proofs, so a change to either goes there and in the model, as well as in the code. To the rules a value is just a number, and rules/catalog.stet has its name.

It uses Stet's look, icons, tabs, dialog, tooltips, toasts, uploads and extra/data_table. These parts might have fitted, and were left:

- extra/zoomable and extra/gestures turn a drag into a pan, and here a drag draws the box.
- A refusal isn't a toast, since it has to stay until it's read, and go when the next file opens. uploads' queue is for sending, so only its button and drop zone are used.
- A long value is shown in full by the browser's own `title`, since a chart's row already has a tooltip for its counts.
- extra/undo isn't needed, since the browser's history does that job.
- widgets/shortcuts is for a list of commands that work anywhere. The arrows here belong to the map, and the only other key is Escape. Its key caps each show one whole shortcut, where the map's hint covers eight in a sentence. That hint isn't a tooltip either, since one would also show for a mouse, and could cover the cells.
- widgets/combobox suggests values as they're typed. A pin's field takes a whole name and Enter, so it's a plain one.
- widgets/combobox's MultiSelect has chips that are picked by typing. The filters' chips come from clicking a lead or a chart.
- widgets/range_slider would set the box one axis at a time, where the map's own handles and keys do both.
- extra/panes fills a fixed frame, and this page scrolls and reflows.
