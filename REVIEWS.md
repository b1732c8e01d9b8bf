# Reviews

Nothing below is still open. The bugs are fixed, a span of a day now has its dates, and the owner has settled that the rest stays as it is. README.md's "Limits" has what a user should know of it.

## 2027-01-08, second review, at a3693de

This one looked where the first, below, didn't. It found two small bugs, and no wrong count, lead, chart or percentile. The code hasn't changed, so the first review's bug and questions are still open.

### Bug 1: on a large file, the box runs on for seconds after an arrow key is let go

Open the 100,000 rows that test/largest_file.mjs makes, and draw box 0-19-5-34. Hold Shift and Right for three seconds, which is 90 presses at 30 a second, and let go.

- **The right answer** is that the page has caught up within a second. The ticket "Open my own requests from a file" asks that for this very file, and README.md allows "one second for a box".
- **The page** took another 5.5 to 7 s, in four tries, so she can't stop the box where she wants it. Holding Right alone took another 3.9 s. With an endpoint such as `/orders/123` that differs in every row, Shift and Right took another 14 s, and with all four attributes like that, 40 s.
- The box does end where 90 presses should put it. One press takes 0.15 s, a long drag catches up in 0.3 s, and The smear keeps up with a held key. The keys were sent through Chromium's DevTools protocol, and not from a keyboard.

### Bug 2: line numbers fall behind in a file whose lines end in CR alone

    printf 'time,ms,note\r2027-01-08T14:00:00Z,100,"one\rtwo"\r2027-01-08T14:00:01Z,200,\r2027-01-08T14:00:02Z,oops,\r' > mac.csv

- **The right answer** is that the request of 200 ms is #00004, and that line 5 is skipped. README.md says that a request's number is the line where its row starts, and the quoted note takes two lines. The page does say that when each CR is made LF or CR LF.
- **The page** calls it #00003, and says "Line 4: its ms isn't a number from 0 to 86,400,000.", though line 4 is a good row. Each such break in a cell puts all later numbers out by one more. Only old Mac formats end their lines this way, and no count is affected.

### For the owner to decide

Each of these follows today's rules, and could still hurt a user. The first matters most.

1. **Should a loosely drawn box lose its warning about timing?** At `?incident=blip&box=63-78-22-29`, the innocent v4.13 says "May be just timing". Pull the left edge back eight minutes, to `box=55-78-22-29`. That adds just two requests to the box's 471, but the warning goes, and v4.13 is a sure lead at +20 points. The same happens with the left edge at 50 or 40, or a box as wide as the map, and Copy then has no warning either. The added minutes are from before v4.13 was common, and they count as the same minutes though the box has almost nothing in them. README.md's "Limits" doesn't mention this.
2. **Should a chart that "could be chance" come before one that really differs?** Take 100,000 rows with 1,500 random customers and four versions, where 36% of one version's requests are slow and 28% of the others'. Box the slow ones. In 12 such files of 12, Customer was first, with "10 points, could be chance", ahead of Version's "Differs by 7 points" (once 6).
3. **Should a chart say "Differs by 0 points", in amber?** It does when a version has 30 of 10,000 in the box and 0 of 10,000 outside.
4. **Should the map fit a busy or a fast service?** 100,000 rows from five minutes fill just five columns, and most of their cells have the top shade, "32+". If a version slows from 0.8 ms to 6 ms, the whole file is in the bottom row, so the slow requests can't be seen or boxed.
5. **Should Copy keep a lead on one line?** A customer with a line break between `Acme` and `Inc` gives the line "customer Acme", and then "Inc: 100 of 100 in the box, …".
6. **Should the page work in high contrast mode?** With forced colors, every bar and the legend's shades vanish. A chart's two percentages, and a percentile's two figures, then have no color or label to say which is the box.

### What was tried

All of it was in the built site, in Chromium.

- **900 files built from known rows,** with quotes, line breaks in cells, offsets, long fractions and bad cells, in a browser whose zone was UTC+5:45. Every time, duration, value and skip was right, apart from bug 2's numbers.
- **405 mysteries,** including the seeds 0, -1 and 2^63 - 1. With "Draw one for me", the first lead was always the revealed cause, with no warning.
- **The table:** 128 sorts, each read through all its pages, at every page size and across midnight. No row was lost or repeated, and numbers, times and durations were in order. Sorting 100,000 rows took at most 0.3 s.
- **Copy's link,** from the real clipboard, for file names with `&`, `#`, `%`, a line break or 244 characters. Each brought back its box.
- **Other ways in:** the site in a subfolder and on plain HTTP, touch on a phone's screen, scrolling during a drag, and keys after Back and Forward. Tooltips never kept an old count, and opening the largest file 15 times didn't grow the heap.
- **Not counted as a bug:** pasting a name into a pin's field works, unless the clipboard has a picture with it and no HTML. The page then tries to open "image.png", and refuses it.

## 2027-01-08, at 71e9071

One bug, which is only in the reason for a refusal. No wrong count, lead, chart or percentile was found.

### The bug: a very large file is called empty

Make this file of 564 MB, as a whole day's export from a busy service could be, and open it by "Open a file":

    (echo time,ms,version,region,customer,endpoint
     yes 2027-01-08T14:00:00Z,100,4.2,eu,acme,/checkout | head -n 12000000) > day.csv

- **The right answer** is "day.csv wasn't opened. It has over 100,000 rows.", or else that it's too large to read. README.md says that the page says which reason applies, and the engineer needs to know that a shorter export would open.
- **The page says** "day.csv wasn't opened. It's empty.", which tells her that her export failed. That happened in each of three tries.
- With 11,000,000 rows (517 MB) the reason is right, but the page is frozen for 48 s first. With 2,000,000 (94 MB) it's frozen for 9 s, and with 100,001 for 0.6 s.

### For the owner to decide

Each of these follows today's rules, and could still hurt a user.

1. **Should a chart name the value that has all the requests?** In the pin ticket's accounts.csv, with no box, pin c9, click it and unpin it. Under "Only customer c9", Customer shows eight values at 0%, and then "4 other values" at 100%. The same happens to a box of 19 requests that all come from a small customer. A pin only helps if she already knows the name.
2. **Should a pin find a name as the page shows it?** A customer `Acme  Inc`, with two spaces, is shown as "Acme Inc". Typing that gets "There's no such customer in this file." So does a name whose space is a no-break one, or whose é is stored as e and an accent. Nor is a no-break space dropped from around a name or a cell, so `eu` with one after it is a second region that looks the same.
3. **Should a span of a day or more say so?** You chose to give only Copy the day. But a file that runs from 00:00:00 to 23:59:59 is headed "from 2027-01-08 00:00 to 06:00 UTC", which reads as six hours. A box round the whole day reads "00:00 to 00:00".
4. **Should one bad row refuse a whole file?** `15" laptop` does, even in a column that's ignored. So does one unset time of `0001-01-01T00:00:00Z`, and "Its requests are over 24 hours apart" gives no line to look at.
5. **Should a lead of three values have to beat each of them alone?** It does, and README.md now says so. Say that A + B + C matches 450 of 1,000 in the box and 0 of 1,000 outside, and A matches 900 and 400. Then A is a lead, at +50 points, and A + B + C is left out at +45, while weaker leads of +25 and +10 are shown.

### What was tried

All of it was in the built site, in Chromium.

- **Against a model written for this review:** 80 generated files, with random boxes, filters, pins and Back. The map, leads, warnings, charts, percentiles and table agreed every time. Values included `__proto__`, quotes, emoji and right-to-left text.
- **Odd files:** every kind of line ending, two files joined, a repeated byte order mark, UTF-16, zero bytes, offsets, a leap second, and the years 0, 1969 and 9999.
- **100,000 rows** that were quoted, not ASCII, nearly all skipped, or had long endpoints. They opened in 1 to 3 s, or 9 s with 41 more columns. A box took at most 0.7 s.
- **Replacing a file and getting it back,** under another name too. Choosing the same file after editing it, and dropping two files, a folder, or a file on the dialog.
- **Gestures and links:** Back or a new file during a preview, a held arrow key, two fingers, and damaged links. After some 200 changes in quick succession the address lags by up to 0.3 s, and Back undoes two steps that fell within that time. That isn't counted as a bug.
- **Layout:** long values and file names, and widths from 320 to 1,920 pixels.
