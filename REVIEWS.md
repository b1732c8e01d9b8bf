# Reviews

## 2027-01-08, at 71e9071

One bug, which is only in the reason for a refusal. No wrong count, lead, chart or percentile was found.

### The bug: a very large file is called empty

Make this file of 564 MB, as a whole day's export from a busy service could be, and open it by "Open a file":

    (echo time,ms,version,region,customer,endpoint
     yes 2027-01-08T14:00:00Z,100,4.2,eu,acme,/checkout | head -n 12000000) > day.csv

- **The right answer** is "day.csv wasn't opened. It has over 100,000 rows.", or else that it's too large to read. README.md says that the page says which reason applies, and the engineer needs to know that a shorter export would open.
- **The page says** "day.csv wasn't opened. It's empty.", which tells her that her export failed. That happened in each of three tries.
- With 11,000,000 rows (517 MB) the reason is right, but the page is frozen for 48 s first. With 2,000,000 (94 MB) it's frozen for 9 s, and with 100,001 for 0.6 s.

### For the owner to decide

Each of these follows today's rules, and could still hurt a user.

1. **Should a chart name the value that has all the requests?** In the pin ticket's accounts.csv, with no box, pin c9, click it and unpin it. Under "Only customer c9", Customer shows eight values at 0%, and then "4 other values" at 100%. The same happens to a box of 19 requests that all come from a small customer. A pin only helps if she already knows the name.
2. **Should a pin find a name as the page shows it?** A customer `Acme  Inc`, with two spaces, is shown as "Acme Inc". Typing that gets "There's no such customer in this file." So does a name whose space is a no-break one, or whose é is stored as e and an accent. Nor is a no-break space dropped from around a name or a cell, so `eu` with one after it is a second region that looks the same.
3. **Should a span of a day or more say so?** You chose to give only Copy the day. But a file that runs from 00:00:00 to 23:59:59 is headed "from 2027-01-08 00:00 to 06:00 UTC", which reads as six hours. A box round the whole day reads "00:00 to 00:00".
4. **Should one bad row refuse a whole file?** `15" laptop` does, even in a column that's ignored. So does one unset time of `0001-01-01T00:00:00Z`, and "Its requests are over 24 hours apart" gives no line to look at.
5. **Should a lead of three values have to beat each of them alone?** It does, and README.md now says so. Say that A + B + C matches 450 of 1,000 in the box and 0 of 1,000 outside, and A matches 900 and 400. Then A is a lead, at +50 points, and A + B + C is left out at +45, while weaker leads of +25 and +10 are shown.

### What was tried

All of it was in the built site, in Chromium.

- **Against a model written for this review:** 80 generated files, with random boxes, filters, pins and Back. The map, leads, warnings, charts, percentiles and table agreed every time. Values included `__proto__`, quotes, emoji and right-to-left text.
- **Odd files:** every kind of line ending, two files joined, a repeated byte order mark, UTF-16, zero bytes, offsets, a leap second, and the years 0, 1969 and 9999.
- **100,000 rows** that were quoted, not ASCII, nearly all skipped, or had long endpoints. They opened in 1 to 3 s, or 9 s with 41 more columns. A box took at most 0.7 s.
- **Replacing a file and getting it back,** under another name too. Choosing the same file after editing it, and dropping two files, a folder, or a file on the dialog.
- **Gestures and links:** Back or a new file during a preview, a held arrow key, two fingers, and damaged links. After some 200 changes in quick succession the address lags by up to 0.3 s, and Back undoes two steps that fell within that time. That isn't counted as a bug.
- **Layout:** long values and file names, and widths from 320 to 1,920 pixels.
