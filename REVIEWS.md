# Reviews

## 2027-01-08, at 1abbe13

**No bug was found.** There are some cases for the owner below.

### What was tried

All of it was on the built page, in Chromium.

- About 400 drawn files, from a few cents to the limits, with odd names and file names, under drawn periods and filters. The chart, the three lists and each product's amount in the CSV agreed with a separate working in exact fractions. Whole dollars followed README.md's rule and matched the summary, and a reload and reopening gave the same answer.
- About 1,000 random drags, keys, clicks, resizes, changes of file, Backs and Forwards, some in the middle of a drag. At every fourth, the page was the same as a fresh one at its address.
- Some 40 files by hand: stray quotes, each line ending, line breaks in cells, the same content twice, a file cut short, UTF-16, the years 0 and 9999, no revenue, huge numbers and formulas as names. Also a file that was changed and chosen again, and damaged links.
- A file with 200,000 lines, 2,000 products, 60 names in each list and 60 months. It opened in 4 s, a filter or a step took half a second at most, the CSV about a second, and a drag 0.35 s a move. Damaged copies were refused within 3 s.
- The whole-dollar ticket's cases, typed dates, touch, and widths from 320 to 1,920 pixels.

### For the owner to decide

Each of these follows README.md or isn't ruled out by it, but could mislead a manager. Those that can cost the most come first. A file's columns are `date,product,units,revenue` unless others are given.

1. **A file that's cut off in its last row can open with no warning.** With the columns `date,product,units,revenue,region,channel,category`, give `2026-05-01,Tea,10,100,West,Web,Drinks`, and the same row for May 2, cut off at `2026-05-02,Tea,10,10`. Revenue didn't change, but the page says "We lost $90.00 to a shift toward cheaper channels", and all of Tea moves to the category "(none)". Should a row with fewer cells than the first be bad, as one with more is?
2. **Two stray quotes can swallow the rows between them.** After `2026-05-01,Tea,10,100` and `2026-05-02,Tea,10,100`, give `2026-05-02,"Saw,1,30`, `2026-05-02,Tea,50,500` and `2026-05-02,Nail 3",1,5`. The file opens with 3 order lines of the 5, and "Revenue rose $5.00" where the rows rose $535. It's valid CSV, with one name that spans three lines, and only a file that's written by hand or by a careless export would have it. Should a name with a line break be bad?
3. **Monthly rows with the day first open as twelve days of January.** `01/01/2026`, `01/02/2026` and so on to `01/12/2026` give Jan 1–6 against Jan 7–12. No day is over 12, so nothing is refused. Should the page say how it read such dates?
4. **In whole dollars, a period's revenue depends on what it's compared with.** This belongs with the question in README.md. The sample's Q4 2026 ($456,011.28) reads $456,012 against Q4 2025, and $456,011 against Q3 2026, so two slides can disagree. It's common: a step or a total is off its nearest dollar on the opening screen and under 10 of the sample's 13 names, and a total on that screen and under 5 of them.
5. **In whole dollars, a step can disagree with its only product.** `2026-05-01,Mug,1,10.40` and `2026-05-02,Tea,1,20.60` give "Added: +$20, led by Tea (+$21)". A step of $0.30 can also be named as "$1 from higher prices", with no product behind it in the summary.
6. **A name that's spelled another way changes the cause.** Tea that goes from $10 in the channel "Web" to $12 in "Website" gains "from a shift toward dearer channels", and nothing from Price. "Green Tea" with two spaces or a no-break space is another product, so it's dropped and added. So is a Turkish name in capitals, such as IŞIK for Işık.
7. **Volume can blame a product for more than it ever earned.** The owner has accepted this, but the summary gives no hint of why. Beside $1,000 of Tea in 100 units each day, stickers that fall from $10 in 10 units to $1 in 1 give "Volume: −$82.64, led by Sticker (−$82.64)".
8. **With many products, the evidence for Mix says little.** Among 2,000, the first in the ranking can read "Share 0.0% → 0.0%" beside −$1,314.08.

## 2027-01-08, a second review, at 77fc9da

**Three bugs were found.** None of them changes an amount. Two are in how the page is drawn, and one is in what's said of a refused file.

### What was tried

All of it was on the built page, in Chromium 156, and in places that the review above doesn't name.

- Printing to PDF on Letter and A4, dark mode, emulated high contrast, the keyboard alone, and three other time zones and locales.
- A ranking of up to 600 products at widths from 390 to 1,920: scrolled to its end, sorted by each column, filtered while scrolled, and printed. No row was missing.
- Dates that are impossible, half erased or abandoned, 400 quick presses of an arrow key, and a swipe down the page that starts on a lane.
- A second file, "Use the sample" or Back while a file is being read. Also going offline, plain HTTP, leaving the page and coming back, and opening the page's own downloads.
- Some 30 files with the marks of real exports, such as a totals row, accounting formats and notes of several lines. 200,000 rows that each have a stray quote were refused within 2 s.
- Wide files of 200,000 lines. One with 79 columns (139 MB) opened in 24 s, and one with 254 (450 MB) in 65 s. A million lines (311 MB) took 35 s to refuse.

### Bugs, worst first

SPEC.md and README.md don't mention printing or high contrast. The first two count as bugs because no owner would want what the page does there.

1. **In print, the ranking covers the waterfall.**
   - Input: open the sample, and print it or save it as a PDF, on upright Letter paper with the default margins.
   - Right: the whole chart with its steps' names, as on the screen. It's the answer that she takes to the meeting.
   - Seen: page 1 is blank where the chart belongs. On page 2, its top half is drawn over the ranking's heading, and the table hides the rest. All eight names, the Comparison bar and the sum beneath are lost. Base, Mix, Added and Dropped are cut off at one line, so their lengths are wrong too. It's the same with backgrounds on. On A4 the opening screen is fine, but one with a caution isn't: `?base=2025-01-01_2025-01-31&comparison=2026-02-01_2026-02-28` loses four of its eight amounts as well.
2. **In high contrast, every filter looks ticked, and seven of the eight bars vanish.**
   - Input: turn on forced colors, as Windows' contrast themes do, open the sample and click West. This was seen with Chromium's emulation of `forced-colors: active`, both light and dark.
   - Right: only West is ticked, its name can be read, and the chart has eight bars, as in the usual colors.
   - Seen: every region, channel and category has a tick, though the figures are for West alone. West's own name in the list is white on near white, or black on near black. Only the chosen step has a bar.
3. **A stray quote in a row with a line break throws off the bad rows' count and numbers.**
   - Input:

     ```
     date,product,units,revenue,note
     2026-05-01,Nail 3",1,5,"Call first
     Back door"
     2026-05-02,Tea,10,100,
     2026-05-02,Mug,x,12,
     ```

   - Right: two bad rows, 2 and 4, since README.md gives each "its spreadsheet row number". With `Nail` for `Nail 3"`, the page itself calls Mug's row 4.
   - Seen: "It has 3 bad rows", with "Row 3: a cell has a stray quote" and "Row 5: units “x” isn't a number". Row 3 is Tea's, which is sound, and there's no row 5. The file is rightly refused.

### For the owner to decide

These follow README.md, but could mislead a manager. A file's columns are `date,product,units,revenue` unless others are given.

1. **A shift between regions is blamed on prices.** Add the column `region`, and give `2026-05-01,Tea,10,100,South`, `2026-05-01,Tea,10,200,West`, `2026-05-02,Tea,15,150,South` and `2026-05-02,Tea,5,100,West`. No price changed, and neither region alone has a Price step, but together they read "We lost $50.00 to lower prices". Channels have a step for this. Should regions, or should Method warn of it?
2. **Flat monthly figures can open as a fall, with no caution.** Give `2026-01-01,Tea,10,100`, and the same on the first of each month through May. The halves are Jan 1 – Mar 1 and Mar 3 – May 1, which have 60 days each, but three months' rows against two. The page says "Revenue fell $100.00", and blames fewer units. Should it notice a file that has one date a month?
3. **An unquoted thousands comma can turn $1,200 into $1.** Add the column `note`, and give `2026-05-01,Tea,10,900` and `2026-05-02,Tea,10,1,200.00`. The page says "We lost $899.00 to lower prices", where revenue rose $300. It takes rows that leave off their empty last cell, so refusing short rows, as the first case of the review above asks, would catch this file too.
4. **The ranking stays scrolled when the filter changes.** At 1280×720, scroll the sample's Mix ranking to its end, and click West. The new ranking shows from its 15th product, and most of those in view are gains, beside a step of −$7,078.67. Should it go back to its top, as it does for another step?
