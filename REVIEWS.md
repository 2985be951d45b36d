# Reviews

## 2027-01-08, at 1abbe13

**No bug was found.** There are some cases for the owner below.

### What was tried

All of it was on the built page, in Chromium.

- About 400 drawn files, from a few cents to the limits, with odd names and file names, under drawn periods and filters. The chart, the three lists and each product's amount in the CSV agreed with a separate working in exact fractions. Whole dollars followed README.md's rule and matched the summary, and a reload and reopening gave the same answer.
- About 1,000 random drags, keys, clicks, resizes, changes of file, Backs and Forwards, some in the middle of a drag. At every fourth, the page was the same as a fresh one at its address.
- Some 40 files by hand: stray quotes, each line ending, line breaks in cells, the same content twice, a file cut short, UTF-16, the years 0 and 9999, no revenue, huge numbers and formulas as names. Also a file that was changed and chosen again, and damaged links.
- A file with 200,000 lines, 2,000 products, 60 names in each list and 60 months. It opened in 4 s, a filter or a step took half a second at most, the CSV about a second, and a drag 0.35 s a move. Damaged copies were refused within 3 s.
- The whole-dollar ticket's cases, typed dates, touch, and widths from 320 to 1,920 pixels.

### For the owner to decide

Each of these follows README.md or isn't ruled out by it, but could mislead a manager. Those that can cost the most come first. A file's columns are `date,product,units,revenue` unless others are given.

1. **A file that's cut off in its last row can open with no warning.** With the columns `date,product,units,revenue,region,channel,category`, give `2026-05-01,Tea,10,100,West,Web,Drinks`, and the same row for May 2, cut off at `2026-05-02,Tea,10,10`. Revenue didn't change, but the page says "We lost $90.00 to a shift toward cheaper channels", and all of Tea moves to the category "(none)". Should a row with fewer cells than the first be bad, as one with more is?
2. **Two stray quotes can swallow the rows between them.** After `2026-05-01,Tea,10,100` and `2026-05-02,Tea,10,100`, give `2026-05-02,"Saw,1,30`, `2026-05-02,Tea,50,500` and `2026-05-02,Nail 3",1,5`. The file opens with 3 order lines of the 5, and "Revenue rose $5.00" where the rows rose $535. It's valid CSV, with one name that spans three lines, and only a file that's written by hand or by a careless export would have it. Should a name with a line break be bad?
3. **Monthly rows with the day first open as twelve days of January.** `01/01/2026`, `01/02/2026` and so on to `01/12/2026` give Jan 1–6 against Jan 7–12. No day is over 12, so nothing is refused. Should the page say how it read such dates?
4. **In whole dollars, a period's revenue depends on what it's compared with.** This belongs with the question in README.md. The sample's Q4 2026 ($456,011.28) reads $456,012 against Q4 2025, and $456,011 against Q3 2026, so two slides can disagree. It's common: a step or a total is off its nearest dollar on the opening screen and under 10 of the sample's 13 names, and a total on that screen and under 5 of them.
5. **In whole dollars, a step can disagree with its only product.** `2026-05-01,Mug,1,10.40` and `2026-05-02,Tea,1,20.60` give "Added: +$20, led by Tea (+$21)". A step of $0.30 can also be named as "$1 from higher prices", with no product behind it in the summary.
6. **A name that's spelled another way changes the cause.** Tea that goes from $10 in the channel "Web" to $12 in "Website" gains "from a shift toward dearer channels", and nothing from Price. "Green Tea" with two spaces or a no-break space is another product, so it's dropped and added. So is a Turkish name in capitals, such as IŞIK for Işık.
7. **Volume can blame a product for more than it ever earned.** The owner has accepted this, but the summary gives no hint of why. Beside $1,000 of Tea in 100 units each day, stickers that fall from $10 in 10 units to $1 in 1 give "Volume: −$82.64, led by Sticker (−$82.64)".
8. **With many products, the evidence for Mix says little.** Among 2,000, the first in the ranking can read "Share 0.0% → 0.0%" beside −$1,314.08.
