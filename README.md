# Why Sales Changed

Revenue fell, and you have to say why. This page splits the difference between two periods into price, channel, volume, product mix, and products added or dropped. It explains a CSV file of your own, or a sample of two years' made-up orders from Kestrel, a coffee roaster. It runs in the browser with no server, and your rows are never sent or stored anywhere.

## Start it

The page is written in Stet, whose pages are experimental. Run this in the project's folder, and open the address that it prints.

    stet run --watch

It opens on the sample, which has real causes planted in it. Try West and Grocery, and then look at the timeline and its flags.

## Explain a file

Save this as `sales.csv`, click "Open a file", and choose it.

    date,channel,product,units,revenue
    2026-05-01,Web,Tea,10,100
    2026-05-01,Shop,Tea,10,60
    2026-05-01,Web,Mug,5,90
    2026-05-01,Web,Spoon,3,9
    2026-05-02,Web,Tea,5,55
    2026-05-02,Shop,Tea,13,78
    2026-05-02,Web,Mug,2,36
    2026-05-02,Web,Pot,1,25

The page sets May 1, 2026, the *base* period, against May 2, the *comparison*. It says "Revenue fell $65.00" and −25.1%, with no caution. A waterfall chart shows these amounts.

| Step | Amount | Why |
|-|-:|-|
| Base | $259.00 | This is May 1's revenue. |
| Price | +$5.00 | Five teas sold on the Web for $11 each, up from $10. |
| Channel | −$16.00 | More of the tea sold in the Shop, where it's cheaper. |
| Volume | −$50.00 | Tea and mugs fell from 25 units to 20, at an old average of $10. |
| Mix | −$20.00 | The dearer mugs lost share to the cheaper tea. |
| Added | +$25.00 | The pot sold only on May 2. |
| Dropped | −$9.00 | The spoons sold only on May 1. |
| Comparison | $194.00 | This is May 2's revenue. |

Mix is chosen at first, and ranks Mug at −$16.00 and then Tea at −$4.00. From there you can ask your own question.

1. Brush a period on each lane of the timeline, click its dates to type them, or pick a pair under Compare.
2. Click regions, channels or categories to filter by them.
3. Click a step of the chart to rank its products.
4. Take the answer away with "Copy summary" or "Download CSV", or send the address.

"Use the sample" goes back to Kestrel's orders, and "Download the sample" gives those as a file to imitate.

## What is proved, and what is only tested

It's proved that the six steps add up to the change in revenue to the cent, under every filter. It's also proved that a product sold in only one period never gets a price effect, and that unequal periods raise a caution. Reading a file's text, and how the page writes and draws the figures, are only tested. [The checks in full](#the-checks-in-full) has both lists.

    stet prove          # proves the claims
    stet test           # runs the tests
    stet test --scripts # also tries the built page in Chromium, which needs Python 3

## The rules

### How the change is split

The first four steps cover only the products that sold in both periods under the filter. A price is revenue ÷ units, so a discount moves it.

| Step | For each product |
|-|-|
| Price | (new price there − old price there) × new units there, added up over the channels that sold it in the comparison period |
| Channel | (old price there − old price over all the filter's channels) × new units there, added up likewise |
| Volume | (new units − old units) × the old average price of all those products |
| Mix | (new share of units − old share) × all new units × (old price − old average price) |
| Added | its revenue, if it sold only in the comparison period |
| Dropped | minus its revenue, if it sold only in the base period |

- Where a channel didn't sell the product in the base period, its new price there stands in for its old one.
- Mix goes by share, so products that all grow alike have none.
- Added and Dropped go by product alone, and don't mean launched and withdrawn. They include a seasonal product, or a slow one in a short period. So the sentences say "products sold only in the comparison period" and "products sold only in the base period".
- Amounts are whole cents. It's the waterfall's running total that is rounded, so a product's amount may go up or down to a cent. One that's exactly zero stays zero.

### Periods

The timeline runs from the orders' first date to their last, and only the sample's has flags. A month or week that's cut off by either end is just shorter.

- The comparison opens as the last three calendar months, up to the last date. The base is the same dates a year earlier, with February 28 for the 29th.
- If that doesn't fit, the periods are the timeline's two halves, with any odd middle day in neither.
- *Monthly figures* are those where no calendar month has two different dates. If the two halves would hold different numbers of such dates, the dates are halved instead, with any odd middle date in neither. Each period then runs from its half's first date to its last.
- For a file, Compare offers one, three and twelve months against a year earlier, each only where it fits. It's hidden if none does.
- Drag a period's middle to move it, or an edge to stretch it. An edge snaps to the nearest boundary, or back to where it began. Escape cancels a drag, and the arrow keys move a period.
- When it snaps to months, a drag moves a month whenever the pointer crosses into another. A month that's cut off moves as a whole one, and part of it keeps its days of the month. Any other period that isn't whole months moves by its month's length, so January 31 goes to March 3.
- Unequal periods get a caution, and are never rescaled. Periods that overlap get one too, and a shared day counts in both.
- "Make the base 31 days" keeps the base's first day, or else stops at the end of the timeline. But a base that ended before the comparison, and would grow into it, ends on the day before the comparison begins, if that fits in the timeline.

### Filters, the ranking and the summary

- Several names in one list widen the filter, and the lists narrow each other. Each name shows its own change under the other two lists' filters.
- A ranking begins with the products that pushed in the step's direction. The summary names up to three of those for each step.
- Beside a product's Price are its old price, new price and new units in each channel where the price moved. Beside its Channel are each channel's share, new units and old price, and the product's old average. Those prices have four decimals unless they're whole cents, so they give the amount to a hundredth of a cent a unit.
- With a file open, the top of the page, the summary and the CSV give its name and number of order lines. "Use the sample" is hidden on the sample.

### Whole dollars

The switch beside the result is off at first. It takes the cents off the headline, the sentences, the chart's amounts, the sum beneath the chart, and the summary. Each goes to the nearest dollar, with halves away from zero, so −$12.50 reads −$13.

- The change and the summary's leading products are always at their nearest dollars.
- If the six steps then miss the change, as few as it takes go to the dollar on their other side, those closest to a half first, and the leftmost on a tie. If the two totals don't differ by the change, one of them goes likewise, the comparison on a tie. No amount is ever a dollar or more from what it is in cents. With the switch on, Method says that a figure may be rounded the other way.
- An amount that shows as $0 has no sign or color, and a step's bar is then gray. The sentences leave such a step out. The summary names no products for it, nor any product that shows as $0.
- A change that shows as $0, but isn't zero, reads "Revenue changed by less than $1".
- The switch doesn't change the percentage, the cautions, the bars' lengths, the axis and where it's said to start, whether the chart stands upright, the three lists, the ranking or the CSV.

### Files

A file is a UTF-8 CSV, as a spreadsheet saves one, with at least two different dates. Its first row names the columns, in any order and capitals. Other columns, empty rows and spaces around a cell are ignored.

| Column | What it holds |
|-|-|
| date | It's written `2026-03-09`, or `3/9/2026` with the month first. A two-digit year or a time of day makes the row bad. |
| product | This is a name. |
| units | This is a whole number, at least 1, which may be written `3.00`. |
| revenue or price | This is the row's total, or the price of one unit. It has two decimals at most, and may be written `$5`, `$ 5` or `.50`. With both columns, price is ignored. |
| region, channel, category | These are names. Each is optional, and a blank or missing one is "(none)". |

- A number may have thousands commas, but one that's out of place, as in `12,50`, makes the row bad. So do negative units or money, which means that returns are refused.
- Names that differ only in capitals are one, spelled as first met.
- A file's lists, and ties in its rankings, go alphabetically. That passes over accents and goes by a number's value, so "Store 9" comes before "Store 10". The sample keeps its own order.
- A product has the category of its latest-dated row, the last of them on a tie. A category that no product ends up in isn't listed, and doesn't count toward the limit.
- A row with more or fewer cells than the first is bad, unless it's empty, and the page gives both counts.
- A row with a stray quote is one bad row, even if one of its quoted cells spans several lines.
- A quote that's never closed ends its row with its own line, even if later rows have quoted cells, and the lines after it are read as rows. But a later stray quote, or one after a space, closes it as in a spreadsheet, and the lines between are then one row.

A file that breaks these rules or a [limit](#limits) on size is refused whole, and the page's answer stays as it was. The page names the limit, or the column that's missing or repeated, where only a column that's used counts as repeated. It counts the bad rows, and shows the first ten, each with its spreadsheet row number and what's wrong where.

### The address

The address holds the file's name, the periods, the filter's names, the step and the rounding, as in `rounding=dollars`. Back undoes a change of period or filter, but passes over a change of step or rounding.

- An address that names no file shows the sample, so Back and Forward move between the two.
- If the file that it names isn't open, as after a reload, the page shows no figures and asks for it. Opening a file of that name answers the address's question. Any other file starts afresh, in cents.
- A damaged link falls back to the opening period or step, to cents, and to the filter's names that the page knows. A part that's missing or empty isn't damaged, nor is an extra one.
- A notice beside the result names each damaged part: base period, comparison period, filter, step or rounding. That includes a part that no longer fits its file, and a filter with a stray underscore, such as `only=west_`, where a name may have been cut off.
- The notice goes at the next change of period, filter, step or rounding, and stays out of the summary and the CSV.

### Screens and print

- In a window under 704 pixels wide, such as a phone's, the result comes above the three lists, and the ranking below them.
- A long list scrolls within itself, and a name in it is cut off after three lines. Evidence of more than six lines is folded away.
- The chart lies on its side when its amounts are too long to stand side by side, as from several million dollars a period.
- The axis often starts above zero. The two totals are then drawn cut short, so their lengths aren't in proportion.
- In print, on Letter or A4 and either way up, the chart is whole on one sheet. The headline and the cautions stay with it if they fit, which can leave the foot of the sheet before blank. The periods, the lists and every ranked product print too.
- In high contrast (forced colors), only the chosen names are ticked, and the chosen step is framed and has its name highlighted. The bars take the theme's color for text, so a gain is told from a loss by its sign.

## Limits

A file can have at most 200,000 order lines, 2,000 products, 60 names in a list, 60 calendar months, $100,000 a unit, and 100 million units and $10 billion in all.

Some files aren't read as they were meant.

- A file that's cut off partway through a row is usually refused, but a cut in a row's last cell, or between rows, can't be noticed.
- Two stray quotes can make one cell of the rows between them, and the file then opens without those rows.
- With old Mac line endings, an unclosed quote takes in the rows after it, and the file is still refused.
- Dates with the day first are read with the month first, if no day is over 12.
- A name that's spelled another way, even by a space inside it, is another name.

Some answers can mislead.

- A shift between regions with different prices reads as Price.
- Volume is at the average price, so a cheap product can be blamed for more than it ever earned, and Mix gives some back.
- One product's effects needn't add up to its own change, though those of all the products do.
- Among very many products, Mix's shares can read 0.0%.
- In whole dollars, a period's total can differ by a dollar, depending on what it's compared with. A leading product can also be a dollar from a step that's all its own.
- The cautions count days, even for monthly figures. Two months' rows against two can be flagged as 32 days against 31, with a revenue per day that means little. Periods that you choose can hold three months' rows against two with no caution, and "Make the base 31 days" can take a month's rows in or out.
- A base that stops at February 28 doesn't run on to the 29th. So month ends that stop at February 28, 2025 are set against a year earlier without that February's rows, and with no caution.

The page has these limits too.

- Only the latest file is kept, so going Back to an earlier one asks for it again.
- A link knows a file only by its name, and can't tell two of the same name apart.
- The address holds the file's name, the periods and the names in the filter. So the browser's history keeps those, and the page's host sees them on a reload.
- The page has been tried only in Chromium.

## The checks in full

### Proved

The proofs hold for any order lines of up to 2,000 products, and any periods and filter. They cover the figures that are worked out, and don't rule out that the page stops with an error, as it would if a sum overflowed.

These hold of the split (`bridge.stet`).

- The six steps add up to the change in the order lines' revenue, to the cent, and each step is the sum of its products' amounts.
- Each product has the units and revenue of its own lines, in all and in each channel. A line counts if its day is in the period, ends included, and it matches a choice in every list that has any.
- A product sold in only one period has no price, channel, volume or mix effect, and all its revenue is added or dropped. One sold in both is neither added nor dropped.
- For a product sold in both, each amount is less than a cent from its formula above, and so is the whole Volume step. The average price and the shares count only the products that sold in both.
- A product gains from Price only if its price rose in some channel, and loses only if it fell in one. It has no Channel effect if each channel kept its share of the product's units.
- A product gains from Volume only if it sold more units, and loses only if it sold fewer.
- A product gains from Mix only if it's dearer than average and won share, or cheaper and lost share. A loss needs the reverse.

These hold of the totals, steps and change as they're rounded for showing (`rounding.stet`).

- In cents they're the split's own. In whole dollars each is less than a dollar from that, and never has the other sign.
- Either way, the six steps add up to the change, which is the difference between the two totals.
- In whole dollars the change is at its nearest dollar, with halves away from zero. So are the six steps, if they then add up to the change, and the two totals, if they then differ by it. Where they don't, which ones are rounded the other way is only tested.

These hold of the rest.

- If a file opens, each row that was read from it is one order line, with the same day, units and revenue. So with no filter, each period's revenue is that of the rows in it (`intake.stet`).
- An address that's about the sample gets the sample's orders. One that's about a file gets the open file's orders if it has that name, and otherwise gets none (`address.stet`).
- The opening periods lie within the timeline, and the comparison ends on its last day (`pairs.stet`).
- The change beside a region, channel or category is the one that the waterfall shows, in cents, if you choose just that name in its list and leave the other lists as they are. The changes of several chosen names add up to the waterfall's (`segments.stet`).
- The cautions are raised exactly when the lengths differ, and when the periods share a day (`verdict.stet`).
- A step's ranking lists each product whose amount isn't zero, once and at that amount. It's in order, and adds up to the step in cents (`ranking.stet`). Equal amounts keep the products' own order, but rounding can leave two products with the same sales a cent apart.
- Each bar spans its amount to the cent, even with whole dollars on. Each step starts where the bar before it ends, and the last ends level with the comparison. Every bar ends within the axis (`waterfall.stet`).
- Each day's revenue on the timeline, before it's smoothed, is that of its lines under the filter (`trend.stet`).
- "Make the base 31 days" makes the two lengths equal, and places the base as described above. If the base ended before the comparison it still does, unless there are too few days before it (`periods.stet`).
- A period that's dragged or moved stays within the timeline. When you drag one edge, the other stays put. Snapping to days, the edge follows the pointer exactly, until it meets the other edge or the end of the timeline. Snapping to weeks or months, it never goes against the pointer, or twice as far (`brush.stet`).

The claims compare the code with `ledger.stet` and `formulas.stet`, which say separately which lines count and what the formulas are. Those two call none of the code's functions, and have to stay that way.

Some things are checked as the page runs, wherever the compiler can't tell. A period must run forward. A line must be within the timeline, have at least one unit and no negative revenue, and be in its product's category. An amount must have no cents left when it's written in whole dollars.

The compiler checks that no code uses Stet's ports for HTTP requests or for the browser's storage (`package.stet`). That doesn't cover the address.

### Only tested

- Tests cover which files open and which are refused, and what's said of them. They try the format, each limit at its edge, rows of any length, a cut at any byte before a row's last cell, and the bad rows' count and numbers among drawn quotes and line breaks.
- They cover merging and sorting the names, and giving each line its product, region, channel and category.
- They cover which dates open and are offered, and that flat monthly figures that are halved open with no change.
- They cover writing and reading the address, including which file it names, and the notice of a damaged link. The page draws just the orders that were picked for its address, through reloads, Back and Forward.
- On drawn orders, the whole Price, Channel and Mix steps are each less than a cent from their exact amounts. Channel can be a full cent off if the running total is at half a cent both before and after it.
- The page asks about the periods and filter that were chosen, and shows each amount under the right name, with the right sign and color. Each cause has the right words in both directions, and the cautions are beside the result.
- A product's Price or Channel amount can be worked out from the evidence beside it.
- The summary and the CSV are compared whole with a case worked by hand, and with the screen under a filter. The summary's leaders are tested on drawn orders too.
- Whole dollars move as few figures as they can, and those closest to a half. The headline, the sentences, the chart and the summary write the rounded figures, and agree under each of the sample's names. Tests also cover what's left out at $0, and what the switch leaves alone.
- The bars are measured upright and on their side, on axes that are cut, start at zero or go below it. Of the lines between them, only the level given to the style sheet is read back.
- The opening screen at 1280×720 has all eight bars in view with their names and amounts, and a phone has the result above the lists. The chart's labels don't collide, from a phone to a desktop. Long names, full lists and amounts in the trillions are measured too.
- The chart prints whole, to scale and clear of all else, and the rest prints too. `test/printout.py` reads this back from Chromium's PDFs.
- In light and dark forced colors the text can be read, the bars show, and just the chosen names and step are marked. `test/forced_colors.py` reads the pixels of Chromium's emulation, and Windows itself hasn't been tried.
- Tests cover the timeline's smoothing and outline, the keys, and the rest of a drag. That's which part is grabbed, turning pixels into days, which week or month it snaps to, and how far a whole period moves.
- The sample doesn't overflow in the longest and shortest periods, and files with extreme amounts or damaged text cause no panic.
- The example above is a test, and `limits.tests` has examples of several limits.

## The code

It's all in `site/src`, where `x.tests` has the tests of `x.stet`, and `helpers.tests` has what they share. The rules are in files with no vars or views, and their longer proofs are in `site/src/proofs`.

- `intake` opens a file, with the help of `row_reader`, `cells`, `sheet` and `names`. `refusal` has the limits on size, and all that's said of a refused file.
- `kestrel`, `story` and `sample` make up the sample, and `origin` has every way in which the page treats it unlike a file.
- `orders` adds up each product's sales, `attribution` works out its part in each cause, and `bridge` adds those up into the `steps`.
- `rounding` gives the figures that are shown, and `verdict` and `report` put them into words.
- `source` and `dashboard` have the state, and `app` puts the views together.

The page uses Stet's look, icons, data table, menus, popovers, dialog, toasts and file button. It leaves out these parts.

- `range_slider` doesn't fit, since a brush also has to be drawn afresh, moved whole, and snapped to months of different lengths.
- `MultiSelect` doesn't fit, since the filters are a chart too, and have to stay in view.
- `tooltips` don't fit, since the timeline's notes should open at a tap. They're popovers.
- The queue and drop zone of `uploads` aren't needed, since nothing is uploaded, and a file is opened by its button.
- `shortcuts` isn't needed, since the only keys are Escape and the arrows on a lane.
