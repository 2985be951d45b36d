# Why Sales Changed

Revenue fell, and you have to say why. This page splits the difference between two periods into price, volume, product mix, and products added or dropped. The data is two years of made-up order lines from a coffee roaster, with real causes planted in them. It runs in the browser, with no server.

It's written in Stet, whose pages are experimental. It has been tried only in Chromium.

    stet run --watch    # serves the page
    stet test           # runs the tests
    stet prove          # proves the claims

## Using it

1. **Brush a period on each lane** of the timeline. Drag its middle to move it, or an edge to stretch it. Escape cancels a drag, and the arrow keys move a period. Click its dates to type them, or pick a ready-made pair under Compare.
2. **Click regions, channels or categories.** Several in one list widen the filter, and the lists narrow each other. Each name shows its own change under the other two lists' filters.
3. **Click a step of the waterfall** to rank its products. Those that pushed in the step's direction come first.
4. **Take the answer away** as a summary or a CSV file, or send the address, which holds the periods, filters and step. Back undoes a change of period or filter. A part of an address that can't be read is ignored.

Try West and Grocery, and then look at the timeline and its flags.

## How the change is split

The brief leaves the formulas open, so these are this page's choices. The first three cover only the products that sold in both periods under the filter.

| Step | For each product |
|-|-|
| Price | (new price − old price) × new units, where a price is revenue ÷ units |
| Volume | (new units − old units) × the old average price of all those products |
| Mix | (new share of units − old share) × all new units × (old price − old average price) |
| Added | its revenue, if it sold only in the comparison period |
| Dropped | minus its revenue, if it sold only in the base period |

- Mix goes by share, so products that all grow alike have none. The cost is that one product's effects needn't add up to its own change. Those of all the products do.
- Amounts are whole cents. Rounding can leave a cent of mix on a product whose exact mix is zero.
- A discount moves a price, and so does a shift between channels.
- Unequal periods are flagged, and never rescaled. Periods may overlap, which is flagged too, and a shared day counts in both.

## Its rules

**Proved,** for any order lines, periods and filter, unless a sum overflows, which panics:

- The five steps add up to the change in the order lines' revenue, to the cent (`bridge.stet`).
- A product sold in only one period has no price, volume or mix effect, and one sold in both is neither added nor dropped (`bridge.stet`).
- The caution about unequal lengths is raised exactly when the lengths differ (`verdict.stet`). That it's shown beside the result, and in the summary and the CSV, is only tested.
- Given a product's units and revenue, its price effect is the formula's to the nearest cent, and its volume effect is less than a cent off. Each is zero if that price or those units didn't change (`steps.stet`).
- A step's ranking is in order, and adds up to the step (`ranking.stet`).
- In cents, each bar is as long as its amount, and each step starts where the bar before it ends (`waterfall.stet`).

**Only tested:**

- Which lines a period or a filter lets through, and which amount goes by each step's name. The claims share those definitions with the code.
- That each product gets its own lines' revenue, that its mix is within a cent and a half of the formula, and that it's ranked once.
- The changes beside the filters' names, the timeline's curve, snapping, and the address.
- All that's written, drawn and exported, and every gesture. Page tests read back the figures and measure the bars.

## The code

It's all in `site/src`. The files named above, with `orders`, `periods`, `brush` and `segments`, have the rules, and no vars or views. `story` and `sample` make up the data, `dashboard` has the state, and `app` puts the views together.

The page uses Stet's look, icons, data table, menus, popovers, dialog and toasts. It leaves these parts:

- `range_slider`, since a brush also has to be drawn afresh, moved whole, and snapped to months of different lengths.
- `MultiSelect`, since the filters are a chart too, and have to stay in view.
- `tooltips`, since the timeline's notes should open at a tap. They're popovers.
- `shortcuts`, since the only keys are Escape and the arrows on a lane.
