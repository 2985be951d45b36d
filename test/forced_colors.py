#!/usr/bin/env -S python3 -B
"""Looks at the built page's pixels in forced colors, as Windows' contrast themes set them."""
import chromium

# This keeps a picture in the page, as a function from an element to its pixels' luminance, plus the
# 0.05 that WCAG adds before it divides one by another for their contrast.
KEEP_PICTURE = """(async (name, png) => {
  const picture = await createImageBitmap(new Blob([Uint8Array.fromBase64(png)]));
  const canvas = new OffscreenCanvas(picture.width, picture.height).getContext('2d');
  canvas.drawImage(picture, 0, 0);
  const linear = byte => byte <= 10 ? byte / 3294.6 : ((byte / 255 + 0.055) / 1.055) ** 2.4;
  window[name] = element => {
    const { left, top, right, bottom } = element.getBoundingClientRect();
    const [x, y] = [Math.round(left), Math.round(top)];
    const { data } = canvas.getImageData(x, y, Math.round(right) - x || 1, Math.round(bottom) - y || 1);
    return Array.from({ length: data.length / 4 }, (_, at) =>
      0.05 + [0.2126, 0.7152, 0.0722].reduce((sum, weight, i) => sum + weight * linear(data[4 * at + i]), 0));
  };
})"""

# Even on a phone, this is tall enough to reach the top of the ranking.
HEIGHT = 2000


def keep_picture(tab, name):
    tab.run(f"{KEEP_PICTURE}('{name}', '{tab.call('Page.captureScreenshot')['data']}')")


def share_changed(tab, selector):
    """For each element, the share of its pixels that contrast by 3 to 1 between the two pictures."""
    return tab.each(selector, """(([a, b]) =>
      a.filter((one, at) => Math.max(one / b[at], b[at] / one) >= 3).length / a.length)([before(it), after(it)])""")


def share_seen(tab, selector):
    """For each element, the share of its pixels that stand out from what's behind it."""
    keep_picture(tab, "before")
    tab.each(selector, "it.style.opacity = 0")
    keep_picture(tab, "after")
    tab.each(selector, "it.style.opacity = ''")
    return share_changed(tab, selector)


def unreadable(tab):
    """Gives each piece of text that's in view, and doesn't contrast by 4.5 to 1 with what's around it."""
    keep_picture(tab, "before")
    return tab.run("""[...document.querySelectorAll('main *')]
      .filter(it => it.checkVisibility() && !it.closest('.sr-only'))
      .flatMap(it => [...it.childNodes].filter(node => node instanceof Text && /\\w/.test(node.data)))
      .filter(node => {
        const range = new Range();
        range.selectNode(node);
        const { x, y, width, height } = range.getBoundingClientRect();
        if (document.elementFromPoint(x + width / 2, y + height / 2) != node.parentElement) return false;
        const pixels = before(range);
        return Math.max(...pixels) / Math.min(...pixels) < 4.5;
      })
      .map(node => node.data)""")


def check(tab, chosen_names):
    faults = []
    ticks = share_seen(tab, ".segment .box svg")
    ticked = [name for name, share in zip(tab.texts(".segment .name"), ticks) if share > 0]
    if ticked != chosen_names:
        faults.append(f"{ticked} are ticked")
    if lost := unreadable(tab):
        faults.append(f"{lost} can't be read")

    # A thin bar may lie along a line of the chart's.
    bars = share_seen(tab, ".step .bar")
    if len(bars) != 8 or min(bars) <= 0.4:
        faults.append(f"{sum(it > 0.4 for it in bars)} of the chart's bars show")

    meters = ":is(.filters, .ranking tr:first-child) .meter span"
    for width, share in zip(tab.each(meters, "it.offsetWidth"), share_seen(tab, meters)):
        if width > 4 and share < 0.4:
            faults.append("a bar in a list or the ranking doesn't show")
            break

    assert not faults, f"{tab.run('location.search')}: {'; '.join(faults)}"


def check_choosing(tab, step):
    """Clicks a step, which must change how it looks, and how the one that was chosen does."""
    was_chosen = tab.each(".step", "it.ariaPressed == 'true'")
    keep_picture(tab, "before")
    tab.click(f".step.{step}")
    tab.wait_for(f".step.{step}[aria-pressed=true]")
    keep_picture(tab, "after")
    for was, is_now, share in zip(was_chosen, tab.each(".step", "it.ariaPressed == 'true'"), share_changed(tab, ".step")):
        assert share > 0.1 if was != is_now else share < 0.02, f"choosing {step} changes {share} of a step"


with chromium.open_tab() as tab:
    for scheme in ["light", "dark"]:
        print(f"In {scheme} forced colors", flush=True)
        features = {"forced-colors": "active", "prefers-color-scheme": scheme}
        tab.call("Emulation.setEmulatedMedia", features=[{"name": k, "value": v} for k, v in features.items()])

        tab.visit("", height=HEIGHT)
        check(tab, [])
        tab.click(".regions .segment:last-child")
        tab.wait_for(".scope", "West")
        check(tab, ["West"])
        assert tab.texts(".step:is(.base, .comparison) .amount") == ["$161,808.87", "$122,315.97"]
        assert tab.texts(".step[aria-pressed=true] .name") == ["Mix"]
        check_choosing(tab, "price")

        # The chart is upright and then on its side, on an axis that's cut and one that goes below zero.
        for width in [1280, 390]:
            tab.visit("?base=2026-03-01_2026-03-07&comparison=2025-01-01_2025-12-31&step=dropped", width, HEIGHT)
            check(tab, [])
            tab.visit("?only=south_west_grocery_tea&rounding=dollars", width, HEIGHT)
            check(tab, ["South", "West", "Grocery", "Tea"])
            for step in ["base", "added"]:
                check_choosing(tab, step)
                check(tab, ["South", "West", "Grocery", "Tea"])

        # With long amounts, each bar is below its name.
        tab.visit("", height=HEIGHT)
        tab.open_file("date,product,units,price\n2026-01-01,A,1,100000\n2026-01-02,A,99999999,0.01")
        check_choosing(tab, "volume")
        check(tab, [])
