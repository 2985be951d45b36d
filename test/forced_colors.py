#!/usr/bin/env -S python3 -B
"""Looks at the built page's pixels in forced colors, as Windows' contrast themes set them."""
import chromium

# This keeps a picture in the page, as a function from an element to its pixels' luminance, plus the
# 0.05 that WCAG adds before it divides one by another for their contrast.
KEEP_PICTURE = """(async (name, png) => {
  const picture = await createImageBitmap(new Blob([Uint8Array.fromBase64(png)]));
  const canvas = new OffscreenCanvas(picture.width, picture.height).getContext('2d');
  canvas.drawImage(picture, 0, 0);
  const linear = byte => byte <= 10 ? byte / 3294.6 : ((byte / 255 + 0.055) / 1.055) ** 2.4;
  window[name] = element => {
    const { left, top, right, bottom } = element.getBoundingClientRect();
    const [x, y] = [Math.round(left), Math.round(top)];
    const { data } = canvas.getImageData(x, y, Math.round(right) - x || 1, Math.round(bottom) - y || 1);
    return Array.from({ length: data.length / 4 }, (_, at) =>
      0.05 + [0.2126, 0.7152, 0.0722].reduce((sum, weight, i) => sum + weight * linear(data[4 * at + i]), 0));
  };
})"""

# The window is tall enough for the whole page.
HEIGHT = 2400


def keep_picture(tab, name):
    tab.run(f"{KEEP_PICTURE}('{name}', '{tab.call('Page.captureScreenshot')['data']}')")


def share_changed(tab, selector):
    """For each element, the share of its pixels that contrast by 3 to 1 between the two pictures."""
    return tab.each(selector, """(([a, b]) =>
      a.filter((one, at) => Math.max(one / b[at], b[at] / one) >= 3).length / a.length)([before(it), after(it)])""")


def share_seen(tab, selector):
    """For each element, the share of its pixels that stand out from what's behind it."""
    keep_picture(tab, "before")
    tab.each(selector, "it.style.opacity = 0")
    keep_picture(tab, "after")
    tab.each(selector, "it.style.opacity = ''")
    return share_changed(tab, selector)


def unreadable(tab, selector):
    keep_picture(tab, "before")
    contrasts = tab.each(selector, """(range => {
      range.selectNodeContents(it);
      return Math.max(...before(range)) / Math.min(...before(range));
    })(new Range())""")
    assert contrasts
    return [text for text, contrast in zip(tab.texts(selector), contrasts) if contrast < 4.5]


def check(tab, chosen_names):
    ticks = share_seen(tab, ".segment .box svg")
    ticked = [name for name, share in zip(tab.texts(".segment .name"), ticks) if share > 0]
    assert ticked == chosen_names, f"{ticked} are ticked"
    lost = unreadable(tab, ":is(.segment, .step) :is(.name, .amount)")
    assert not lost, f"{lost} can't be read"
    bars = share_seen(tab, ".step .bar")
    assert len(bars) == 8 and min(bars) > 0.4, f"of each bar, {bars} shows"


def check_choosing(tab, step):
    """Clicks a step, which must change how it looks, and how the one that was chosen does."""
    was_chosen = tab.each(".step", "it.ariaPressed == 'true'")
    keep_picture(tab, "before")
    tab.click(f".step.{step}")
    tab.wait_for(f".step.{step}[aria-pressed=true]")
    keep_picture(tab, "after")
    for was, is_now, share in zip(was_chosen, tab.each(".step", "it.ariaPressed == 'true'"), share_changed(tab, ".step")):
        assert share > 0.1 if was != is_now else share < 0.02, f"choosing {step} changes {share} of a step"


with chromium.open_tab() as tab:
    for scheme in ["light", "dark"]:
        print(f"In {scheme} forced colors", flush=True)
        features = {"forced-colors": "active", "prefers-color-scheme": scheme}
        tab.call("Emulation.setEmulatedMedia", features=[{"name": k, "value": v} for k, v in features.items()])

        tab.visit("", height=HEIGHT)
        check(tab, [])
        tab.click(".regions .segment:last-child")
        tab.wait_for(".scope", "West")
        check(tab, ["West"])
        assert tab.texts(".step:is(.base, .comparison) .amount") == ["$161,808.87", "$122,315.97"]
        assert tab.texts(".step[aria-pressed=true] .name") == ["Mix"]
        check_choosing(tab, "price")
