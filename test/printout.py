#!/usr/bin/env -S python3 -B
"""Prints the built page to PDF, and reads back what's on each sheet."""
import re

import chromium
import pdf

PAPERS = {
    "upright Letter": (8.5, 11),
    "sideways Letter": (11, 8.5),
    "upright A4": (8.27, 11.69),
    "sideways A4": (11.69, 8.27),
}


def squeezed(text):
    return re.sub(r"\s", "", text)


def find_step(marks, name, amount):
    """A step's name, bar and amount are painted in turn. Gives the places of the first and last."""
    texts = [at for at, mark in enumerate(marks) if mark.text]
    for first, last in zip(texts, texts[1:]):
        if (marks[first].text, marks[last].text) == (name, amount) and last > first + 1:
            return first, last
    raise AssertionError(f"the sum's sheet has no bar for {name} {amount}")


def check_chart(tab, sheets):
    total = tab.texts("figcaption b")[0]
    marks = next((it for it in sheets if any(mark.text == total for mark in it)), None)
    assert marks, "the sum isn't printed"
    steps = [find_step(marks, *it) for it in zip(tab.texts(".step .name"), tab.texts(".step .amount"))]
    assert len(steps) == 8
    bars = [marks[first + 1] for first, _ in steps]
    labels = [marks[at] for step in steps for at in step]
    sum_mark = next(it for it in marks if it.text == total)
    parts = bars + labels + [sum_mark]
    assert all(it.is_whole() for it in parts), "part of the chart is cut off"
    assert all(sum_mark.box.top < it.box.bottom for it in bars + labels), "the sum isn't beneath"
    assert all(min(it.color) < 0.6 for it in bars), "a bar is too pale to see"

    # The bars are to one scale, apart from those that are too short to be.
    spans = tab.each(".step", "['--start', '--end'].map(name => parseFloat(it.style.getPropertyValue(name)))")
    is_upright = abs(labels[0].box.bottom - labels[2].box.bottom) < 1
    lengths = [it.box.size()[is_upright] for it in bars]
    scale = max(lengths) / max(end - start for start, end in spans)
    for length, (start, end) in zip(lengths, spans):
        assert abs(length - (end - start) * scale) < 2, "a bar has the wrong length"

    area = pdf.Box.around([corner for it in parts for corner in it.box.corners()])
    own_words = tab.texts(".tick, figcaption")
    for at, mark in enumerate(marks):
        if mark in parts or not mark.shown.overlaps(area):
            continue
        if mark.text:
            assert any(mark.text in it for it in own_words), f"{mark.text!r} is in the chart"
        elif at > steps[-1][1]:
            raise AssertionError("something is painted over the chart")


def check(tab, paper, backgrounds, expected=()):
    """Prints the page as it is, and gives all the text that's printed."""
    sheets = pdf.pages(tab.pdf(*PAPERS[paper], backgrounds))
    printed = squeezed("".join(it.text for marks in sheets for it in marks if it.is_whole()))
    try:
        check_chart(tab, sheets)
        for text in [*expected, *tab.texts(".dates, .scope, .result h2, .caution p, .ranking :is(h2, footer)")]:
            assert squeezed(text) in printed, f"{text!r} isn't printed"
    except AssertionError as failure:
        raise SystemExit(f"{tab.run('location.href')} on {paper}, backgrounds {backgrounds}: {failure}")
    return printed


with chromium.open_tab() as tab:
    tab.visit("")
    amounts = ["Base $485,956.77", "Comparison $456,011.28", "The six steps add up to −$29,945.49"]
    printed = check(tab, "upright Letter", False, amounts)
    assert re.search(r"Effect1EthiopiaGuji[^−]*−\$6,482\.65", printed)

    tab.visit("?base=2025-01-01_2025-01-31&comparison=2026-02-01_2026-02-28")
    for paper in ["upright A4", "sideways Letter"]:
        check(tab, paper, False, ["Revenue fell $9,771.26", "31 days against 28"])

    # The window's shape mustn't matter, nor the kind of axis, the cautions or a notice.
    for address, width in [
        ("", 1280),
        ("?only=west&step=price&rounding=dollars", 390),
        ("?base=2025-01-01_2025-01-31&comparison=2026-02-01_2026-02-28", 1024),
        ("?base=2025-03-01_2025-03-07&comparison=2025-01-01_2025-12-31&step=damaged", 1920),
    ]:
        tab.visit(address, width)
        ranked = tab.each(".product", "it.firstChild.textContent") + tab.texts(".product small, .ranking .amount")
        for paper in PAPERS:
            for backgrounds in [False, True]:
                check(tab, paper, backgrounds, ranked)

    # Longer and longer lists push the chart past every part of a sheet. With long amounts it's on
    # its side, and the last ranking has more rows than the screen draws at once.
    for regions in range(4, 61, 7):
        units, products = (10**7 if regions % 2 else 10), (200 if regions == 60 else regions)
        rows = [f"2026-01-01,Mug {at}.,{at + 1},5,Region {at % regions}" for at in range(products)]
        rows += [f"2026-01-01,Tea,{units},90,Region 0", f"2026-01-02,Tea,{units * 2},70,Region 0"]
        tab.visit("")
        tab.open_file("\n".join(["date,product,units,price,region", *rows]))
        tab.click(".step.dropped")
        tab.wait_for(".ranking .product", "Mug")
        for paper in PAPERS:
            check(tab, paper, regions % 3 == 0, [f"Mug {at}." for at in range(products)])
