"""Reads back what's drawn on each page of a PDF. It knows only as much as Chromium writes."""
import re
import zlib
from typing import NamedTuple


class Box(NamedTuple):
    """This is in points, from the page's bottom left corner."""

    left: float
    bottom: float
    right: float
    top: float

    @staticmethod
    def around(points):
        xs, ys = zip(*points)
        return Box(min(xs), min(ys), max(xs), max(ys))

    def corners(self):
        return [self[:2], self[2:]]

    def size(self):
        return self.right - self.left, self.top - self.bottom

    def within(self, other):
        return Box(*map(max, self[:2], other[:2]), *map(min, self[2:], other[2:]))

    def overlaps(self, other):
        return min(self.within(other).size()) > 0.5


class Mark(NamedTuple):
    """A run of text, or with no text a filled shape. `shown` is what clipping leaves of its box."""

    text: str
    box: Box
    shown: Box
    color: tuple

    def is_whole(self):
        return all(abs(a - b) < 0.5 for a, b in zip(self.box, self.shown))


def pages(pdf):
    """Gives each page's marks, in the order that they're painted."""
    objects = dict(re.findall(r"(\d+) 0 obj\n(.*?)\nendobj", pdf.decode("latin-1"), re.S))

    def linked(source, name):
        return objects[re.search(rf"{name} (\d+) 0 R", source)[1]]

    def stream(source):
        head, body = source.split("stream\n", 1)
        return zlib.decompress(body.encode("latin-1")).decode("latin-1") if "/Flate" in head else body

    def letters_of(font):
        letters = {}
        table = stream(linked(font, "/ToUnicode")).split("endcodespacerange")[1]
        for first, last, to in re.findall(r"^<(\w+)> (?:<(\w+)> )?<(\w+)>$", table, re.M):
            text = bytes.fromhex(to).decode("utf-16-be")
            for at, glyph in enumerate(range(int(first, 16), int(last or first, 16) + 1)):
                letters[f"{glyph:0{len(first)}X}"] = text[:-1] + chr(ord(text[-1]) + at)
        return letters

    def marks(owner, content, matrix, clip):
        saved, words, path, color, fonts = [], [], [], (), {}

        def placed(x, y):
            a, b, c, d, e, f = matrix
            return a * x + c * y + e, b * x + d * y + f

        for word in re.sub(r"<<.*?>>", " ", stream(content)).split():
            if word[0] in "/<[]-.0123456789":
                words.append(word)
                continue

            numbers = [float(it) for it in words if re.fullmatch(r"[-.\d]+", it)]
            if word == "q":
                saved.append((matrix, clip, color))
            elif word == "Q":
                matrix, clip, color = saved.pop()
            elif word == "cm":
                (a, b), (c, d), (e, f) = placed(*numbers[:2]), placed(*numbers[2:4]), matrix[4:]
                matrix = (a - e, b - f, c - e, d - f, *placed(*numbers[4:]))
            elif word == "rg":
                color = tuple(numbers)
            elif word in ("m", "l", "c"):
                path.append(placed(*numbers[-2:]))
            elif word == "re":
                x, y, width, height = numbers
                path += [placed(x, y), placed(x + width, y + height)]
            elif word in ("W", "W*") and path:
                clip = clip.within(Box.around(path))
            elif word in ("f", "f*", "n", "S"):
                if word[0] == "f" and path:
                    yield Mark("", Box.around(path), Box.around(path).within(clip), color)
                path = []
            elif word == "BT":
                text = ""
            elif word == "Tf":
                if words[0] not in fonts:
                    fonts[words[0]] = letters_of(linked(owner, words[0]))
                letters, em = fonts[words[0]], numbers[0]
            elif word == "Tm":
                x, y = numbers[4:]
            elif word == "Td":
                x += numbers[0]
            elif word == "Tj":
                # A letter's size is a guess, at half an em wide and most of one high.
                glyphs = re.findall("." * len(next(iter(letters))), words[0][1:-1])
                text += "".join(letters.get(it, "?") for it in glyphs)
                path += [placed(x, y), placed(x + len(glyphs) * em / 2, y - 0.7 * em)]
            elif word == "ET":
                if text.strip():
                    yield Mark(text.strip(), Box.around(path), Box.around(path).within(clip), color)
                path = []
            elif word == "Do" and "/Subtype /Form" in (form := linked(owner, words[0])):
                yield from marks(form, form, matrix, clip)
            words = []

    return [
        list(marks(it, linked(it, "/Contents"), (1, 0, 0, 1, 0, 0), Box(0, 0, 1e9, 1e9)))
        for it in objects.values()
        if it.startswith("<</Type /Page\n")
    ]
