"""Reads the text of a PDF that Chromium has printed. It knows just as much of the format as that takes."""
import collections, re, unicodedata, zlib

# A piece of text on one line. It's measured in points, and `y` is its baseline, up from the paper's foot.
Run = collections.namedtuple("Run", "text left right y size")
Box = collections.namedtuple("Box", "left right bottom top")
Font = collections.namedtuple("Font", "letters widths")


def read_pages(pdf):
    """Returns a list of Runs for each page, without those that an edge cuts off."""
    objects = {}
    for found in re.finditer(rb"\n(\d+) 0 obj\n(.*?)( stream\n|\nendobj)", pdf, re.S):
        is_stream = found[3] == b" stream\n"
        body = zlib.decompressobj().decompress(pdf[found.end():]) if is_stream else found[2]
        objects[found[1].decode()] = body.decode("latin-1")

    def linked(text, key):
        return objects[re.search(rf"/{key} \[?(\d+) 0 R", text)[1]]

    def read_page(page):
        fonts = {name: read_font(linked(objects[number], "ToUnicode"),
                                 linked(objects[number], "DescendantFonts"))
                 for name, number in re.findall(r"(/F\d+) (\d+) 0 R", page)}
        width, height = map(float, re.search(r"/MediaBox \[0 0 (\S+) (\S+)\]", page).groups())
        return list(read_runs(linked(page, "Contents"), fonts, Box(0, width, 0, height)))

    return [read_page(text) for text in objects.values() if text.startswith("<</Type /Page\n")]


def read_font(to_unicode, details):
    letters, widths = {}, collections.defaultdict(lambda: float(re.search(r"/DW (\d+)", details)[1]))
    for glyph, text in re.findall(r"^<(\w+)> <(\w+)>$", to_unicode.partition("endcodespacerange")[2], re.M):
        letters[int(glyph, 16)] = bytes.fromhex(text).decode("utf-16-be")
    for numbers in re.findall(r"<(\w+)> <(\w+)> <(\w+)>", to_unicode):
        first, last, letter = (int(it, 16) for it in numbers)
        letters.update({glyph: chr(letter + glyph - first) for glyph in range(first, last + 1)})

    listed = details.partition("/W [")[2]
    for first, each, last, shared in re.findall(r"(\d+) (?:\[(.*?)\]|(\d+) ([\d.]+))", listed):
        sizes = each.split() or [shared] * (int(last) - int(first) + 1)
        widths.update(enumerate(map(float, sizes), int(first)))
    return Font(letters, widths)


def read_runs(drawing, fonts, clip):
    # Nothing on a sheet is turned, so a transform is just a scale and a shift on each axis.
    scale_x, scale_y, shift_x, shift_y = 1, 1, 0, 0
    saved, operands = [], []
    for token in drawing.split():
        if not re.fullmatch(r"[A-Za-z]+\*?", token):
            operands.append(token)
            continue

        if token == "q":
            saved.append((scale_x, scale_y, shift_x, shift_y, clip))
        elif token == "Q":
            scale_x, scale_y, shift_x, shift_y, clip = saved.pop()
        elif token == "cm":
            a, _, _, d, e, f = map(float, operands)
            shift_x, shift_y = shift_x + scale_x * e, shift_y + scale_y * f
            scale_x, scale_y = scale_x * a, scale_y * d
        elif token == "re":
            x, y, width, height = map(float, operands)
            box = Box(*sorted(shift_x + scale_x * it for it in (x, x + width)),
                      *sorted(shift_y + scale_y * it for it in (y, y + height)))
        elif token in ("W", "W*"):
            clip = Box(max(clip.left, box.left), min(clip.right, box.right),
                       max(clip.bottom, box.bottom), min(clip.top, box.top))
        elif token == "Tf":
            font, size = fonts[operands[0]], float(operands[1])
        elif token == "Tm":
            pen_x, pen_y = map(float, operands[4:])
        elif token == "Td":
            pen_x, pen_y = pen_x + float(operands[0]), pen_y - float(operands[1])
        elif token == "Tj":
            glyphs = [int(it, 16) for it in re.findall(r"\w{4}", operands[-1])]
            left, points = shift_x + scale_x * pen_x, size * scale_x
            run = Run(unicodedata.normalize("NFKC", "".join(font.letters[it] for it in glyphs)), left,
                      left + points * sum(font.widths[it] for it in glyphs) / 1000,
                      shift_y + scale_y * pen_y, points)

            # Letters reach about three quarters of their size above the baseline, and a fifth below.
            if (clip.left - 0.5 <= run.left and run.right <= clip.right + 0.5
                    and clip.bottom <= run.y - 0.2 * points and run.y + 0.75 * points <= clip.top):
                yield run
        operands = []
