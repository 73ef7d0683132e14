#!/usr/bin/env python3
"""Looks at pictures of the built site in a dark and a light high-contrast theme. A page test can't
force the colors."""
import collections, json, math, os, sys

sys.dont_write_bytecode = True
from chromium import expect, new_tab, serve

THEMES = ["dark", "light"]
RUSHED = {"services": [{"rush_headway": 15}, {"leaves_at": 2}, {}], "links": "one_and_two",
          "detours": ["riverside_clinic"], "only_in": [["riverside_clinic", "rush"]]}

# This has every route's detours, every kind of choice, and prices that cost and save.
UNEVEN = {"services": [{"headway": 20, "rest": 6, "leaves_at": 7}, {"headway": 60, "rush_headway": 20, "rest": 9},
                       {"headway": 15, "rest": 3, "leaves_at": 13}], "links": "all_three", "last_hour": 16,
          "detours": ["riverside_supermarket", "hillside_clinic", "station_school"],
          "only_in": [["hillside_clinic", "usual"]]}

Box = collections.namedtuple("Box", "x y width height")

# Gives a PNG as rows of text, with "#" for each pixel whose contrast with the first is 3 to 1 or
# more, which is what WCAG asks of a shape.
READ_PICTURE = """async png => {
  const image = new Image()
  image.src = 'data:image/png;base64,' + png
  await image.decode()
  const canvas = new OffscreenCanvas(image.width, image.height).getContext('2d')
  canvas.drawImage(image, 0, 0)
  const {data, width, height} = canvas.getImageData(0, 0, image.width, image.height)
  const linear = Array.from({length: 256}, (_, it) => it <= 10 ? it / 3294.6 : ((it / 255 + 0.055) / 1.055) ** 2.4)
  const light = at => 0.05 + 0.2126 * linear[data[at]] + 0.7152 * linear[data[at + 1]] + 0.0722 * linear[data[at + 2]]
  const pixel = at => Math.max(light(at) / light(0), light(0) / light(at)) >= 3 ? '#' : ' '
  return Array.from({length: height}, (_, y) => Array.from({length: width}, (_, x) => pixel(4 * (y * width + x))).join(''))
}"""


def settle(tab):
    tab.evaluate("new Promise(done => requestAnimationFrame(() => requestAnimationFrame(done)))")
    tab.wait_for("document.getAnimations().every(it => it.playState == 'finished')")


def show(tab, plan):
    tab.open_plan(plan)
    tab.evaluate("document.querySelectorAll('.toast button').forEach(it => it.click())")
    tab.wait_for("document.querySelector('.toast') == null")


def take_picture(tab, theme, forced_colors="active"):
    tab.send("Emulation.setEmulatedMedia", features=[{"name": "forced-colors", "value": forced_colors},
                                                     {"name": "prefers-color-scheme", "value": theme}])
    settle(tab)
    return tab.evaluate(f"({READ_PICTURE})('{tab.send('Page.captureScreenshot')['data']}')")


def boxes(tab, selector):
    return [Box(*it) for it in tab.evaluate(f"""[...document.querySelectorAll({json.dumps(selector)})]
      .map(it => it.getBoundingClientRect()).map(it => [it.x, it.y, it.width, it.height])""")]


def is_marked(picture, box):
    """Whether something stands out all the way across the box and all the way down it, as a fill or
    an outline does and its words don't. A pixel at each edge may be blurred."""
    def inside(start, size):
        blur = 1 if size > 3 else 0
        return slice(math.floor(start + 0.5) + blur, math.floor(start + size + 0.5) - blur)

    def whole(start, size):
        return slice(math.floor(start + 0.5), math.floor(start + size + 0.5))

    rows = [row[whole(box.x, box.width)] for row in picture[inside(box.y, box.height)]]
    columns = list(zip(*(row[inside(box.x, box.width)] for row in picture[whole(box.y, box.height)])))
    return bool(rows and columns) and all("#" in line for line in rows + columns)


def marked_choices(tab, picture):
    names = tab.evaluate("[...document.querySelectorAll('[type=radio]')].map(it => it.ariaLabel)")
    return [name for name, box in zip(names, boxes(tab, "[type=radio]")) if is_marked(picture, box)]


def check_rushed_plan(tab):
    show(tab, RUSHED)
    for theme in THEMES:
        picture = take_picture(tab, theme)
        expect(marked_choices(tab, picture),
               ["Route 1 via Clinic: Rush only", "Route 1 every 30 minutes", "Route 1 every 15 minutes in the rush",
                "Route 2 every 30 minutes", "Route 2 the same in the rush",
                "Route 3 every 30 minutes", "Route 3 the same in the rush", "Link 1 + 2"],
               f"The choices that are marked in a {theme} theme")
        for part, count in {".trip": 80, ".pause": 80, ".rush": 2, ".driving": 4, ".detouring": 1, ".resting": 4}.items():
            expect(sum(is_marked(picture, box) for box in boxes(tab, part)), count,
                   f"How many of {part} are seen in a {theme} theme")


def filled_parts(tab):
    """Maps each element or pseudo-element that has a background to its name, its box, and whether
    it's a bare shape with nothing in it. Fields are left out, since the browser draws those."""
    snapshot = tab.send("DOMSnapshot.captureSnapshot", computedStyles=["background-color", "background-image"])
    strings, nodes, layout = snapshot["strings"], *map(snapshot["documents"][0].get, ["nodes", "layout"])
    parents = set(nodes["parentIndex"])

    def name(node):
        words = [strings[it] for it in nodes["attributes"][node]]
        return dict(zip(words[::2], words[1::2])).get("class") or strings[nodes["nodeName"][node]]

    parts = {}
    for node, styles, bounds in zip(layout["nodeIndex"], layout["styles"], layout["bounds"]):
        is_filled = [strings[it] for it in styles] not in ([], ["rgba(0, 0, 0, 0)", "none"])
        is_field = "INPUT" in [strings[nodes["nodeName"][it]] for it in (node, nodes["parentIndex"][node])]
        if is_filled and not is_field and nodes["nodeType"][node] == 1 and min(bounds[2:]) > 0:
            parts[nodes["backendNodeId"][node]] = (
                f"{name(nodes['parentIndex'][node])} > {name(node)}", Box(*bounds), node not in parents)
    return parts


def check_nothing_is_lost(tab, plan):
    """Forced colors take away every background. Whatever is drawn with one, because it's a bare
    shape or its fill stands out, has to be seen in some other way. And just the chosen are marked."""
    show(tab, plan)
    chosen = tab.evaluate("[...document.querySelectorAll('[type=radio]:checked')].map(it => it.ariaLabel)")
    for theme in THEMES:
        ordinary = take_picture(tab, theme, forced_colors="none")
        wanted = {id: name for id, (name, box, is_bare) in filled_parts(tab).items()
                  if is_bare or is_marked(ordinary, box)}
        expect(len(wanted) > 100, True, "The parts to look for were found")

        forced = take_picture(tab, theme)
        seen = {id for id, (_, box, _) in filled_parts(tab).items() if is_marked(forced, box)}
        expect(sorted({wanted[id] for id in wanted.keys() - seen}), [], f"What's lost in a {theme} theme")
        expect(marked_choices(tab, forced), chosen, f"The choices that are marked in a {theme} theme")


def main():
    with new_tab() as tab:
        # The whole page fits in this window.
        tab.send("Emulation.setDeviceMetricsOverride", width=1366, height=3000, deviceScaleFactor=1, mobile=False)
        tab.visit(serve(os.environ["SITE"]))
        for plan in [{}, UNEVEN, RUSHED]:
            check_nothing_is_lost(tab, plan)
        check_rushed_plan(tab)


main()
