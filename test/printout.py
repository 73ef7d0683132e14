#!/usr/bin/env python3
"""Checks two things in the built site that a page test can't see: that the Print button asks the
browser to print, and what's on each sheet of paper, which it reads back from a PDF."""
import base64, collections, itertools, os, sys

sys.dont_write_bytecode = True
import pdf_text
from chromium import expect, new_tab, serve
from plans import DETOURS, LONG_DAY, PEAKIEST

PAPERS = {"A4": (8.27, 11.69), "Letter": (8.5, 11)}
ROUTES = ["Route 1, Riverside", "Route 2, Hillside", "Route 3, Station"]

# The tables as the page has them, which the page tests compare with the rules.
Table = collections.namedtuple("Table", "title note headings rows")
READ_TABLES = """[...document.querySelectorAll('.sheet')].map(sheet => {
  const texts = (within, selector) => [...within.querySelectorAll(selector)].map(it => it.textContent)
  const rows = [...sheet.querySelectorAll('tbody tr')].map(row => texts(row, ':scope > *'))
  return [texts(sheet, 'h3')[0], texts(sheet, 'p')[0], texts(sheet, 'thead th'), rows]
})"""


def without_spaces(texts):
    return "".join("".join(texts).split())


def lines_of(page):
    """Returns each line's baseline, size and text, from the top down."""
    runs = sorted(page, key=lambda run: (-round(run.y, 1), run.left))
    lines = [list(line) for _, line in itertools.groupby(runs, lambda run: round(run.y, 1))]
    return [(line[0].y, line[0].size, without_spaces(run.text for run in line)) for line in lines]


def rows_on(page, table, where):
    """Checks that a sheet begins with the table's title, note and headings, and returns the rest."""
    lines = collections.deque(lines_of(page))
    above = None

    def take(wanted):
        nonlocal above
        text = ""
        while lines and len(text) < len(wanted):
            above, _, line = lines.popleft()
            text += line
        return text

    title, note, headings = map(without_spaces, [table.title, table.note, table.headings])
    expect(take(title), title, f"{where}, title")
    expect(take(note), note, f"{where}, note")

    # A heading that wraps puts its words out of order.
    expect(sorted(take(headings)), sorted(headings), f"{where}, headings")
    expect(bool(lines), True, f"{where}, has a row")
    for y, size, text in lines:
        expect(above - y >= size, True, f"{where}, {text} is clear of the line above")
        above = y
    return [text for _, _, text in lines]


def check_printout(tables, pdf, where):
    """Checks that the sheets have each table's rows in turn, once and whole, under that table's own
    title, note and headings, and nothing else. Returns how many sheets each table took."""
    pages = collections.deque(enumerate(pdf_text.read_pages(pdf), 1))
    sheets = collections.Counter()
    for table in tables:
        rows = []
        while pages and len(rows) < len(table.rows):
            number, page = pages.popleft()
            rows += rows_on(page, table, f"{where}, sheet {number}")
            sheets[table.title] += 1
        expect(rows, [without_spaces(row) for row in table.rows], f"{where}, rows of {table.title}")
    expect(len(pages), 0, f"{where}, sheets left over")
    return sheets


def check_plans(print_plan):
    # Each table has 7 rows, so two would fit on a sheet if they ran on.
    tables, printouts = print_plan({"services": [{"headway": 60}] * 3, "first_hour": 9, "last_hour": 16})
    expect([len(it.rows) for it in tables], [7] * 6, "A short day's rows")
    expect([sheets.total() for sheets in printouts], [6, 6], "A short day's sheets")

    tables, printouts = print_plan({"services": [{"headway": 15}, {"leaves_at": 2}, {}]})
    expect([row[1] for row in tables[0].rows],
           [f"{hour:02}:{minute:02}" for hour in range(7, 19) for minute in (0, 15, 30, 45)],
           "Route 1 every 15 minutes")
    expect([sheets[ROUTES[0]] for sheets in printouts], [2, 2], "Route 1's sheets")

    services = [{"headway": 20, "rest": 0, "leaves_at": minute} for minute in (0, 5, 10)]
    tables, _ = print_plan({"services": services, "links": "all_three", **LONG_DAY})
    expect({it.title: len(it.rows) for it in tables},
           {**dict.fromkeys(ROUTES, 54), "Bus A": 41, "Bus B": 41, "Bus C": 40, "Bus D": 40},
           "Four long days")
    expect([tables[3].rows[-1][:2], tables[6].rows[-1][:2]],
           [["2 Hillside", "22:45"], ["1 Riverside", "22:40"]], "The last trips of buses A and D")

    # No plan has more trips, stops or buses.
    tables, _ = print_plan({"services": [{"headway": 10, "rest": 15}] * 3, "detours": DETOURS, **LONG_DAY})
    expect([len(it.rows) for it in tables[:3]], [108] * 3, "The busiest plan's rows")

    tables, _ = print_plan(PEAKIEST)
    expect([(len(it.rows), len(it.headings)) for it in tables[:3]], [(48, 12)] * 3, "The peakiest plan's timetables")
    expect([len(tables), tables[0].rows[0].count("no stop")], [3 + 15, 2], "Its tables, and its first trip's skips")

    # Three buses go home between the rushes, and each is told so beside a trip with two detours.
    detours = ["hillside_clinic", "hillside_school"]
    tables, _ = print_plan({"services": [{}, {"leaves_at": 2, "rush_headway": 10}, {}],
                            "detours": detours, "only_in": [[it, "rush"] for it in detours]})
    expect([(it.title, row[1], row[4]) for it in tables[3:] for row in it.rows if "Off" in row[4]],
           [("Bus D", "08:32", "Off until 15:12"), ("Bus E", "08:42", "Off until 15:22"),
            ("Bus F", "08:52", "Off until 15:32")], "The times off")

    # As the day gets longer, some tables just fill a sheet, and some just run over.
    services = [{"headway": 30}, {"headway": 20, "rest": 0}, {"headway": 15, "rest": 0}]
    for last_hour in range(16, 24):
        print_plan({"services": services, "links": "two_and_three", "first_hour": 5, "last_hour": last_hour})


def main():
    with new_tab() as tab:
        def print_plan(plan):
            """Checks a plan's printout on each paper. Returns its tables, and their sheets on each."""
            tab.open_plan(plan)
            tables = [Table(*it) for it in tab.evaluate(READ_TABLES)]
            printouts = []
            for paper, (width, height) in PAPERS.items():
                pdf = tab.send("Page.printToPDF", paperWidth=width, paperHeight=height, generateTaggedPDF=False)
                printouts.append(check_printout(tables, base64.b64decode(pdf["data"]), f"{plan} on {paper}"))
            return tables, printouts

        tab.visit(serve(os.environ["SITE"]))
        check_plans(print_plan)

        tab.evaluate("var timesPrinted = 0; window.print = () => { timesPrinted++ }")
        tab.press("Print")
        tab.wait_for("timesPrinted == 1")


main()
