# Reviews

## 2027-01-08, at 4b8052d

**No bug found.** Everything was tried on the built site, in Chromium only.

- **600 random plans,** weighted to the limits, against a separate model of README.md's rules. Every cell of every sheet matched, "Off until" and the buses' letters included. So did the fleet, the totals, the price tags, the chart's workloads, and the clock's pairs in the day's first and last hours and one other.
- **The scheduler,** on 240 plans at every frequency, against a search of all links and times. Its advice was always the best, kept the tie rule, and did what it said. The slowest answer took 0.4 seconds.
- **Paper:** 60 of the random plans on A4 and Letter. Also in landscape, in dark mode, from a phone's width with the tables scrolled, and with a message or a tooltip showing.
- **Controls:** odd typed numbers, typing and then clicking elsewhere, dragging at nine window sizes, letting go outside the clock, Escape, running the day to its end, and shrinking the day past the clock's hour.
- **Saved work:** malformed links, Back and Forward, two tabs, a frozen tab, a damaged plan, a full history, and storage that's full or blocked.

### For the owner to decide

README.md names both of these gaps.

1. **Links that open together can lose more than the one plan that README.md allows.** Switch on a detour, and then open four different links at once in background tabs, as "Open all bookmarks" does. Undo's history lacked two of the four plans in 8 of 10 tries, and one in the others. With two links, it lacked one in 7 of 10 tries. The clerk's own plan was always kept, and a link can be opened again. Is that still acceptable? If so, the rule should say "some links' plans".
2. **A card can show minutes to spare while the start of a rush costs a bus.** From the first plan, give route 1 a rush frequency of 10, a departure at 25 past, and the supermarket Outside the rush. Its bars show 2 buses with "27 to spare", and 3 in the rush with "1 to spare", but the card's top says "4 buses". Four is right, since the 14:55 is still resting at 15:25. Only the sentence under the chart points to that minute, so a clerk could pay for a bus that a small change would save. Should the card say why?

## 2027-01-08, second review, at 001453f

**One bug found.** Everything was tried on the built site, in Chromium only, looking where the first review didn't.

### Bug: on a scrolled page, a drag moves a departure by the wrong number of minutes

README.md's first settled rule is that a departure "moves as far as the pointer turns round the clock, to the nearest minute". If the page is scrolled down a little, the clock can jump up or down in the middle of a drag, and another minute is saved. In each case below, scroll down 150 pixels with the wheel just before the drag, and move the mouse along the ring in steps of 2 degrees. The sizes are the viewport's.

For the first three, use 1366 × 768. From the first plan, send route 1 via the clinic, give it a rush frequency of 15, set the longest wait to 5, and set route 3's departure as shown. Press "Find a better plan", which gives two suggestions. Then scroll, and drag route 3's mark. The clock jumps by 35 pixels.

| Route 3 leaves at | The drag | Right answer | What's saved |
|-|-|-|-|
| 15 | The 15 mark, 6 degrees clockwise | 16 | **12**, which is the wrong way |
| 15 | The 45 mark, 6 degrees clockwise, and back to the pixel where it was pressed | 15, and no change | **19** |
| 0 | The 30 mark, 60 degrees clockwise | 10 | **15** |

It doesn't need the scheduler. At 1280 × 720, open the first plan, scroll, and turn route 3's 30 mark 60 degrees clockwise. It should leave at :10, but the page says "Route 3 leaves at :09", in 5 of 5 tries. The clock jumps by 11 pixels three times on the way. Routes 1 and 2 fall a minute short too.

All four drags are right if the page isn't scrolled. The last one went wrong at scrolls of 100 to 300 pixels and widths of 1260 to 1320, and was right at the widths tried up to 1250 and from 1340. The third also went wrong at 1280 × 720 (14) and 1440 × 900 (12), but not at 1536 × 730 or 1920 × 1080.

### What else was tried

- **Four editing sessions of 750 random steps,** at four window sizes, with clicks, typing, arrow keys, quick drags, advice, Undo, Redo and reloads. After every step, a separate model agreed with the saved plan, each control, the cards' buses and sums, the headline's numbers, the sentences about why each bus is needed, and the council's conditions and stamps. It also agreed with the clock's marks, threads and late rests in the chosen hour, the slider, and the buses on the map. Every 25 steps, a newly opened tab had the same cards, chart and sheets.
- **The keyboard:** the order of Tab, where the focus goes when a button goes or is disabled, typing while the day runs, and reaching the last of 108 rows.
- **The browser:** quitting and restarting it, Copy link over plain HTTP, links with a query or a text fragment, a right click during a drag, and the busiest plan on a processor slowed four times, where a click takes about a second.

### For the owner to decide

1. **In a high-contrast theme, the cards don't show what's chosen.** With forced colors emulated, as Windows' contrast themes set them, the chosen frequency, link and detour period look just like the others. The chart's trips lose their bars too. Should the page support those themes?
2. **The site only works at the top of its host.** Served from a folder, such as /dist/, it's a blank page with no message. README.md doesn't say so. Does the town need to put it in a folder of its own site?
