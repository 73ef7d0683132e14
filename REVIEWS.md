# Reviews

## 2027-01-08, at 4b8052d

**No bug found.** Everything was tried on the built site, in Chromium only.

- **600 random plans,** weighted to the limits, against a separate model of README.md's rules. Every cell of every sheet matched, "Off until" and the buses' letters included. So did the fleet, the totals, the price tags, the chart's workloads, and the clock's pairs in the day's first and last hours and one other.
- **The scheduler,** on 240 plans at every frequency, against a search of all links and times. Its advice was always the best, kept the tie rule, and did what it said. The slowest answer took 0.4 seconds.
- **Paper:** 60 of the random plans on A4 and Letter. Also in landscape, in dark mode, from a phone's width with the tables scrolled, and with a message or a tooltip showing.
- **Controls:** odd typed numbers, typing and then clicking elsewhere, dragging at nine window sizes, letting go outside the clock, Escape, running the day to its end, and shrinking the day past the clock's hour.
- **Saved work:** malformed links, Back and Forward, two tabs, a frozen tab, a damaged plan, a full history, and storage that's full or blocked.

### For the owner to decide

README.md names both of these gaps.

1. **Links that open together can lose more than the one plan that README.md allows.** Switch on a detour, and then open four different links at once in background tabs, as "Open all bookmarks" does. Undo's history lacked two of the four plans in 8 of 10 tries, and one in the others. With two links, it lacked one in 7 of 10 tries. The clerk's own plan was always kept, and a link can be opened again. Is that still acceptable? If so, the rule should say "some links' plans".
2. **A card can show minutes to spare while the start of a rush costs a bus.** From the first plan, give route 1 a rush frequency of 10, a departure at 25 past, and the supermarket Outside the rush. Its bars show 2 buses with "27 to spare", and 3 in the rush with "1 to spare", but the card's top says "4 buses". Four is right, since the 14:55 is still resting at 15:25. Only the sentence under the chart points to that minute, so a clerk could pay for a bus that a small change would save. Should the card say why?
