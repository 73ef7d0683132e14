# Three Routes One Square

A small town wants its three bus routes to meet at the square, and you're the clerk. This page shows what each of your choices costs in buses and connections, and when three extra minutes cost a whole extra bus.

It's written in Stet, and runs in the browser with no server. Stet's pages are experimental, and this one has only been tried in Chromium.

    stet run --watch    # serves the page, and prints its address
    stet prove --thorough && stet test --thorough --scripts
    stet release        # writes the site to site/dist

## Using it

Send route 1 via the clinic, and a fourth bus appears. Link routes 1 + 2, and it goes again. Move route 3 a minute later, and every connection is back.

- **Set** detours, frequencies, rests, departures and links on the cards. A tag on a control gives its price in buses before you press it. You can also click a detour on the map, or drag a departure round the clock, which Escape calls off.
- **Run the day** to watch the buses go round.
- **The council** has five puzzles, and **the scheduler** looks for better links and times if you're stuck.
- **Print** gives a timetable for every route and a day for every bus, each starting a new sheet.
- The plan is saved in the browser, and **Copy link** shares it. Undo takes back any change to it, even Start over or an opened link, until you reload or change it in another tab.

## The rules

These are **proved** for every plan:

- The day has just the trips that the frequencies and hours call for, each once.
- Every trip is in exactly one bus's day.
- No bus leaves before it has arrived and taken its whole rest, or goes on to a route that isn't linked.
- No smaller fleet could make the same trips under those rules.
- A connection is to a bus that really runs, and gives the rider the full changing time, in whole minutes. If there's such a bus within the longest wait, the first is the one that's given.

These are **only tested**:

- Adding up a route's driving time from its detours, and the times at its stops.
- Laying out the timetables and the buses' days. Tests read the sheets of generated plans back as text, and check the trips, rests and connections again from that alone.
- All that the page draws and says: the map, the clock, the chart, the totals, the price tags, and why a connection is missed.
- That the scheduler finds the best plan. Its quick count is compared with the roster on generated plans, and its search is tried on a few examples.
- Saving, undoing, sharing, dragging, and that each of the council's requests can be met.

How a printout looks was checked by eye, and has no test.

## Where the brief is silent

- The town is made up, and its driving times are fixed. Each route is a loop from the square, and a bus rests there for as long as the route that it has just run asks.
- A link lets buses change routes, and doesn't make them. Each departure goes to the linked bus that has been ready for longest.
- A bus may leave in the minute that its rest ends, and exactly the changing time is enough.
- A rider needs the changing time even if their own bus goes on as the other route.
- A wait that's over the longest wait isn't a connection.
- No bus leaves at or after the day's end, but those that are out finish their trips.
- The clock and the totals show a typical hour. The day's last arrivals may have nothing to meet, which the timetables show.

## The code

In site/src, rules/ has the plain functions and their claims. Start with plan.stet, trips.stet, roster.stet and transfers.stet. drawing/ has the geometry, state/ has the shared vars, and views/ has the panels, each with its styles and page tests.

The page uses Stet's look, data_table, tabs, toasts, tooltips, icons and undo. It leaves out dialog, since Start over can be undone and needs no question, and shortcuts, since the only key of its own is Escape. The map is always shown whole, so it isn't zoomable.
