# Three Routes One Square

A small town wants its three bus routes to meet at the square, and you're the clerk. This page shows what each of your choices costs in buses and connections, and when three extra minutes cost a whole extra bus.

It's written in Stet, and runs in the browser with no server. Stet's pages are experimental, and this one has only been tried in Chromium.

    stet run --watch    # serves the page, and prints its address
    stet prove --thorough && stet test --thorough --scripts
    stet release        # writes the site to site/dist, which can go in any folder of a host

The tests need Chromium, and the scripts in test/ need Python 3.10 or later.

## Using it

Send route 1 via the clinic, and a fourth bus appears. Link routes 1 + 2, and it goes again. Move route 3 a minute later, and every connection is back.

- **Set** detours, frequencies, rests, departures and links on the cards. A tag on a control gives its price in buses before you press it. You can also click a detour on the map, or drag a departure round the clock, which Escape calls off.
- **Plan for the rush** with a route's rush frequency, or a detour for part of the day. Set the clock to an hour to see what happens in it. Each bus's day says when its driver can go home.
- **Run the day** to watch the buses go round.
- **The council** has five puzzles, and **the scheduler** looks for better links and times if you're stuck.
- **Print** gives a timetable for every route and a day for every bus, on sheets that can be handed out or pinned up by themselves.
- The plan is saved in the browser, and **Copy link** shares it. Undo takes back the last 1,000 changes to it, even Start over or an opened link, in any tab and after a reload.

## The rules

The owner has settled these:

- Wherever on its mark a departure is held, it moves as far as the pointer turns round the clock, to the nearest minute, at any window size and however far the page is scrolled. The clock stays still while a mark is held. A turn of under half a minute changes nothing.
- A message that's already showing isn't shown again.
- A timetable explains its dashes. Its last two columns are headed "Route 2 leaves" and so on, and its note gives the changing time and the longest wait by which they were filled, or says why no connections are shown.
- Every sheet of paper has its table's title, note and column headings, on A4 and on Letter. Each row is printed once and whole, each table starts a new sheet, and no sheet is blank.
- A changing time over the longest wait is allowed. Each pair of routes then says "can't work", and a warning says why.
- A rider needs the full changing time even if their own bus goes on as the other route.
- In a high-contrast theme, dark or light, each chosen frequency, rush frequency, link and detour period is plainly marked. The chart's trips, rests and rushes, the minutes in the cards' bars and the samples in the clock's key can all be seen.
- The same released files work at the top of a host and in any folder, with their icon, and Copy link gives an address in that folder.
- Undo is shared among tabs. **It has a limit:** if several links open in the same instant, some of the links' plans may miss the history.

And these, about the rushes:

- The morning rush starts at 5 to 8 o'clock, and the afternoon one at 14 to 18. Each lasts 0 to 3 whole hours, and is cut to the day's hours. At first they're 7 to 9 and 15 to 17. A trip is in a rush if it leaves the square at or after its start and before its end.
- A route's rush frequency is Same, or a shorter one on offer that divides its usual one. **A rush only adds departures,** in step with the usual ones. If the usual frequency changes and the rush one no longer fits, it goes back to Same, in the same step of Undo.
- A detour that's on runs All day, Rush only or Outside the rush, and switching it on gives All day. **A trip takes just the detours that run when it leaves the square,** and its stop times, rest and connections follow from that road. A place is served if any trip calls there.
- A plan *varies* if it has a rush frequency or a part-day detour. Then the totals add connections a day, out of two for every trip, and the chart marks the rushes. **The rushes make no difference to a plan that doesn't vary.** One fleet runs the whole day.
- In a plan that varies, each departure goes to the earliest letter that's ready at the square and may run that route, in a rush and outside it. **A bus never gets a trip that an earlier letter could have made,** so the rush's extra buses can go home. Another bus is called out only if there's none, and departures in the same minute are filled in route order. Which bus goes makes no difference to the trips, the fleet, the connections, the price tags or the advice.
- In a plan that varies, a bus that would be idle for 60 minutes or more is told when its next trip leaves, as in "Off until 15:15", on the screen and on paper. A shorter gap gives its minutes, and the last row says "Done". The map still shows the bus parked at the square.
- The clock can be set to any of the day's hours, and is at 12 at first. It, its six pairs and the hourly connections show what really happens in that hour. The hour isn't part of the plan.
- The clock's hand follows Run the day, whichever hour the clock is set to, and its middle shows just the minute, as ":12". The full time is beside the slider.
- A route's card gives its driving and rest for the rush too, where their sum or the frequency differs.
- **A card never counts more buses than the sums and its last line account for.** Just when its count is more than the buses in the larger of its sums, it ends with "Longer trips overlap the start of the rush, which costs 1 more bus at 15:25." The number is the difference, and the time is the one under the chart. Linked routes add up their larger sums, and each of their cards has the line. It doesn't move that card's controls as it comes and goes.
- A timetable has a column for each place that any of its trips calls at, and the other trips say "no stop" there. Its note gives any rush frequency, with each rush that isn't empty. A bus's day names each trip's detours in the order driven.
- The scheduler counts connections a day if the plan varies, and otherwise noon's. It finds the best of all links and departure times, changes nothing else, and answers within 3 seconds.
- The council counts the whole fleet, but only usual frequencies, all-day detours and noon's connections.
- Plans, histories and links from before the rushes open with the first rush settings. A link with an impossible setting is refused as unreadable.

These are **proved** for every plan. First, the trips:

- A trip's driving time is its route's direct time, plus the minutes of its own detours that run when the trip leaves the square. The bus calls at just that route's stops and those detours, and a stop is delayed by just the detours before it.
- The day has just the trips that the frequencies, rushes and hours call for, each once. Every usual departure is among them, and outside the rushes there are no others.
- A plan that doesn't vary has the trips that it would have with no rushes.
- The rush frequencies on offer are just the shorter ones that divide the usual one. A new usual frequency keeps the rush one if it still fits, and otherwise drops it.
- A place counts as served if some trip takes a detour to it, and not otherwise.

The buses:

- Every trip is in exactly one bus's day.
- No bus leaves before it has arrived and taken its whole rest, or goes on to a route that isn't linked.
- If the plan varies, each departure goes to the earliest letter that could make it: every earlier one is out, resting or on routes that aren't linked to this one. Otherwise it goes to the linked bus that has been ready for longest. Either way, another bus is called out only if none is ready.
- No smaller fleet could make the same trips, with those rests and links.
- A sum's buses are the fewest that cover a trip and its rest at that frequency. A card's last line is worked out just if its count is more than the larger sums of its route and those linked to it, and its number is the difference. At its time, every bus in that count is out or resting. That this is in a rush, with longer trips from before it still out, is only tested.

The connections:

- A connection is to a bus that really runs, and gives the rider the full changing time, in whole minutes. If there's such a bus within the longest wait, the first is the one that's given, and otherwise none is.
- A rider who has no connection is given the true reason: the other route's next bus leaves too soon to reach, it leaves after the longest wait, or the last one has gone.
- Each arrival counts as two changes of bus, one to each other route. An hour's total and the day's leave none out, and count none twice. Every route has an arrival between 12:00 and 13:00.
- Under the clock, a pair of routes is ticked if it has changes in that hour and they all connect, and is marked as missed if none does. A range of waits runs from the shortest to the longest, and "1 min short" is what the tightest change lacks.
- A pair says "can't work" if the changing time is over the longest wait. Otherwise it says "no bus" if the hour has no arrival, or nothing left to catch.

The sheets:

- A timetable has a column for each stop, and for each place that any of its trips calls at, in the order driven. Each of the route's trips has a row, in order, with its bus and its times, and "no stop" only where it doesn't call. The last two columns have the first connection to each other route, and a dash only where there's none.
- A bus's day has a row for each of its trips, in order, with the route, its detours in the order driven, and the times at which it leaves, is back and has rested.
- If the plan varies and a bus would be idle for 60 minutes or more, its row says "Off until" and the time of that bus's very next trip. Every other row gives the idle minutes, except the last, which says "Done".

Changing the plan:

- The scheduler's advice changes only links and departure times. Each piece of advice is checked on every call, and dropped unless it saves a bus or adds a connection. It may gain one at the cost of the other. Its figures are counted again on the plan that it leads to, but that count is only tested.
- The minutes worked out for a headline, such as "3 extra minutes cost a whole bus", are never fewer than any one route has gained, in a rush or outside it. That they aren't too many is only tested, and so is the sentence that's made from them, with its buses.
- A whole number that the clerk enters is accepted if it's within the limits that its warning gives, and refused otherwise. It moves none of the other typed numbers.
- A departure that's stepped or dragged by some minutes moves by just that many, and one that ends where it began leaves the plan alone. Measuring the drag is only tested.
- Undo's history keeps the last 1,000 plans that it's given, and gives them back in order. That every change reaches it, and that it's saved, are only tested.
- Before the page shows a message in its corner, it looks for the same one there, and goes ahead only if it finds none. That it does find a repeat, and that a new message does show, are only tested.

Apart from that last rule, the **proofs stop** at what the functions in rules/ work out. That the page gives them the right plan, and shows their answers, is only tested. The proofs take the town's minutes in town.stet as given, and say nothing about a call that panics. They also assume that a few functions finish, and `stet prove` lists those.

These are **only tested**:

- That the sheets reach the paper. Tests read back every cell of the busiest plan under the print styles, which is 108 trips on each route and 15 buses, and check that no table is cut off. A script presses Print in the built site, and reads back each sheet of fourteen plans' PDFs, on A4 and on Letter. It's the browser that repeats a title and note on later sheets, so another browser may differ.
- That a timetable's note gives the minutes by which its connections were chosen. It's read back for every changing time and longest wait, and on generated plans the connections are worked out again from the note alone.
- That a timetable's note gives the rush frequency and the rushes.
- That going by letter calls each bus out for the same first trip as the longest-ready rule would.
- The town's minutes and names, that a place is halfway along its detour, the buses' letters, and the sheets' titles and notes. Tests also read the sheets of generated plans back as text, and check the trips, rests and connections again from that alone.
- All that the page draws, and the rest of what it says: the map, the clock, its hour, its middle and its mark for a late rest, the chart, the totals, each card's buses, sums and last line, the price tags, and the sentences about a change and about why each bus is needed.
- High contrast. A script takes pictures of three plans with Chromium's forced colors, dark and light. It checks that just the chosen buttons are marked, and that whatever is drawn with a background still stands out. It hasn't been tried on Windows itself.
- That each control on the cards sets and shows its own part of the plan.
- That the scheduler finds the best plan. On generated plans, its quick counts of an hour and of a day are compared with the roster, and its advice with a search of every link and timing. For a plan that varies, that search has two routes at 20 minutes or less, and slower ones are tried against random rivals.
- That the scheduler answers within 3 seconds. The script times its two largest searches in the built site, which take about a fifth of a second.
- That making up the minutes that a pair of routes is short at noon gives it a connection.
- Saving, sharing, and undoing across reloads and tabs, and that plans, histories and links from before the rushes still open.
- That the site works in a folder. A script serves the built files from the top of a host and from two folders, and tries the icon, a reload and a copied link in each.
- Dragging, from all sides of a mark, and that a drag saves nothing until it's let go. That the clock stays still is tried at four widths, part way down the page and at its foot. The tests' browser has no scroll bars, so those were tried by hand.
- The council's conditions, and that each of its requests can be met.

These are **checked as the page runs**: that the settings in a saved plan or a link are in range and fit together, and any index or sum that the compiler couldn't prove safe.

How a printout looks, beyond being complete, was checked by eye.

## Where the brief is silent

- The town is made up, and its driving times are fixed. Each route is a loop from the square, and a bus rests there for as long as the route that it has just run asks.
- A link lets buses change routes, and doesn't make them. In a plan that doesn't vary, each departure goes to the linked bus that has been ready for longest, and a tie to the earlier letter.
- A bus that's still resting isn't ready, though it's standing at the square. It's idle from the end of its rest, so the 60 minutes for "Off until" count from then.
- A bus may leave in the minute that its rest ends, and exactly the changing time is enough.
- A wait that's over the longest wait isn't a connection.
- A bus that leaves before the rider arrives isn't a near miss, so the page gives the wait for the next one.
- A departure keeps its minute when the frequency changes, and is shown as the first of its hour. So :41 shows as 11 on a route that runs every 30 minutes, and as 1 on one that runs every 20.
- While a mark is held, the wheel does nothing over the clock. The clerk can still scroll in other ways, and the turn is then measured round the clock's new place.
- In a high-contrast theme, a choice takes the theme's highlight. The routes keep their own colors, as do the map and the clock.
- A browser keeps one plan and history for each host, so they follow the site to a new folder, and two copies on one host share them.
- Repeating a message doesn't make it stay longer. Once it has gone, it can come back.
- The council stamps any plan that the clerk keeps, even one from a link, and neither Undo nor Start over takes a stamp back.
- No bus leaves at or after the day's end, but those that are out finish their trips.
- The day's last arrivals may have nothing to meet. They still count among the hour's and the day's changes.
- The clock's hours run from the day's first to the one before its end, so 7 to 18 at first. A change belongs to the hour in which the rider arrives. If the day shrinks past the chosen hour, the clock shows the nearest. Each tab has its own hour, and a reload puts it back to 12.
- A rest is marked late if its route leaves during it, unless a link saves a bus in that hour.
- A pair's waits and its minutes short leave out any rider whose last bus has gone.
- A plan varies by its settings, even if both rushes are empty.
- A card's sums are for a service that has settled. In a narrow window, a linked card is above its partner, and its last line would push that one down. So it keeps two lines' room if one of those routes has both a rush frequency and longer trips outside the rush. The press that first gives a route both, or a new link, can still move the lower card.
- If a rush and the rest of the day gain different minutes, a headline gives the greater number.
- If the plan varies and several others are equally good, the scheduler offers one with the fewest changes, and then the fewest minutes moved.

## The code

In site/src, rules/ has the plain functions and their claims. Start with plan.stet, trips.stet, roster.stet and transfers.stet. The scheduler is advice.stet, which searches with pattern.stet, or with timings.stet if the plan varies. drawing/ has the geometry, state/ has the shared vars, and views/ has the panels, each with its styles and page tests. test/ has the scripts that try the built site, with their driver for Chromium and a reader for PDFs.

The page uses Stet's look, data_table, tabs, toasts, tooltips and icons. It leaves out dialog, since Start over can be undone and needs no question, and shortcuts, since the only key of its own is Escape. It leaves out undo too, whose history can't be saved. The map is always shown whole, so it isn't zoomable.
