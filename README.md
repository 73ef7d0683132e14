# Three Routes One Square

A small town wants its three bus routes to meet at the square, so that riders can change, and you're the clerk. This page shows what each of your choices costs in buses and connections, and when three extra minutes cost a whole extra bus. It then prints the timetables and each bus's day.

## Running it

The page is written in Stet, and runs in the browser with no server. Stet's pages are experimental, and this one has only been tried in Chromium.

    stet run --watch    # serves the page, and prints its address
    stet release        # writes the site to site/dist
    stet prove --thorough && stet test --thorough --scripts

The tests need Chromium, and the scripts in test/ need Python 3.10 or later.

## Planning a service

The first plan needs 3 buses, and makes 12 of 12 hourly connections. Try sending a bus to the clinic:

1. On route 1's card, switch on **via Clinic**. The totals say "3 extra minutes cost a whole bus", and show 4 buses and 10 of 12 connections.
2. Under **Link routes**, choose **1 + 2**. The two routes now share their buses, so 3 are enough again.
3. On route 3's card, press **+** beside **Leaves at**. All 12 connections are back, and the council approves.

A tag on a control gives its price in buses before you press it. You can also click a detour on the map, or drag a departure round the clock. **Run the day** shows the buses going round, and **Find a better plan** helps with the council's five puzzles. **Print** gives you the sheets, and **Copy link** shares the plan.

| Setting | Choices | At first |
|-|-|-|
| A route's frequency | every 10, 15, 20, 30 or 60 minutes | 30 |
| Its rest after a trip | 0 to 15 minutes | 4 |
| Its departure | 0 to 59 minutes past | 0, but 2 on route 2 |
| The time to change | 0 to 10 minutes | 3 |
| The longest wait | 1 to 30 minutes | 10 |
| The day | starts at 5 to 9 o'clock, and ends at 16 to 23 | 7 to 19 |
| The morning rush | starts at 5 to 8, and lasts 0 to 3 whole hours | 7 to 9 |
| The afternoon rush | starts at 14 to 18, and lasts 0 to 3 whole hours | 15 to 17 |

A plan **varies** if it has a rush frequency or a part-day detour, even if both rushes are empty. Several rules below depend on that.

## What is proved

The brief's three rules are proved for every plan:

1. Every trip belongs to exactly one bus.
2. No bus leaves before it has arrived and taken its whole rest.
3. A connection gives the rider the full changing time, counted in whole minutes.

The other rules follow by subject, and each subject says which are proved and which are only tested.

Apart from one about messages, the proofs stop at what the functions in site/src/rules work out. **That the page gives them the right plan, and draws or prints their answers, is only tested.** The proofs take the town's minutes as given, and say nothing about a call that panics. They also assume that a few functions finish, which `stet prove` lists. An index or a sum that the compiler couldn't prove safe is checked as the page runs.

## The rules

### Trips and rushes

The town is made up, and its driving times are fixed. Each route is a loop from the square. A route's rush frequency is Same or a shorter one, and a detour that's on runs All day, Rush only or Outside the rush.

These are **proved**:

- The day has just the trips that the frequencies, rushes and hours call for, each once. None leaves at or after the day's end, but those that are out finish.
- A rush is cut to the day's hours. A trip is in it if it leaves the square at or after its start, and before its end.
- A rush only adds departures, in step with the usual ones. A plan that doesn't vary has the trips that it would have with no rushes.
- The rush frequencies on offer are just the shorter ones that divide the usual one. A new usual frequency keeps the rush one if it still fits, and otherwise puts it back to Same.
- A trip takes just those of its route's detours that run when it leaves the square, and calls at just them and the route's stops. Its driving time is the direct time plus those detours' minutes, and a stop is delayed by just the detours before it. Its rest and connections count from that arrival.
- A place is served just if some trip calls there.

These are **only tested**:

- Switching a detour on gives All day.
- The stops have the town's names and minutes, and a place is halfway along its detour.
- A departure keeps its minute when the frequency changes, and is shown as the first of its hour. So :41 shows as 11 on a route that runs every 30 minutes, and as 1 on one that runs every 20.

### Buses

One fleet runs the whole day. A bus rests at the square for as long as the route that it has just run asks. It's ready from the minute that its rest ends, and idle from then until it leaves.

These are **proved**:

- A bus only goes on to a route that's linked. A link allows that, and doesn't force it.
- If the plan varies, each departure goes to the earliest letter that's ready and may run the route, all day long, so that the rush's extra buses can go home. Otherwise it goes to the linked bus that has been ready for longest. Another bus is called out only if none is ready.
- No smaller fleet could make the same trips, with those rests and links.

These are **only tested**:

- Of two buses that have been ready equally long, the earlier letter goes. Departures in the same minute are filled in route order.
- The choice of bus makes no difference to the trips, the fleet, the connections, the price tags or the advice. Either rule calls each bus out for the same first trip.

### Connections

These are **proved**:

- A connection is to the first bus that really runs and leaves at least the changing time, and at most the longest wait, after the rider arrives. If there's no such bus, there's no connection. That holds even if the rider's own bus goes on as the other route.
- A rider with no connection is given the true reason: the other route's next bus leaves too soon to reach, it leaves after the longest wait, or the last one has gone. A bus that left before the rider arrived isn't a near miss, so the wait is for the next one.
- Each arrival counts as two changes of bus, one to each other route, in the hour in which it arrives. An hour's total and the day's leave none out, even if there's nothing left to meet, and count none twice. Every route has an arrival between 12:00 and 13:00.
- Under the clock, a pair of routes is ticked if it has changes in that hour and they all connect, and is marked as missed if none does. Its waits run from the shortest to the longest, and "1 min short" is what the tightest change lacks. Both leave out any rider whose last bus has gone.
- The changing time may be over the longest wait, and each pair then says "can't work". Otherwise a pair says "no bus" if the hour has no arrival, or nothing left to catch.

These are **only tested**:

- If the changing time is over the longest wait, a warning says why nothing can connect.
- Making up the minutes that a pair is short at noon gives it a connection.

### The cards and the totals

A card has a sum of its route's driving and rest, for a service that has settled. Its count of buses can be higher, and it then ends with a line such as "Longer trips overlap the start of the rush, which costs 1 more bus at 15:25."

These are **proved**:

- A whole number that's entered is accepted if it's within the limits that its warning gives, and refused otherwise. It moves none of the other typed numbers.
- A sum's buses are the fewest that cover a trip and its rest at that frequency.
- The last line is due just if the count is more than the buses in the card's larger sum, and its number is the difference. Linked routes add up their larger sums. At the line's time, every bus in the count is out or resting.
- The minutes worked out for a headline, such as "3 extra minutes cost a whole bus", are never fewer than any one route has gained, in a rush or outside it.

These are **only tested**:

- Each control sets and shows its own part of the plan, and its tag gives its price.
- A card has a second sum for the rush, if the total or the frequency differs then.
- Each linked card has the last line. Its time is the one in the sentence under the chart, which says why each bus is needed. That time is in a rush, with longer trips from before it still out.
- The line doesn't move its card's controls as it comes and goes.
- A headline's minutes aren't too many, and its buses are right. If a rush and the rest of the day gain different minutes, it gives the greater number.
- If the plan varies, the totals add connections a day, and the chart marks the rushes.

In a narrow window, a linked card is above its partner, and its last line would push that one down. So it keeps two lines' room if one of those routes has both a rush frequency and longer trips outside the rush. The press that first gives a route both, or a new link, can still move the lower card.

### The clock

This is **proved**:

- A departure that's stepped or dragged by some minutes moves by just that many, and one that ends where it began leaves the plan alone.

These are **only tested**:

- The clock can be set to any hour from the day's first to the one before its end, and shows the nearest if the day shrinks. It, its six pairs and the hourly connections show what really happens in that hour.
- The hour isn't part of the plan. Each tab has its own, which is 12 at first and after a reload.
- The hand follows Run the day, whichever hour is chosen. The middle shows just the minute, as ":12", and the full time is beside the slider.
- A rest is marked late if its route leaves during it, unless a link saves a bus in that hour.
- Wherever its mark is held, a departure moves as far as the pointer turns round the clock, to the nearest minute. A turn of under half a minute changes nothing. Nothing is saved until the mark is let go, and Escape calls the drag off.
- While a mark is held, the clock stays still at any window size and any scroll, and the wheel does nothing over it. That's tested at four widths, but scroll bars were only tried by hand.

You can still scroll in other ways during a drag, and the turn is then measured round the clock's new place.

### The sheets

These are **proved**:

- A timetable has a column for each stop, and for each place that any of its trips calls at, in the order driven. Each trip has a row, in order, with its bus and its times, and "no stop" only where it doesn't call.
- Its last two columns are headed "Route 2 leaves" and so on. They have the first connection to each other route, and a dash only where there's none.
- A bus's day has a row for each of its trips, in order. The row has the route, its detours in the order driven, and the times at which the bus leaves, is back and has rested.
- If the plan varies and a bus would be idle for 60 minutes or more, the row gives the time of its very next trip, as in "Off until 15:15". Every other row gives the idle minutes, except the last, which says "Done".

These are **only tested**:

- A timetable's note explains its dashes by the changing time and the longest wait, or says why no connections are shown. It gives any rush frequency, with each rush that isn't empty.
- The sheets' titles and the buses' letters are right, and the map shows a bus that's off as parked at the square.
- On A4 and on Letter, every sheet of paper has its table's title, note and column headings. Each row is printed once and whole, each table starts a new sheet, and no sheet is blank. A script reads back the PDFs of fourteen plans, up to the busiest, which has 108 trips on each route and 15 buses.

It's the browser that repeats a title and note on later sheets, so another browser may differ. How a printout looks was checked by eye.

### The scheduler and the council

This is **proved**:

- The scheduler's advice changes only links and departure times.

Each piece of advice is checked on every call, and dropped unless it saves a bus or adds a connection. It may gain one at the cost of the other. Its figures are counted again on the plan that it leads to, but that count is only tested.

These are **only tested**:

- The scheduler counts connections a day if the plan varies, and otherwise noon's. It finds the best of all links and departure times, within 3 seconds. On generated plans, its advice is compared with a full search. If the plan varies, that search has two routes at 20 minutes or less, and slower ones are tried against random rivals.
- If the plan varies and several others are equally good, it offers one with the fewest changes, and then the fewest minutes moved. If the plan doesn't vary, a smaller change may sometimes do as well.
- The council counts the whole fleet, but only usual frequencies, all-day detours and noon's connections. Each of its requests can be met.
- The council stamps any plan that you keep, even one from a link, and neither Undo nor Start over takes a stamp back.

### Saving, links and Undo

This is **proved**:

- Undo's history keeps the last 1,000 plans that it's given, and gives them back in order.

These are **only tested**:

- The plan and its history are saved in the browser, and are shared among tabs.
- Every change is one step to undo, in any tab and after a reload. That includes Start over, an opened link, and a new frequency that puts the rush one back to Same.
- The settings in a saved plan or a link are checked as it opens, and a link with an impossible one is refused as unreadable. Plans, histories and links from before the rushes open with the first rush settings.
- The same released files work at the top of a host and in any folder, with their icon, and Copy link gives an address in that folder.

If several links open in the same instant, some of their plans may miss the history. A browser keeps one plan and history for each host, so they follow the site to a new folder, and two copies on one host share them.

### Messages and high contrast

This is **proved**:

- Before the page shows a message in its corner, it looks for the same one there, and goes ahead only if it finds none.

These are **only tested**:

- A new message shows, and a repeat is found. A repeat doesn't make a message stay longer, but once it has gone, it can come back.
- In a high-contrast theme, dark or light, each chosen frequency, rush frequency, link and detour period is plainly marked. The chart's trips, rests and rushes, the minutes in the cards' bars and the samples in the clock's key can all be seen.

In such a theme, a choice takes the theme's highlight, and the routes, the map and the clock keep their own colors. The tests use Chromium's forced colors, and it hasn't been tried on Windows itself.

## The code

The program is in site/src, and a subject's tests are in the .tests file with its name.

- **rules/** has the plain functions and their claims. Start with plan.stet, trips.stet, roster.stet and transfers.stet. pools.stet explains the buses that linked routes share. The scheduler is advice.stet, which searches with hour_counts.stet, or with day_counts.stet if the plan varies.
- **state/** has the shared vars, and **drawing/** has the geometry.
- **views/** has the panels, each with its styles. drag.stet has a drag from press to release.
- The tests share the plans in rules/samples.tests and the steps in views/helpers.tests. At the project's top, **test/** has the scripts that try the built site.

Spec functions, the tests' own models and the scheduler's quick counts may look like copies of other code. Keep them apart from the code that they're compared with, so that one slip can't change both.

The page uses Stet's look, data_table, tabs, toasts, tooltips and icons. It leaves out dialog, since Start over can be undone and needs no question, and shortcuts, since the only key of its own is Escape. It leaves out undo too, whose history can't be saved. The map is always shown whole, so it isn't zoomable.
