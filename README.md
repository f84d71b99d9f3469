# Before the Roads Close

An evacuation drill for a monsoon night in Sri Lanka's hill country. Rain soaks the slopes and raises
the streams until roads close, and some gauges stop reporting. The console orders seven villages by
when their last way out may close, and plans trips for three buses. A patrol can go and read a silent
gauge. You're the coordinator.

**It's only practice.** The villages, the people, the limits and the model of the ground are invented,
and none of it is fit for a real evacuation.

It's one web page with no server, written in Stet. Stet's pages are experimental, and this one has been
tried only in Chromium.

    stet run --watch    # serves it at http://127.0.0.1:8080 (needs Node 22.15 or later)
    stet test           # runs the tests, some of them in Chromium
    stet prove          # proves the claims
    stet release        # writes the site to site/dist

## How to use it

1. Choose one of three set nights, or a numbered one, which is the same for any team that enters that number.
2. **Warn** a village, so that it starts to gather. **Send** or **Reroute** a bus as the console proposes,
   or give your own order from a village's bus button or a bus's pencil. The pencil of a bus that's boarding
   also lets it **leave early**, with only its first few households. **Fill up** a bus from its card, if it
   could take more from its village.
3. **Run** the clock or **Skip ahead**. It stops when something new needs you.
4. When a gauge falls silent, you can **send the patrol** to read it, from the banner or the patrol's pencil.
   **Call it back** from its card before its own way out closes.
5. At dawn, review who reached shelter and which warnings came too late, and compare your night with the
   console's own. Drag back to any minute to see what you knew, and take over from there. Taking over and trying
   the night again both ask first, since the review is then lost, and the briefing says so of a new drill.

The Roads tab lists each road with its closing and its limit. The Guide tab has the map's colors, filling up,
the posts and the keys.

## The rules that it keeps

Each rule here is proved, apart from what's said to be only tested. A *safe* route is one that the bus or the patrol
can drive before each of its roads is forecast to close. The forecast can be wrong, which is what the drill is for.

Three limits apply to all of the rules:

- The road that a vehicle is already on doesn't flag it, or bar an order. A new route begins at the end of that road,
  and counts as safe even if that road is now forecast to close first.
- The proofs cover what an order does if it's accepted, and that a refused one changes nothing. That a fair order is
  accepted, and the reason for a refusal, are only tested.
- All that the page shows is only tested. That includes the cards, the banner, the log and the headline. So is
  stopping the clock, except as said below.

**The brief's three rules**

- **A proposed route uses each road only before its forecast closing time.** The bus is off the road again by then,
  both going and coming back. That covers every trip that's planned, offered or ordered.
  - A trip begins where and when its bus is next free. The bus stays on it until it arrives, is stopped or has a new
    order. People board only at their village, and are set down only at their shelter.
  - A bus is flagged as in trouble exactly when it's stopped with people aboard, or a road ahead is no longer safe.
- **No shelter is promised more people than it holds,** counting those who are inside, on a bus, or booked on one.
  Nor is a bus promised more people than it has seats.
  - The seats and places that are held for a bus are always those of its trip's load.
  - The plan's trips fit the shelters too, beside everyone who's inside or still to come. It leaves nobody booked on
    a bus that's to be called off. No household is in two planned trips. That none is in both a planned trip and one
    that's under way is only tested.
- **Every resident is counted once,** as at home, traveling or sheltered. The three always add up to the census.

**Buses**

- **No bus is sent to fetch people whom its trip wouldn't bring to shelter by 06:00.** A bus that's already loaded
  may be rerouted, or leave early, and arrive later. How a load is cut down to fit the time is only tested.
- **A bus is warned of the road that it's driving on whenever that's forecast to close before it's through,** whatever
  it has been ordered. Its time to spare is never more than it has on that road, or on any that's ahead. That its card,
  its offers and its form show these is only tested, and so is giving a time to spare at all.
- **Whenever a bus is flagged that wasn't a minute before, there's a new concern about it.** That the clock stops for
  a new concern, with Stop for decisions on or when skipping ahead, is only tested.
- A trip leaves time for its whole load to board, and an ordered one waits for its village to gather.
- **Leaving early never puts off a household that has finished boarding,** and no other order takes anyone off a bus.
  - Only a bus that's boarding can leave early. It keeps just the households that it's told to, at least one, and
    leaves as soon as they're all aboard. The advice never orders it.
  - The form's choices, finding the most that a bus could take, and fetching the others later are only tested.
- **Filling up never takes anyone off a bus, or out of its load,** and puts the bus on just the trip that was offered.
  - The bus keeps its village, its shelter and its load. As many people as were offered board after that load, and all
    of them were waiting in that village. No other bus changes. The advice never orders it.
  - Boarding lasts as long as the whole load takes, counted from its start if it has begun.
  - There's an offer whenever one more waiting household would fit the seats, the shelter, the closings and dawn. Who
    is chosen, and that there's no offer straight after filling up, are only tested.

**The patrol**

- **It's sent only where it has a safe way there, and a safe way back after its first reading,** which is before
  06:00. It's called back only by a safe route to a shelter. That these routes are the quickest is only tested.
- Its route begins where and when it's next free. Its orders change no bus, resident or shelter place, and the advice
  never sends it out.
- It's flagged as in trouble exactly when a road has stopped it, a road ahead is no longer safe, or it would have no
  safe way from the post that it was sent to at its next reading. It's then said to have no safe way exactly when
  it has none. The advice to call it back is only tested.

**Roads and gauges**

- A closure is known from the minute that it happens, and never before. No forecast reopens that road, no bus or
  patrol turns onto it, and one that's on it backs out.
- The search for a route finds the quickest safe one whenever there is one. So does the search for a trip that ends by
  dawn, for a given bus, load and shelter. Choosing those three is only tested.
- A village's or a post's latest safe departure is the last minute that has a safe route to a shelter, unless the way
  stays open until dawn. The ranking has every village, in that order.
- A village whose way is forecast to close is flagged if the plan leaves anyone at home there, until it's cut off.
  Marking it as cut off is only tested.
- **While a gauge is down, the console has its rain only up to its last report or the patrol's last reading of it.**
  The patrol reads only at a round of reports, and only while it's standing at that gauge's post. That each reading
  brings all that the gauge missed is only tested.
- The rain that's expected at a silent gauge is never less than was forecast at its last report. That its roads are
  then forecast to close no later is only tested. So is the forecast's giving it at least the worst rain elsewhere.

**The review**

- Its score and its four totals count each resident once, and nobody counts as rescued unless they're in a shelter.
  Which villages were cut off is judged by the roads as they really closed.
- A village that was cut off is never called cleared if any of its people are at home or on a bus at dawn.
- A late warning's minutes are counted exactly from when it was needed. Working out that time is only tested.

**These are only tested too:**

- The rain, the levels and the closing times that come of them, and that the forecast uses the latest reports.
- That the plan has any trips at all, follows the ranking, and leaves no village whose next household a bus could
  still fetch, even one that's to be called off. Also that planning always ends, that the advice is the plan's trips
  and call-offs, and that the plan stays the same once the buses in trouble have their orders.
- That a bus is unloaded as soon as it arrives, what the review says of the patrol, and saving and replaying.

The proofs don't rule out an error that ends a step early. Indexes and arithmetic are checked at run time wherever
they aren't proved.

## What it decides, where the brief is silent

- **Roads.** One closes when its gauge reaches its limit, even at exactly 06:00, and stays closed. The closure is
  reported at once. No new route uses a road that's past its forecast time, even if nobody has seen it close, but a
  bus that isn't rerouted still tries it. The valley roads between the shelters never close, so a latest safe
  departure is to any shelter, whether or not that one has room.
- **The forecast** uses only what has been reported. It expects the last half hour's rain for 90 minutes more,
  if that's above the outlook, and then the outlook. A silent gauge is given a quarter more than the worst rain
  elsewhere, and is forecast from that. For each ten minutes, past or to come, it then gets the greater of that
  and what was forecast at its last report. Its level is raised when one of its roads closes. It sends what it
  missed when it's back.
- **People.** A household travels together, and those with someone frail go first. Boarding takes half a minute
  each, and two more for each who's frail. They count as at home until boarding begins, and as traveling until
  the bus arrives. There are 28 fewer places than people.
- **Warnings.** A village needs 30 to 55 minutes to gather, and sending a bus warns it too. A village that wasn't
  cleared was warned too late if it couldn't then gather and fill a bus before its real last departure.
- **Buses.** One finishes its road before it takes a new order, and its boarding too unless it's told to leave
  early. It doesn't turn back in mid-road, but backs out if the road closes under it. It isn't rerouted unless you
  say so. Its riders stay aboard if it's stopped, and keep their shelter places even if it's cut off. The clock
  stops if it then has another way. If it's rerouted to the shelter where it's standing, they count as sheltered a
  minute later. A loaded bus can't be given its next trip until it has arrived.
  - An empty bus in trouble is to be called off if the plan has no reroute for it. Its card says that it can't get in
    and out only if its form has no trip to that village, and otherwise gives the most people that the form offers.
- **Leaving early.** Households board in the load's order, and the first few take as long as a load of just those
  would. Any bus that's boarding can be told to keep only those, for any shelter that has room for them, however
  late it would arrive. It keeps at least one household, and each that's fully aboard. It leaves once they're all
  aboard, or at once if they are, by the quickest safe route. The others are at home again, with their places
  freed, and need no new warning.
  - If only that gives a bus a safe way, the clock stops, and the banner and its card give the most people that it
    could take and when it would leave. It stops again if either of those has changed by the next news. The advice
    never orders it, since leaving people behind is your decision.
- **Filling up.** A bus that has been sent to a village can be filled up until its boarding is over, even if it was
  rerouted or told to leave early. It keeps its load and its shelter, and takes more of that village's households
  who have no bus. They're chosen as for any load, within its seats, its shelter's room, the closings and dawn, and
  that's repeated until it adds nobody. Then each remaining household is tried in the usual order, and taken if it
  still fits. So there's a button whenever one more would fit, and none straight after filling up. The advice never
  orders it.
  - The new households board after the others, so they're the first to be left if it then leaves early. Boarding
    lasts as long as if all had been booked from the start. If it has begun, they count as traveling at once.
  - As after any order, the bus takes the quickest safe routes in and out. Its card says how many more it would take,
    and when it would leave and arrive. It also gives the time to spare, and the roads if those would change.
  - The clock stops in the minute that a bus is to begin boarding, if it could be filled up and the plan leaves
    anyone in that village. That includes a village that the plan leaves alone because its way stays open.
- **Dawn.** A trip to fetch people leaves households behind until it can arrive by 06:00, as it does for a closing
  road. The refusal names dawn if some load has a safe route, but none arrives in time. A loaded bus may be
  rerouted however late it would arrive, and a latest safe departure takes no account of dawn.
- **The patrol** is one jeep, at Central school at dusk. Its crew aren't residents, and it carries none and takes no
  shelter places. It keeps a bus's road rules. The posts are Bo tree for West ridge, Hairpin for High peak,
  Nellimada for Lower slopes, Wetakeiya for Tea estate, Dolatenna for Kalu Dola and Kovil for Hulan Oya.
  - *Readings.* At each round of reports, 06:00's too, it reads the gauge whose post it's standing at, even one that's
    working or that it wasn't sent to. Driving through reads nothing, and it's still driving through in the minute
    that it finds its next road closed. A reading is the gauge's report, with all that it missed. A round comes
    before that minute's orders, so an order's first reading is never in the minute that it's given.
  - *Orders.* It's sent by the quickest safe route, and stays until its next order. That's refused for the first of
    these that applies: no safe route there, none from the post to a shelter at the first reading, or a first
    reading that isn't before 06:00. Calling it back takes it to the shelter that it can safely reach soonest,
    however late, and is refused if there's none. Only you can send it out.
  - *Trouble.* The clock stops when a closed road stops it, when a road that it has yet to enter is no longer safe,
    or when its post's latest safe departure is before its next reading, and again if that road or those times
    change. The advice is then to call it back, unless it's standing at a shelter. One that's only driving through
    a shelter, or backing out toward one, is still called back.
  - If it has no safe way, the banner and its card say that instead, and the clock stops at the next news. It stops
    again in the minute that the patrol gets one, even if that ends its trouble. Driving on along a road that's
    forecast to close doesn't count as getting one. The clock also stops when the gauge that it was sent to reports
    by itself again, unless it has had another order since.
  - The review gives its readings and where it was at dawn, and says beside the headline if the roads as they
    really closed left it no way to a shelter. The score counts only residents.
- **The map** draws a bus or the jeep a little off its road wherever it would hide a name, a figure or another one.
  One that's parked is drawn beside its place, clear of every road that can close. The zoom buttons have a strip
  of their own, so they cover nothing unless you zoom in.
- **The plan** clears the villages in the order of the ranking, and leaves alone those whose way is forecast to
  stay open. It counts on a bus that's to be called off, from where and when it's next free, with its bookings
  released. It isn't the best possible, so you can beat it.
- **Saving.** The browser keeps one drill, as its night and its orders. Every tab shows that drill, and its
  clock runs in one tab at a time. If a saved order is refused when it's replayed, the drill goes on from
  just before that order, and says so. A saved Fill up is replayed by today's rule, so it may take more than it did.

## Its limits

- **A guessed closing can't be overruled,** even for a bus that's stopped with people aboard, or one that's standing
  in the village. The remedy is to send the patrol to the silent gauge in time.
- **The headline counts only the villages whose way out closed.** People from any other who are still on a bus at
  dawn show only in the figures below it.
- **The clock doesn't stop for every change for the worse.** It runs on when the road that a bus is already on is
  forecast to close under it, when a village's shortfall grows, and when a road ends an empty bus's trip, unless
  that brings some other new concern.
- **A gauge's figure is as of the last round of reports.** So it can be under the limit of a road that has closed since.
- **In the minute that a bus is to begin boarding,** its card still says that it's waiting for the village to gather.
- **The timeline doesn't draw the trip that follows a call-off** until the bus is called off.
- **Following the advice can move "The plan leaves" by a few people,** as loads are packed again.

## The code

All of it is in site/src. rules/ has the district, the weather, the forecast, the planner, the patrol and the
claims, with no views. There, workable.stet says what the plan's trips have to do together, and lemmas/ has the longer
proofs. session.stet has the state. console/, map/, charts/ and dawn/ have the views.

Of Stet's parts it uses the look, icons, dialog, toasts, tabs, tooltips, shortcuts, list_keys, data_table, panes
and zoomable. It leaves out extra/undo, since going back is a replay of the saved orders. The ranking is a list
of cards and not a data_table, since its order is the point and mustn't be sorted away. Nor are the patrol
form's gauges one, since they're radio buttons, like the choices in a bus's form.
