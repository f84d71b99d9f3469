# Before the Roads Close

This is an evacuation drill for a monsoon night in Sri Lanka's hill country. It lets a district team practice deciding
whom to move, and when, before the rain closes the roads.

You're the coordinator, with three buses and seven villages. The console ranks the villages by when their last way out
may close, and proposes trips. Its forecast can be wrong, above all where a rain gauge stops reporting. At dawn you
learn who reached shelter, and which warnings came too late.

**It's only practice.** The villages, the people, the limits and the model of the ground are invented, and none of it
is fit for a real evacuation.

## Start it

It's one web page with no server, written in Stet. You need Stet, and Node 22.15 or later. Run this command in the
project's folder, and open http://127.0.0.1:8080.

    stet run --watch

Stet's pages are experimental, and this one has been tried only in Chromium.

## Play a night

This example takes about a minute.

1. The briefing opens with The long rain chosen. Press **Begin the drill**.
2. It's 18:00. Ihalakele is first on the left, since a bus has to leave it by 02:52. On the right, the console proposes
   that Bus 1 take "29 from Ihalakele to Temple hall".
3. Press **Follow the advice** in the banner above the map. That warns two villages and sends all three buses.
4. Press **Skip ahead**. The clock stops at 19:30, and the banner says "It's time to warn Kurinjimalai."
5. Go on pressing **Follow the advice** whenever it's there, and **Skip ahead** when it isn't.
6. At 06:00 the review opens, and says "All 210 people whose way out closed reached shelter."

Then press **New drill** for a harder night. There are three set nights, and each numbered one is the same for any team
that enters that number. The advice isn't the best possible, so you can beat it with orders of your own.

- **Warn** a village from its card, so that it starts to gather.
- **Send** or **Reroute** a bus as its card proposes, or choose a trip with a village's bus button or a bus's pencil.
- Tell a bus that's boarding to **leave early** with its pencil, or press **Fill up** on its card to take more people.
- **Send the patrol** to read a silent gauge, from the banner or the patrol's pencil. **Call it back** from its card
  before its own way out closes.

**Run** lets the night pass at the speed that you choose. The Roads tab lists each road with its closing and its limit,
and the Guide tab explains the map's colors, filling up, the patrol's posts and the keys.

## What's proved, and what's only tested

A proved rule holds on every night and for any orders. A tested one has held in the cases that were tried. Here a *safe*
route is one that can be driven before each of its roads is forecast to close, so a wrong forecast can still stop it.

The drill's three main rules are proved:

- **A proposed route uses each road only before its forecast closing time.** The bus is off the road again by then,
  both going and coming back. That covers every trip that's planned, offered or ordered.
- **No shelter is promised more people than it holds,** counting those who are inside, on a bus, or booked on one.
- **Every resident is counted once,** as at home, traveling or sheltered. The three always add up to the census.

More is proved about what each order does, how vehicles move, what the console may know and how the review counts.
The next section lists those rules.

These are only tested:

- All that the page shows, including the cards, the banner, the log and the headline, and that the clock stops.
- The rain, the levels and the closing times that come of them.
- How good the plan is, and the choice of each trip's bus, load and shelter.
- That a fair order is accepted, and the reason for a refusal. The proofs cover what an order does if it's accepted,
  and that a refused one changes nothing.
- Saving and replaying.

The proofs don't rule out an error that ends a step early. Indexes and arithmetic are checked at run time wherever they
aren't proved.

## The rules

You don't need these to play. Each topic gives its proved rules apart from those that are only tested.

### Roads

Proved:

- A closure is known from the minute that it happens, and never before. No forecast reopens that road, no bus or patrol
  turns onto it, and one that's on it backs out.
- A bus or the patrol finishes the road that it's on before it takes a new order, so a new route begins where and when
  it's next free. That road doesn't flag it as in trouble, and the new route counts as safe even if that road is now
  forecast to close first.
- The search for a route finds the quickest safe one whenever there is one.
- A village's or a post's latest safe departure is the last minute that has a safe route to a shelter, unless the way
  stays open until dawn. The ranking has every village, in that order.

Only tested:

- A road closes for the night when its gauge reaches its limit, even at exactly 06:00.
- A road that's past its forecast time is in no new route, even if nobody has seen it close.
- The valley roads between the shelters never close, so a latest safe departure is to any shelter, whether or not that
  one has room.
- A village is marked as cut off once the closures leave it no way to a shelter.

### Gauges and the forecast

Proved:

- While a gauge is down, the console has its rain only up to its last report or the patrol's last reading of it.
- The rain that's expected at a silent gauge is never less than was forecast at its last report.

Only tested:

- The forecast uses the latest reports, and only what has been reported. It expects the last half hour's rain for 90
  minutes more, if that's above the outlook, and then the outlook.
- A silent gauge is given a quarter more than the worst rain elsewhere, and is forecast from that. For each ten minutes,
  past or to come, it gets that or its earlier forecast, whichever is more. So its roads are forecast to close no later
  than they were.
- A silent gauge's level is raised when one of its roads closes. It sends what it missed when it's back.

### People and buses

Proved:

- No bus is promised more people than it has seats. The seats and places that are held for it are always those of its
  trip's load, even if it's stopped or cut off.
- A bus stays on its trip until it arrives, is stopped or has a new order. People board only at their village, and are
  set down only at their shelter.
- A trip leaves time for its whole load to board. That's half a minute each, and two more for each who's frail.
- Sending a bus warns its village too, and the trip waits for the village to gather.
- A bus is flagged as in trouble exactly when it's stopped with people aboard, or a road ahead is no longer safe.
- A bus is warned of the road that it's driving on whenever that's forecast to close before it's through, whatever it
  has been ordered. Its time to spare is never more than it has on that road, or on any that's ahead.

Only tested:

- There are 28 fewer shelter places than people. A village needs 30 to 55 minutes to gather.
- A household travels together, and those with someone frail go first. They count as at home until boarding begins, and
  as traveling until the bus arrives, when it's unloaded at once.
- A load is cut down until it fits the closings.
- A bus's card, its offers and its form give its time to spare, and any warning of the road that it's on.
- A bus isn't rerouted unless you say so, and otherwise still tries a road that's past its forecast time. Its riders
  stay aboard if it's stopped.
- A bus that's rerouted while it boards finishes boarding first. If it's rerouted to the shelter where it's standing,
  its riders count as sheltered a minute later.
- A loaded bus can't be given its next trip until it has arrived.

### The plan and its advice

Proved:

- The plan's trips fit the shelters, beside everyone who's inside or still to come. No household is in two of them, and
  nobody is left booked on a bus that's to be called off.
- A village whose way is forecast to close is flagged if the plan leaves anyone at home there, until it's cut off.
- The advice never tells a bus to leave early, fills one up or sends the patrol out. Those decisions are yours.

Only tested:

- The plan clears the villages in the order of the ranking, and leaves alone those whose way is forecast to stay open.
  Of the others, it leaves none whose next household a bus could still fetch. Planning always ends.
- No household is in both a planned trip and one that's under way.
- An empty bus in trouble is to be called off if the plan has no reroute for it. The plan then counts on it, from where
  and when it's next free. Its card says that it can't get in and out only if its form has no trip to that village, and
  otherwise gives the most people that the form offers.
- The advice has the plan's trips and call-offs. The plan stays the same once the buses in trouble have their orders.

### The clock

Proved:

- Whenever a bus is flagged that wasn't a minute before, there's a new concern about it.

Only tested:

- The clock stops for a new concern if Stop for decisions is on, and always when you skip ahead. A bus's or the
  patrol's trouble that has ended is new again if it comes back.
- The concerns include a bus that's flagged, a bus that's free for a trip, a warning that's due, a village that the plan
  can't clear and a silent gauge. It's a new one when a road stops a loaded bus that has another way. The next three
  topics give the rest.

### Leaving early

Proved:

- Only a bus that's boarding can leave early. It keeps just the first households that it's told to, at least one, and
  leaves as soon as they're all aboard.
- Leaving early never puts off a household that has finished boarding, and no other order takes anyone off a bus.
  Households board in the load's order, and the first few take as long as a load of just those would.

Only tested:

- The form offers each such choice, for any shelter that has room for those who are kept, by the quickest safe route.
- The others are at home again, with their places freed, and can be fetched with no new warning.
- If only leaving early gives a bus a safe way, the clock stops. The banner and its card give the most people that it
  could take and when it would leave. The clock stops again if either of those has changed by the next news.

### Filling up

Proved:

- Filling up takes nobody out of a bus's load, and puts the bus on just the trip that was offered. It keeps its village
  and its shelter, and no other bus changes.
- As many people as were offered board after that load, and all of them were waiting in that village with no bus.
- Boarding lasts as long as the whole load takes, counted from its start if it has begun.
- There's an offer whenever one more waiting household would fit the seats, the shelter, the closings and dawn.

Only tested:

- A bus that has been sent to a village can be filled up until its boarding is over, even if it was rerouted or told to
  leave early. If boarding has begun, the new households count as traveling at once. They're the first to be left if it
  then leaves early.
- They're chosen as for any load, and that's repeated until it adds nobody. Then each remaining household is tried in
  the usual order, and taken if it still fits. So there's no offer straight after filling up.
- The bus takes the quickest safe routes in and out. The offer says how many more it would take, when it would leave and
  arrive, and the roads if those would change.
- The clock stops in the minute that a bus is to begin boarding, if it could be filled up and the plan leaves anyone in
  that village. That includes a village that the plan leaves alone because its way stays open.

### The patrol

The patrol is one jeep, which is at Central school at dusk. It reads a gauge by standing at that gauge's post. The posts
are Bo tree for West ridge, Hairpin for High peak, Nellimada for Lower slopes, Wetakeiya for Tea estate, Dolatenna for
Kalu Dola and Kovil for Hulan Oya.

Proved:

- Its orders change no bus, resident or shelter place.
- It's sent only where it has a safe way there, and a safe way back after its first reading, which is before 06:00. It's
  called back only by a safe route to a shelter.
- It reads only at a round of reports, and only the gauge whose post it's standing at. Driving through reads nothing.
- It's flagged as in trouble exactly when a road has stopped it, a road ahead is no longer safe, or it would have no
  safe way from the post that it was sent to at its next reading. It's then said to have no safe way exactly when it has
  none.

Only tested:

- Its crew aren't residents, so they take no shelter places and aren't in the score. It carries nobody else.
- It's sent by the quickest safe route, and stays until its next order. A refusal gives the first of these that applies:
  no way there, no way back, or a reading that's too late. It's called back to the shelter that it can safely reach
  soonest, however late, and that's refused if there's none.
- It reads at every round while it stands at a post, 06:00's too, even if that gauge is working or isn't the one that it
  was sent to. A reading is the gauge's report, with all that it missed.
- It's still driving through in the minute that it finds its next road closed. A round comes before that minute's
  orders, so an order's first reading is never in the minute that it's given.
- The clock stops for each kind of its trouble, and again if the road or the times in question change. The advice is then
  to call it back, unless it's standing at a shelter. Driving through one, or backing out toward one, doesn't count.
- If it has no safe way, the banner and its card say that instead, and the clock stops at the next news. It stops again
  in the minute that the patrol gets one, even if that ends its trouble. Driving on along a road that's forecast to close
  doesn't count as getting one.
- The clock also stops when the gauge that it was sent to reports by itself again, unless it has had another order since.
- The review gives its readings and where it was at dawn. It says beside the headline if the roads as they really closed
  left it no way to a shelter.

### Dawn

Proved:

- No bus is sent to fetch people whom its trip wouldn't bring to shelter by 06:00. For a given bus, load and shelter, the
  search finds the quickest safe trip that ends by then, whenever there is one.

Only tested:

- A trip to fetch people leaves households behind until it can arrive by 06:00. A refusal names dawn if some load has a
  safe route, but none arrives in time.
- A loaded bus may be rerouted, or leave early, however late it would arrive. A latest safe departure also takes no
  account of when the bus would arrive.

### The review

Proved:

- Its score and its four totals count each resident once, and nobody counts as rescued unless they're in a shelter.
  Which villages were cut off is judged by the roads as they really closed.
- A village that was cut off is never called cleared if any of its people are at home or on a bus at dawn.
- A late warning's minutes are counted exactly from when it was needed.

Only tested:

- A village that wasn't cleared was warned too late if it couldn't then gather and fill a bus before its real last
  departure.
- The review compares your night with the console's own. You can drag back to any minute to see what you knew, and take
  over from there. Taking over and trying the night again both ask first, since the review is then lost, and the
  briefing says so of a new drill.

### Saving and the map

Only tested:

- The browser keeps one drill, as its night and its orders. Every tab shows that drill, and its clock runs in one tab at
  a time.
- Saved orders are replayed by the rules above. If one is refused, the drill goes on from just before it, and says so.
- The map draws a bus or the jeep a little off its road wherever it would hide a name, a figure or another one. One
  that's parked is drawn beside its place, clear of every road that can close. The zoom buttons have a strip of their
  own, so they cover nothing unless you zoom in.

## Its limits

- A guessed closing can't be overruled, even for a bus that's stopped with people aboard, or one that's standing in the
  village. The remedy is to send the patrol to the silent gauge in time.
- The headline counts only the villages whose way out closed. People from any other who are still on a bus at dawn show
  only in the figures below it.
- The clock doesn't stop for every change for the worse. It runs on when the road that a bus is already on is forecast
  to close under it, when a village's shortfall grows, and when a road ends an empty bus's trip, unless that brings some
  other new concern.
- A gauge's figure is as of the last round of reports, so it can be under the limit of a road that has closed since.
- In the minute that a bus is to begin boarding, its card still says that it's waiting for the village to gather.
- The timeline doesn't draw the trip that follows a call-off until the bus is called off.
- Following the advice can move "The plan leaves" by a few people, as loads are packed again.

## The code

    stet test           # runs the tests, some of them in Chromium
    stet prove          # proves the claims
    stet release        # writes the site to site/dist

All of it is in site/src. session.stet has the state, and console/, map/, charts/ and dawn/ have the views. rules/ has
the rules and their claims, with no views:

| For | Look in rules/ at |
|-|-|
| The district, its people and its nights | district.stet, census.stet and nights.stet |
| The rain, and what the console knows of it | weather.stet, ground.stet and forecast.stet |
| Routes, trips and last departures | routes.stet, trips.stet, offers.stet and ways_out.stet |
| Who has which seat and place | register.stet |
| How vehicles move | travel.stet for the road rules, and vehicles.stet and patrol.stet |
| Leaving early and filling up | boarding.stet and filling.stet |
| A night's state | drill.stet, with drill/ for its orders and the passing of a minute |
| The plan | planner.stet and planner/, with workable.stet for what its trips have to do together |
| What needs deciding | concerns.stet, and next_steps.stet for each bus's card |
| When the clock stops | stops.stet |
| The review | review.stet |
| The longer proofs | lemmas/ |

Tests are beside the code that they test. The helpers that they share are in rules/playing.tests, and in driving.tests
for those that need a page.

Of Stet's parts it uses the look, icons, dialog, toasts, tabs, tooltips, shortcuts, list_keys, data_table, panes
and zoomable. It leaves out extra/undo, since going back is a replay of the saved orders. The ranking is a list
of cards and not a data_table, since its order is the point and mustn't be sorted away. Nor are the patrol
form's gauges one, since they're radio buttons, like the choices in a bus's form.
