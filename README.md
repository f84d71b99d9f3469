# Before the Roads Close

An evacuation drill for a monsoon night in Sri Lanka's hill country. Rain soaks the slopes and raises
the streams until roads close, and some gauges stop reporting. The console orders seven villages by
when their last way out may close, and plans trips for three buses. You're the coordinator.

**It's only practice.** The villages, the people, the limits and the model of the ground are invented,
and none of it is fit for a real evacuation.

It's one web page with no server, written in Stet. Stet's pages are experimental, and this one has been
tried only in Chromium.

    stet run --watch    # serves it at http://127.0.0.1:8080 (needs Node 22.15 or later)
    stet test           # runs the tests, some of them in Chromium
    stet prove          # proves the claims
    stet release        # writes the site to site/dist

## How to use it

1. Choose one of three set nights, or a numbered one, which is the same for any team that enters that number.
2. **Warn** a village, so that it starts to gather. **Send** or **Reroute** a bus as the console proposes,
   or give your own order from a village's bus button or a bus's pencil.
3. **Run** the clock or **Skip ahead**. It stops when something new needs you.
4. At dawn, review who reached shelter and which warnings came too late, and compare your night with the
   console's own. Drag back to any minute to see what you knew, and take over from there.

The Guide tab has the map's colors and the keys.

## The rules that it keeps

These are proved:

- **A proposed route uses each road only before its forecast closing time.** The bus is off the road again
  by then, on the way to the village and on the way back. That covers every trip in the plan, every one that
  the order form offers, and every one that an order puts a bus on.
- **No shelter is promised more people than it holds,** counting those who are inside, on a bus, or booked
  on one. Nor is a bus promised more people than it has seats.
- **Every resident is counted once,** as at home, traveling or sheltered. The three always add up to the
  census.
- The search for a route finds the quickest safe one whenever there is one. A village's latest safe departure
  has a safe route to a shelter and no later minute has, unless the way stays open until dawn. The ranking
  has every village, in that order.
- A trip leaves time for everyone in its load to board, and an order that's refused changes nothing.
- A forecast never reopens a road that's been reported closed, and the rain that's assumed at a silent gauge
  is never less than another gauge reported for that time. Turning that rain into closing times is only tested.
- A bus never turns onto a road that it has been told is closed. Telling it is only tested.

These are only tested: the rain, the levels and the closing times that come of them; that the plan is a
good one, or has any trips at all; that the buses keep to their times and agree with the register; the
review's times and totals; saving and replaying; and all that the page shows.

A safe route is safe by the forecast, and the forecast can be wrong. That's what the drill is for.

## What it decides, where the brief is silent

- **Roads.** One closes when its gauge reaches its limit, and stays closed. The closure is reported at once.
  A road that's past its forecast time isn't used, even if nobody has seen it close. The valley roads between
  the shelters never close, so a latest safe departure is to any shelter, whether or not that one has room.
- **The forecast** uses only what has been reported. It expects the last half hour's rain for 90 minutes more,
  if that's above the outlook, and then the outlook. A silent gauge is given a quarter more than the worst rain
  elsewhere, and its level is raised when one of its roads closes. It sends what it missed when it's back.
- **People.** A household travels together, and those with someone frail go first. Boarding takes half a minute
  each, and two more for each who's frail. They count as at home until boarding begins, and as traveling until
  the bus arrives. There are 28 fewer places than people.
- **Warnings.** A village needs 30 to 55 minutes to gather, and sending a bus warns it too. A village that wasn't
  cleared was warned too late if it couldn't then gather and fill a bus before its real last departure.
- **Buses.** One finishes the road that it's on before it takes a new order, and backs out if that road closes
  under it. It isn't rerouted unless you say so. Its riders stay aboard if it's stopped.
- **The plan** clears the villages in the order of the ranking, and leaves alone those whose way is forecast to
  stay open. It isn't the best possible, so you can beat it.
- **Saving.** The browser keeps one drill, as its night and its orders. Two tabs don't share a drill, and a
  reload gets whichever saved last.

## The code

All of it is in site/src. rules/ has the district, the weather, the forecast, the planner and the claims, with
no views. session.stet has the state. console/, map/, charts/ and dawn/ have the views.

Of Stet's parts it uses the look, icons, dialog, toasts, tabs, tooltips, shortcuts, data_table, panes and
zoomable. It leaves out extra/undo, since going back is a replay of the saved orders. The ranking is a list of
cards and not a data_table, since its order is the point and mustn't be sorted away.
