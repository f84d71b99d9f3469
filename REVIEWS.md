# Reviews

## 2027-01-09, at e06099f

### What was tried

- **On the page,** in Chromium and the simulated browser: night 119 with a double click on Fill up, leaving early
  and filling up again from a second tab, a reload, looking back, and taking over twice. Also a full storage, odd
  night numbers, and the map on screens from 320 to 1280 wide. The ticket's two map faults are gone.
- **The rules, in a native build that isn't committed.** On all 10,002 nights, following the advice at each stop of
  the clock gave the same score and counts as the console's own play, so the new stop for filling up changes neither.
- **Random orders** on 3,000 nights, in that build. No plan used a road too late or had a household in two trips,
  no shelter was overpromised, and nobody was miscounted. Each Fill up did what was offered, each night replayed
  the same, and no silence put off a forecast closing.

### Bugs

1. **A new order hides the warning about the road that a bus is on, and gives time to spare that it hasn't got.**
   - *Input:* night 826. Follow the advice at each stop until 20:50. Bus 1 is on Low bridge until 20:58, the bridge is
     forecast to close at 20:53, and its card says "Low bridge may close before it's through". Press Fill up.
   - *Right answer:* the card still warns of Low bridge, and the offer doesn't promise hours to spare. The order changes
     neither the forecast nor the road that the bus has to finish. README.md says that the offer gives the time to
     spare, and until the order, the card counts that road.
   - *What it did:* the offer said "4 h 50 min to spare on Line rooms road". After the order, that was all that the card
     said of the roads, and the warning was gone. The bridge closed under the bus at 20:52.
   - A reroute does it too, with people aboard. On night 558, follow the advice through 20:40. Bus 3 has 16 people on
     Seven bends, which was forecast to close at 20:38. Its card says only "29 min to spare on Quarry road".
2. **A bus is said to be waiting for a village that has already gathered.** This one is small.
   - *Input:* night 119, following the advice until the clock stops at 23:36, as in the ticket's first case.
   - *Right answer:* Bus 1 is about to board. Dolatenna has been ready since 23:31, and its own card says "Gathered".
   - *What it did:* Bus 1's card said "Waiting for Dolatenna to gather", in the minute that the coordinator has to decide
     whether to fill it up.

### For the owner to decide

1. **Should Fill up take a household that boards quickly, when there's no time for a frail one that's ahead of it?**
   On The silent ridge, follow the advice through 22:30. Bus 1 is to take 4 from Dolatenna in its 32 seats, the plan
   leaves 48 there, and there's no button. Yet D. Weerasinghe's 2 would fit: with them written into the save, the
   page accepts the trip, with 1 min to spare. They're never tried, since a household of 2 with someone frail comes
   first, and would take too long. A household that's too large for the seats *is* passed over. Following the advice,
   this comes up on 876 of the 10,002 nights, in a village where the plan leaves people. It fits "chosen as for any
   load", but hardly "until the bus can take no more". README.md said that there's an offer whenever someone could
   be added, and no longer does.
2. **Should the coordinator be able to overrule a guessed closing, for a bus that's stopped with people aboard?**
   On night 635, following the advice, Bus 3 is stopped at 00:46 with 17 aboard. Its way out is Terrace road, which is
   open all night, but a silent gauge has it closing at 23:53. No order can move the bus until that gauge reports at
   05:40, and it hasn't arrived by dawn.
3. **Should the headline mention people who are still on a bus?** That same night's is "All 210 people whose way out
   closed reached shelter", and Pinnagolla's verdict is "Warned, but the road held". Its 17 show only in the figures below.
4. **Should the clock stop when the road that a bus is on is forecast to close under it?** It doesn't, as README.md
   says, and the console goes on proposing trips that begin at that road's far end, as in bug 1.
