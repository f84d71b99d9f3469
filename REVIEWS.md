# Reviews

## 2027-01-09, at e06099f

### What was tried

- **On the page,** in Chromium and the simulated browser: night 119 with a double click on Fill up, leaving early
  and filling up again from a second tab, a reload, looking back, and taking over twice. Also a full storage, odd
  night numbers, and the map on screens from 320 to 1280 wide. The ticket's two map faults are gone.
- **The rules, in a native build that isn't committed.** On all 10,002 nights, following the advice at each stop of
  the clock gave the same score and counts as the console's own play, so the new stop for filling up changes neither.
- **Random orders** on 3,000 nights, in that build. No plan used a road too late or had a household in two trips,
  no shelter was overpromised, and nobody was miscounted. Each Fill up did what was offered, each night replayed
  the same, and no silence put off a forecast closing.

### Bugs

1. **A new order hides the warning about the road that a bus is on, and gives time to spare that it hasn't got.**
   - *Input:* night 826. Follow the advice at each stop until 20:50. Bus 1 is on Low bridge until 20:58, the bridge is
     forecast to close at 20:53, and its card says "Low bridge may close before it's through". Press Fill up.
   - *Right answer:* the card still warns of Low bridge, and the offer doesn't promise hours to spare. The order changes
     neither the forecast nor the road that the bus has to finish. README.md says that the offer gives the time to
     spare, and until the order, the card counts that road.
   - *What it did:* the offer said "4 h 50 min to spare on Line rooms road". After the order, that was all that the card
     said of the roads, and the warning was gone. The bridge closed under the bus at 20:52.
   - A reroute does it too, with people aboard. On night 558, follow the advice through 20:40. Bus 3 has 16 people on
     Seven bends, which was forecast to close at 20:38. Its card says only "29 min to spare on Quarry road".
2. **A bus is said to be waiting for a village that has already gathered.** This one is small.
   - *Input:* night 119, following the advice until the clock stops at 23:36, as in the ticket's first case.
   - *Right answer:* Bus 1 is about to board. Dolatenna has been ready since 23:31, and its own card says "Gathered".
   - *What it did:* Bus 1's card said "Waiting for Dolatenna to gather", in the minute that the coordinator has to decide
     whether to fill it up.

### For the owner to decide

1. **Should Fill up take a household that boards quickly, when there's no time for a frail one that's ahead of it?**
   On The silent ridge, follow the advice through 22:30. Bus 1 is to take 4 from Dolatenna in its 32 seats, the plan
   leaves 48 there, and there's no button. Yet D. Weerasinghe's 2 would fit: with them written into the save, the
   page accepts the trip, with 1 min to spare. They're never tried, since a household of 2 with someone frail comes
   first, and would take too long. A household that's too large for the seats *is* passed over. Following the advice,
   this comes up on 876 of the 10,002 nights, in a village where the plan leaves people. It fits "chosen as for any
   load", but hardly "until the bus can take no more". README.md said that there's an offer whenever someone could
   be added, and no longer does.
2. **Should the coordinator be able to overrule a guessed closing, for a bus that's stopped with people aboard?**
   On night 635, following the advice, Bus 3 is stopped at 00:46 with 17 aboard. Its way out is Terrace road, which is
   open all night, but a silent gauge has it closing at 23:53. No order can move the bus until that gauge reports at
   05:40, and it hasn't arrived by dawn.
3. **Should the headline mention people who are still on a bus?** That same night's is "All 210 people whose way out
   closed reached shelter", and Pinnagolla's verdict is "Warned, but the road held". Its 17 show only in the figures below.
4. **Should the clock stop when the road that a bus is on is forecast to close under it?** It doesn't, as README.md
   says, and the console goes on proposing trips that begin at that road's far end, as in bug 1.

## 2027-01-09, at c5c820c

The code is as it was for the review above, so its bugs and questions still stand. This one looked elsewhere.

### What was tried

- **On the page, in Chromium:** the order forms, the keys (with modifiers, and after their button has gone), a double
  click on the advice, sorting the review's tables, and a phone on its side. Also a night of patrol orders, in which
  looking back gave the map's figures as they had been at each of its 20 stops.
- **What the cards and the banner say, against what the rules then do,** in a native build that isn't committed. On all
  10,002 nights, it followed the advice, and also passed over each stop for a bus in trouble. Each case below was then
  seen on the page.
- **Random orders, a third of them for the patrol,** on 3,000 nights in that build. Each proposal and each form gave
  just the trip that it showed. The timeline's bars and the patrol's first readings came true unless a road closed,
  and each gauge that was heard showed its real level. The clock stopped whenever a road stopped the patrol, or a
  loaded bus that had another way.

### Bugs

1. **The console says that it can't clear a village, while its own advice in that minute clears it.**
   - *Input:* night 177. Follow the advice at each stop, until the clock stops at 23:50. Buses 1 and 3 are to be called
     off, and Dolatenna has 5 h 9 min left.
   - *Right answer:* the plan clears Dolatenna, as it does once those two are called off. A coordinator who believes
     the warning would give up the village, or take a bus from another for it.
   - *What it did:* the banner said "The plan can't get everyone out of Dolatenna", and the village's card said "The plan
     leaves 56", which is everyone. One press of Follow the advice, still at 23:50, sent those same two buses there,
     and the card said "The plan clears it". All 56 reached shelter.
   - Night 179 does it at 00:20, with all 46 of Wetakeiya. Following the advice, a shortfall vanishes like this on 457 nights.
2. **The clock runs past a bus's new trouble, if that bus was in other trouble at the last round of reports.**
   - *Input:* night 3268. Follow the advice at each stop, until the clock stops at 21:50 for Buses 2 and 3 and Iron bridge.
     Let them drive on, and press Run. By 21:53 both are on the bridge, and neither is flagged any longer.
   - *Right answer:* the clock stops at 22:00. The new forecast then closes their way out, Pilgrims' road, so both are
     flagged again and have new reroutes. README.md says that it stops when something new needs you.
   - *What it did:* the banner said "Bus 2 and Bus 3 are no longer on a safe route", but the clock ran on, and so does
     Skip ahead. It next stopped at 22:07, when Bus 3 was boarding and its reroute was gone. Following the advice from
     there rescues 299, and from 22:00 it rescues 305.
   - On night 8574, Skip ahead goes from the stop at 23:30 straight to dawn, past Bus 2's new trouble at 23:40.
     It's rare: passing over one stop led to it on 5 nights.
3. **A card says that a bus can't get in and out safely, when it can.**
   - *Input:* night 177 again, following the advice until the clock stops at 23:20. Read Bus 3's card, and press its pencil.
   - *Right answer:* the card offers the trip that the form does, or gives the real reason for calling the bus off.
   - *What it did:* the card said "It can no longer get in and out safely", and offered only Call off. The form offered
     that bus a safe trip to the same village, Pinnagolla, for 4 people with 1 min to spare, and the order was accepted.
   - Night 997 does it at 23:30, with Bus 2. Following the advice, it comes up on 31 nights.

### For the owner to decide

1. **Should a village be given up on a guess, while buses stand in it and its road is open?** On night 91, following the
   advice, Nellimada's 52 have gathered by 01:00, and two empty buses are standing there. A silent gauge has School hill
   closing at 00:32, so at 01:30 a trip is refused, and so is sending the patrol to read that gauge. The real last departure
   is 03:19. Nobody gets out, and the review says "Warned in time, but not cleared". This is question 2 above, for a whole
   village. On 995 nights, people are cut off in a village whose forecast time passed 100 minutes or more before its real one.
2. **Should the clock stop when a shortfall gets much worse?** On night 85, following the advice, it stops at 21:50, when the
   plan leaves 2 in Dolatenna. At 22:00 the plan leaves all 56, and the clock doesn't stop or the banner say so.
3. **Should it stop when a road ends an empty bus's trip?** It does only if that leads to some other new concern. On night
   2432, following the advice, Terrace road stops Bus 2 at 22:26, and the 32 who were booked on it lose their seats.
   The next stop is at 22:45.
