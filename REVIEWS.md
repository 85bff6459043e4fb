# Reviews

## 2027-01-09, at 1850e01
One bug, and some gaps for the owner to decide.

### Bug: a quicker road home revives a trip that has run out
**Input.** There's an aftershock at (0, 0), and one site, north (0.2, 0), of 90 minutes' work. The
road from camp takes 120 minutes each way. Crew alpha has its base at camp, and a cutoff of 18:00.
1. At 09:00, dispatch alpha from camp. It gets north, with `leave_before` 16:00.
2. At 15:00, it answers only that the ground is rock.
3. At 16:00, `GET /crews/alpha/orders` says `turn_back`, so it starts the 120 minutes home.
4. At 17:00, a bridge opens. `POST /roads` gives camp to bridge, and bridge to north, 10 minutes each.
5. `GET /crews/alpha/orders` again.

**The right answer** is still `turn_back`. Rule 4 in NOTES.md says that a trip that has run out is
never revived, and that a crew that keeps to its orders is back before its cutoff.

**The program** says `install`, with `route_out` `["north"]`, no `set_out_before`, and
`leave_before` 17:40. The crew is an hour down the old road. If it goes back as it's told, it's at
north at 18:00, and home at 18:20 at best.

The trip is then treated as if it had never run out:
- `PUT /cutoff` for 20:00 with `"is_extension":true` extends it, an hour after the crew had to leave.
  NOTES.md says that an extension only counts before then.
- Tomorrow's cutoff, without the flag, gets 409 `crew_is_out` for all crews. This was seen with no
  answer in step 2, and with the old road cut to 20 minutes in step 4.

Those times are from the tests' simulated clock. To see it at once on the built server, make the
road 1 minute out and 120 home, and dispatch alpha. Set the cutoff to 119 minutes from now, and the
orders say `turn_back`. Make the road home 20 minutes, and they say `install`.

### For the owner to decide
Each of these was seen, and README.md or NOTES.md allows it. The first ones could hurt most.
1. **One crew can block a storm's cutoff for all** (the open question in NOTES.md). Alpha and bravo
   are out, with cutoffs 600 and 170 minutes away. A cutoff 180 minutes away gets 409 `crew_is_out`,
   which doesn't name the crew, and alpha keeps its 600. The flag gets it through, but gives bravo
   longer. The ticket says that every crew gets the cutoff, earlier or later.
2. **A crew that set out late isn't turned back by an earlier cutoff.** In the bug's field, alpha may
   set out until 12:30. Say that it does at 12:00, so it will arrive at 14:00. At 12:10 the cutoff
   becomes 15:00. Its orders say `install` until 13:00, with `arrives` 11:00. It has to notice for
   itself that `set_out_before` is now 09:30, or it will be home at 16:00 at best.
3. **An extension calls back a crew that was told to turn back.** A storm's cutoff turns alpha back,
   as its work no longer fits. Tomorrow's then gets 409, whose message suggests the flag. With it,
   alpha's orders are `install` again, and it may set out at any time that night.
4. **Tomorrow's cutoff counts at once, and one request now gives it to everyone.** A crew that's told
   `trip_expired` asks to be dispatched, as README.md says, and gets a new site that same evening.
5. **A first answer forgets a delay on the way out.** With a cutoff at T+250, the road out goes from
   10 minutes to 200, and the orders say `turn_back`. After one answer they say `install`, with
   `arrives` T+10, though a crew that took 200 minutes has 40 left for 90 minutes' work.
6. **Saving a site can leave its times wrong.** One that's moved 530 km keeps its 10-minute road, and
   a crew with two hours left is sent there. One of 400 minutes' work goes back to 90 if its position
   is corrected without `work_minutes`.
7. **A mistyped base is accepted.** A crew based at `Camp` gets `no_site_in_reach` from `camp`, with
   no way home, while two sites are in reach.
8. **Holds and near sites.** A crew whose cutoff was yesterday still keeps its site from the others,
   and a site 11 cm from that one gets a second crew.

### What else was tried, and held
- 60 random deployments against a separate model, some at the poles and the date line, with kills
  along the way. All 1,675 choices agreed, as did the gaps, the distances and the history.
- Strangers, other crews' people, a removed and reused name, and replacing the first coordinator.
- 80 dispatches for 30 sites, 40 at a time; repeated idempotency keys, across a kill too; kills
  during `PUT /cutoff`; and a journal that's cut short, on which the server refuses to start.
- Years 0 and 9999, leap seconds, odd names, unknown and repeated fields, and pages through ties.
- 500 stations, 200 permanent ones, 10,000 road times and 3,000 crews. No timed request took over 0.3 s.
  One input failed, which no real field would have: with 64-letter names, and 500 crews out on routes
  of about 5,000 places, a cutoff that expires every trip gets 413 `over_memory` and saves nothing.
