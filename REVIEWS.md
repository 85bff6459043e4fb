# Reviews

## 2027-01-09, at 1850e01
One bug, and some gaps for the owner to decide.

### Bug: a quicker road home revives a trip that has run out
**Input.** There's an aftershock at (0, 0), and one site, north (0.2, 0), of 90 minutes' work. The
road from camp takes 120 minutes each way. Crew alpha has its base at camp, and a cutoff of 18:00.
1. At 09:00, dispatch alpha from camp. It gets north, with `leave_before` 16:00.
2. At 15:00, it answers only that the ground is rock.
3. At 16:00, `GET /crews/alpha/orders` says `turn_back`, so it starts the 120 minutes home.
4. At 17:00, a bridge opens. `POST /roads` gives camp to bridge, and bridge to north, 10 minutes each.
5. `GET /crews/alpha/orders` again.

**The right answer** is still `turn_back`. Rule 4 in NOTES.md says that a trip that has run out is
never revived, and that a crew that keeps to its orders is back before its cutoff.

**The program** says `install`, with `route_out` `["north"]`, no `set_out_before`, and
`leave_before` 17:40. The crew is an hour down the old road. If it goes back as it's told, it's at
north at 18:00, and home at 18:20 at best.

The trip is then treated as if it had never run out:
- `PUT /cutoff` for 20:00 with `"is_extension":true` extends it, an hour after the crew had to leave.
  NOTES.md says that an extension only counts before then.
- Tomorrow's cutoff, without the flag, gets 409 `crew_is_out` for all crews. This was seen with no
  answer in step 2, and with the old road cut to 20 minutes in step 4.

Those times are from the tests' simulated clock. To see it at once on the built server, make the
road 1 minute out and 120 home, and dispatch alpha. Set the cutoff to 119 minutes from now, and the
orders say `turn_back`. Make the road home 20 minutes, and they say `install`.

### For the owner to decide
Each of these was seen, and README.md or NOTES.md allows it. The first ones could hurt most.
1. **One crew can block a storm's cutoff for all** (the open question in NOTES.md). Alpha and bravo
   are out, with cutoffs 600 and 170 minutes away. A cutoff 180 minutes away gets 409 `crew_is_out`,
   which doesn't name the crew, and alpha keeps its 600. The flag gets it through, but gives bravo
   longer. The ticket says that every crew gets the cutoff, earlier or later.
2. **A crew that set out late isn't turned back by an earlier cutoff.** In the bug's field, alpha may
   set out until 12:30. Say that it does at 12:00, so it will arrive at 14:00. At 12:10 the cutoff
   becomes 15:00. Its orders say `install` until 13:00, with `arrives` 11:00. It has to notice for
   itself that `set_out_before` is now 09:30, or it will be home at 16:00 at best.
3. **An extension calls back a crew that was told to turn back.** A storm's cutoff turns alpha back,
   as its work no longer fits. Tomorrow's then gets 409, whose message suggests the flag. With it,
   alpha's orders are `install` again, and it may set out at any time that night.
4. **Tomorrow's cutoff counts at once, and one request now gives it to everyone.** A crew that's told
   `trip_expired` asks to be dispatched, as README.md says, and gets a new site that same evening.
5. **A first answer forgets a delay on the way out.** With a cutoff at T+250, the road out goes from
   10 minutes to 200, and the orders say `turn_back`. After one answer they say `install`, with
   `arrives` T+10, though a crew that took 200 minutes has 40 left for 90 minutes' work.
6. **Saving a site can leave its times wrong.** One that's moved 530 km keeps its 10-minute road, and
   a crew with two hours left is sent there. One of 400 minutes' work goes back to 90 if its position
   is corrected without `work_minutes`.
7. **A mistyped base is accepted.** A crew based at `Camp` gets `no_site_in_reach` from `camp`, with
   no way home, while two sites are in reach.
8. **Holds and near sites.** A crew whose cutoff was yesterday still keeps its site from the others,
   and a site 11 cm from that one gets a second crew.

### What else was tried, and held
- 60 random deployments against a separate model, some at the poles and the date line, with kills
  along the way. All 1,675 choices agreed, as did the gaps, the distances and the history.
- Strangers, other crews' people, a removed and reused name, and replacing the first coordinator.
- 80 dispatches for 30 sites, 40 at a time; repeated idempotency keys, across a kill too; kills
  during `PUT /cutoff`; and a journal that's cut short, on which the server refuses to start.
- Years 0 and 9999, leap seconds, odd names, unknown and repeated fields, and pages through ties.
- 500 stations, 200 permanent ones, 10,000 road times and 3,000 crews. No timed request took over 0.3 s.
  One input failed, which no real field would have: with 64-letter names, and 500 crews out on routes
  of about 5,000 places, a cutoff that expires every trip gets 413 `over_memory` and saves nothing.

## 2027-01-09, a second review, at 8c29b23
Two more bugs, which can each bring a crew home after its cutoff, and four more gaps. The bug above is
still open. Both inputs have an aftershock at (0, 0), one site, north (0.2, 0), of 90 minutes' work,
and a crew, alpha, based at camp. Roads go both ways, and clock times are from the simulated clock.

### Bug: a quicker road behind a crew hides a slower one ahead
**Input.** Camp to pass takes 150 minutes, and pass to north takes 10. The cutoff is 16:00.
1. At 09:00, dispatch alpha from camp. It gets north, with `leave_before` 13:20, and sets out at once.
2. At 11:30, it has got to the pass. `POST /roads` makes camp to pass 10 minutes, as a bridge has
   opened, and pass to north 150, after a slide.
3. `GET /crews/alpha/orders`.

**The right answer** is `turn_back`. The crew has driven 150 minutes and has 150 more ahead, so it
can't be at north before 14:00, which is 40 minutes after it has to leave. NOTES.md says that orders
turn a crew back if a road changes and its trip no longer fits, and rule 4 that a crew that sets out
in time and keeps to its orders is back before its cutoff. README.md's limit on changed roads doesn't
excuse it, as this crew did set out at once and hasn't turned back.

**The program** says `install`, with `arrives` 11:40, and goes on saying `install` until 13:20. A crew
that drives on to north is home at 16:40 at best, with no work done. With only the slide entered, the
orders do say `turn_back`, and entering the bridge then changes them back to `install`.

The same happens on the drive back for a remedy. It also happens where the slow road is one-way, so
that the crew can't turn around on it. To see it at once on the built server, make the cutoff 420
minutes away, and don't wait before step 2.

### Bug: closing the road home lets a trip that has run out be extended
This is akin to the first review's bug, but no road gets quicker, so a fix for that could miss it.

**Input.** Camp to north takes 10 minutes, and the cutoff is 18:00.
1. At 09:00, dispatch alpha from camp. At 10:00, it answers only that the ground is rock.
2. The road floods, and is entered as 180 minutes. The orders now give `leave_before` 15:00.
3. At 15:00 they say `turn_back`, so the crew starts home.
4. At 17:00, `DELETE /roads/camp/north`, and then `PUT /cutoff` for 21:00 with `"is_extension":true`.
5. The road opens again, still at 180 minutes. `GET /crews/alpha/orders`.

**The right answer** is still `turn_back`. NOTES.md says that an extension counts only if it's entered
before the crew has to leave, and that a cutoff set after that expires the trip. This one came two
hours after. Without the closing in step 4, the program does say `turn_back`.

**The program** says `install`, with `route_out` `["north"]` and `leave_before` 18:00. The crew is two
hours down the road. If it goes back as it's told, it's at north at 19:00, and home at 22:00 at best.
Without the flag, step 4 gets 409 `crew_is_out`, though README.md gives that only until the crew's
time to leave. Saving the crew in place of `PUT /cutoff` does the same.

To see it at once on the built server, start with a cutoff 150 minutes away, extend it to 400, and
don't wait between the steps.

### For the owner to decide
Each of these was seen, and README.md or NOTES.md allows it. The first could hurt most.
1. **A retry can give orders that are no longer safe.** A dispatch is saved, but its reply is lost. A
   storm's cutoff of 11:00 then turns the crew back. Its retry, with the same `idempotency-key`, says
   `install` with `leave_before` 17:00. In the same way, if a coordinator has released the site and
   bravo has been sent there, alpha's retry sends it there too, so two crews go to one site. README.md
   doesn't tell a crew to ask for its orders after a retry.
2. **A wrong position can't be put right once a crew is on its way.** Correcting it gets 409 while the
   site is held, and again once it's a station. Reopening the site allows it, but retires the station
   and drops its answers.
3. **One stray aftershock can replace the whole cluster.** There are 200 from about 74 hours ago, and
   a range of 60 km. One new one, over 300 km away, leaves a cluster of 1, and a crew gets `go_home`,
   `no_site_in_range`.
4. **Poor answers are forgotten when a crew runs out of time.** The ground is still loose in round 2,
   and the verdict is `out_of_time`. The site then shows no visit, and the next crew starts at round 1
   with no word of the ground or of the remedy that was tried.

### What else was tried, and held
- Upgrades from the data of 2dc335b, 2b7362e and 01ff3b2, after a kill and after a clean stop, with
  crews out and one halfway through a remedy. Nothing was lost, and sessions and roles were kept.
  Going back to the older program is refused.
- A second server on the same data, directly and through a link, is refused. With the data folder
  moved while in use, a write gets 503. With a simulated full disk, a report and a cutoff are refused
  whole, and the report's retry outlasts a power failure.
- 24 crews at once installing all 500 sites, with 200,000 aftershocks, 200 permanent stations, readers
  and repeated cutoffs. No site was given twice, no request failed, and none took over 1.7 s. After
  stations were retired and restored, each of the 1,101 history entries began where the last had
  ended, and a kill changed none.
- 24 odd names for people, each either refused or able to log in, join a crew and be removed. A
  coordinator can add another, but can't remove them or themselves.
- Offsets that take a time outside years 0 to 9999, other spellings of times and numbers, and the
  example in README.md. A cursor that's damaged, or from another list, gets the first page again.

## Since those reviews
All three bugs are fixed. So are the first review's gaps 1 and 3, and the second's gap 1. In the first
review's gap 5, an answer no longer calls back a crew that was turned back, though it still forgets a
shorter delay. The other gaps stay as they are.
