# Notes

## What must always hold
1. A station counts toward coverage only after its checks pass, and a permanent one only while its
   latest answers all pass.
2. Gaps are right, including one that spans north. A station beyond the range of an aftershock never
   narrows that aftershock's gap, in the coverage, the history or the choice of a site.
3. Two crews are never sent to one site, and a crew is only sent to a site that's open.
4. A crew is sent to the reachable site in range that most improves the whole network, permanent
   stations included, if there is one.
5. No reply, even to a retry, tells a crew to install unless it holds the site, and the recorded
   road times get it back to base before its cutoff. That starts from the place that its dispatch or
   report gives, allows the time that the work takes, and never counts on driving that the crew
   wasn't told to do. So a crew that sets out before `set_out_before`, and keeps to its orders, is
   back in time. A trip that has run out, or been turned back, stays turned back.
6. A crew that holds a site never gets more time for its trip from a later cutoff, unless a
   coordinator called it an extension.
7. The cutoff for all reaches every crew that had a later one, and never changes a crew's base or
   people, or takes a site from it. Its reply shows the cutoff that each crew really has, and a
   refused request changes nothing.
8. Only a coordinator enters sites, roads, aftershocks, crews, permanent stations and the range, and
   only a crew's own people or a coordinator report for it.

## Other rules
### What's entered
- There may be 500 sites and 10,000 road times, counting each direction. A road takes 1 to 1440
  minutes, and a site's `work_minutes` are 30 to 1440. A request's body may be 64 KiB, or 256 KiB
  for permanent stations.
- A name is 1 to 64 letters, digits, dashes or underscores, and its case matters. A PUT of a site or
  a crew under any other name gets 400, which says so. But `.`, `..` and a name with a control
  character get the server's own 400, about the path.
- An aftershock more than five minutes in the future is refused, along with the rest of its batch.
- Sites that are close together are the coordinator's concern: two that are 11 cm apart can each get
  a crew.
- A permanent station's `answers` may be `{}`, but can't be left out. One that counts can't be moved
  even by a request whose answers would retire it. It may share its position with anything, and is
  then still a station of its own in every count.
- Deleting a range that isn't set gets 204.

### Coverage
- The cluster is the latest 200 aftershocks within 72 hours of the newest one. Each weighs the same.
- With fewer than two directions to stations, the gap is 360. A station right above an aftershock
  gives it no direction, though it's in range.
- Distance is along the great circle, on a sphere of radius 6,371 km, and exactly at the range is in
  range. Distances are rounded to a meter, bearings to a hundredth of a degree, and positions to a
  millionth.
- Each permanent station that starts or stops counting gets an entry in the history, in the order
  sent, and that entry's summaries differ by that station alone.

### The choice of a site
- The best site leaves the smallest mean gap over the cluster. Ties go to the site that's in range
  of the most aftershocks, then the most even spread of stations, then the shortest drive, then the
  first name. So a crew is still sent when no site on offer would narrow a gap.
- The choice assumes that the sites that other crews hold will pass. The range applies to those, to
  the candidate and to the spread, as it does to stations.

### Trips
- A trip starts when it's given. It has no margin, but getting back exactly at the cutoff is too
  late. Orders go on saying `install` after `set_out_before`, since the crew may be on its way.
- Closing a road on a crew's route out turns it back even if there's a detour, until it has
  answered.
- If one request gives a road two times, only the later entry counts toward its longest time. For a
  trip that an older version gave, longest times start from the upgrade.
- A cutoff is later if it's after the crew's present one, so putting back one that was brought
  forward is an extension too.
- A hold never lapses by itself, even past the crew's cutoff. Meanwhile the site can't be edited,
  and neither it nor the crew can be deleted. A station can't be deleted until it's retired.
- Within a round, a later answer to a question replaces the earlier one.
- A round of remedies takes 30 minutes, and all four questions are then asked again. Answers that
  are still poor in round 3 reject the site. If a remedy doesn't fit in the day, or no road leads
  back to the site, the site stays open.
- A repeat that got `orders_changed` gets its first reply again if the orders change back. A reply
  that was too large to keep, at over 1 MiB, isn't compared, and its repeat gets 409 `already_done`.

### Running a server
- One server runs one deployment. Another needs its own data folder.
- Only a coordinator from the settings can remove other coordinators. To replace that one, start
  the server with an `ADMIN_NAME` that hasn't been used, and have the new one remove the old.
