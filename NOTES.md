# Notes

## What must always hold
1. A station counts toward coverage only after its checks pass, and a permanent one only while its
   latest answers all pass.
2. Gaps are right, including one that spans north.
3. Two crews are never sent to one site, and a crew is only sent to a site that's open.
4. No crew is given work unless the recorded road times get it back to base before its cutoff,
   starting from the place that its dispatch or report gives, and allowing the time that the work
   takes. So a trip that has run out is never revived, and orders never count on driving that the
   crew wasn't told to do. A crew that sets out before `set_out_before`, and keeps to its orders, is
   back before its cutoff.
5. A crew is sent to the reachable site in range that most improves the whole network, permanent
   stations included, if there is one.
6. Only a coordinator enters sites, roads, aftershocks, crews, permanent stations and the range, and
   only a crew's own people or a coordinator report for it.
7. A crew that holds a site never gets more time for its trip from a later cutoff, unless a
   coordinator called it an extension.
8. A station beyond the range of an aftershock never narrows that aftershock's gap, in any report or
   choice.
9. Setting the cutoff for all crews never changes a crew's base or people, or takes a site from it.
10. The reply to that shows the cutoff that each crew really has, and a refused request changes
    nothing.
11. No reply, even to a retry, tells a crew to install at a site that it doesn't hold, or on a trip
    that no longer fits.
12. A trip that has been turned back stays turned back.
13. An earlier cutoff for all always reaches every crew that had a later one.

## Other rules
- The cluster is the latest 200 aftershocks within 72 hours of the newest one. Each weighs the same.
- An aftershock more than five minutes in the future is refused, along with the rest of its batch.
- The best site leaves the smallest mean gap over the cluster. Ties go to the site that's in range
  of the most aftershocks, then the most even spread of stations, then the shortest drive, then the
  first name. So a crew is still sent when no site on offer would narrow a gap.
- A site that's in range of no aftershock in the cluster isn't offered. The range applies to the
  candidate, the held sites and the spread, as it does to stations.
- Distance is along the great circle, on a sphere of radius 6,371 km, rounded to a meter. Exactly at
  the range is in range.
- Changing the range or the permanent stations never takes a site from a crew, or stops its remedies.
- Sites that are close together are the coordinator's concern: two that are 11 cm apart can each get
  a crew.
- The choice assumes that the sites that other crews hold will pass. The reports don't.
- An aftershock is `surrounded` if its gap is under 180 degrees. With fewer than two directions to
  stations, the gap is 360. A station right above an aftershock gives it no direction, though it's
  in range.
- A permanent station that counts can't be moved, even by a request whose answers would retire it.
  It may share its position with anything, and is then still a station of its own in every count.
- A permanent station isn't a place on the roads.
- Each permanent station that starts or stops counting gets an entry in the history, in the order
  sent, and that entry's summaries differ by that station alone.
- A permanent station's `answers` may be `{}`, but can't be left out. Deleting a range that isn't set
  gets 204, as there's then no range either way.
- A history entry uses the range that was in force when it was made. Changing the range adds no
  entry, and changes none.
- Bearings are rounded to a hundredth of a degree, and positions to a millionth.
- A trip starts when it's given, and allows the site's `work_minutes` (30 to 1440, or 90 if they're
  left out). It has no margin, but getting back exactly at the cutoff is too late.
- `arrives` and `work_ends` are for a crew that set out when its trip was given. Orders go on saying
  `install` after `set_out_before`, since the crew may be on its way.
- A round of remedies takes 30 minutes, and all four questions are then asked again. Answers that
  are still poor in round 3 reject the site. If a remedy doesn't fit in the day, or no road leads
  back to the site, the site stays open.
- Within a round, a later answer to a question replaces the earlier one.
- Passing answers are accepted even after the crew should have left.
- A hold never lapses by itself. A crew holds its site until it finishes, or it or a coordinator
  releases it, even past its cutoff. Meanwhile the site can't be edited, and neither it nor the crew
  can be deleted. A station can't be moved or deleted.
- A site that's moved keeps its road times.
- Nothing is pushed to a crew: it has to ask. If a road or its cutoff changes while it's out, the
  times in its orders change too, and they say to turn back if the trip no longer fits.
- A cutoff is later if it's after the crew's present one, so putting back one that was brought
  forward is an extension too. An extension counts only for a trip that hasn't expired.
- A crew keeps the route out that it was given, and never arrives sooner than was first planned.
  Closing a road on that route turns it back, even if there's a detour or the road is behind it.
  Once it has given an answer, it's known to be at its site, and its route out no longer matters.
- If one request gives a road two times, only the later entry counts toward its longest time.
- For a trip that an older version gave, longest times start from the upgrade.
- A repeat's orders are compared with the crew's orders now, so one that got `orders_changed` gets
  its first reply again if they change back. A reply that was too large to keep, at over 1 MiB, isn't
  compared, and its repeat gets 409 `already_done`.
- A name is 1 to 64 letters, digits, dashes or underscores, and its case matters. A PUT of a site or
  a crew under any other name gets 400, which says so. But `.`, `..` and a name with a control
  character get the server's own 400, about the path.
- One server runs one deployment. Another needs its own data folder.
- There may be 500 sites, 200 permanent stations and 10,000 road times, counting each direction. A
  road takes 1 to 1440 minutes. A request's body may be 64 KiB, or 256 KiB for permanent stations, so
  that all 200 fit even if their JSON is indented.
- Only a coordinator from the settings can remove other coordinators. To replace that one, start
  the server with an `ADMIN_NAME` that hasn't been used, and have the new one remove the old.
