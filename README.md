# Aftershock Station Placement

This is an HTTP service that tells field crews where to install seismometers after an earthquake.
Aftershocks are located best when stations surround them, so each crew is sent to the site that does
most to surround them, among those that it can get back from in time. Its answers there lead to a
station, a remedy or another site. A coordinator enters the sites, the roads, the aftershocks and
the crews, and scientists see what each station did for the coverage.

These words have a particular meaning here:
- A **site** is a spot where a seismometer could go. It becomes a **station** when its checks pass.
  A **permanent station** is one that someone else runs.
- The **cluster** is the recent aftershocks, which the stations are meant to surround.
- An aftershock's **gap** is the widest angle, seen from it, that has no station in it.
- The **range** is an optional distance, beyond which a station is of no use to an aftershock.
- A crew's **cutoff** is the time before which it has to be back at its **base**.
- A **trip** is the drive out to a site, the work there and the drive home. A crew's **orders** say
  what it should do now.
- A crew **holds** a site from when it's sent there until it finishes or releases it. No other crew
  is sent there meanwhile.
- A **report** gives a crew's answers to the four checks at its site. A **round** is one pass
  through those checks. A poor answer may get a **remedy**, such as digging deeper, which begins
  another round.

## Running it
Build the server, and start it:

    stet build
    ADMIN_NAME=cora ADMIN_PASSWORD='a long password' tmp/main

It listens on `HOST` and `PORT` (127.0.0.1:8080), and keeps its data in `DATA` (data/). The two
settings above make the first coordinator. In another shell, enter a small field, and take one crew
through its day:

```sh
TOKEN=$(curl -s 127.0.0.1:8080/login --json '{"name":"cora","password":"a long password"}' |
  sed 's/.*"token":"\([^"]*\)".*/\1/')
api() { curl -s -w '\n' -H "Authorization: Bearer $TOKEN" -X "$1" "127.0.0.1:8080$2" ${3:+--json} ${3:+"$3"}; }

api PUT /sites/ridge '{"latitude":35.9,"longitude":-117.6}'
api PUT /sites/playa '{"latitude":35.6,"longitude":-117.4,"work_minutes":120}'
api POST /roads '{"roads":[{"from":"camp","to":"ridge","minutes":25},{"from":"camp","to":"playa","minutes":40}]}'
api POST /aftershocks '{"aftershocks":[{"id":"a1","time":"2027-01-08T06:00:00Z","latitude":35.77,"longitude":-117.6}]}'
api POST /permanent '{"stations":[{"name":"peak","latitude":35.8,"longitude":-117.9,"answers":{"ground":"rock","noise":"quiet","sunlight":"open","recording":"clean"}}]}'
api PUT /range '{"km":60}'
api POST /people '{"name":"ann","password":"another long one"}'
api PUT /crews/alpha '{"base":"camp","cutoff":"2099-01-01T18:00:00Z","people":["ann"]}'

api POST /crews/alpha/dispatch '{"at":"camp"}'
api POST /crews/alpha/checks '{"site":"playa","round":1,"answers":{"ground":"loose","noise":"quiet","sunlight":"open","recording":"clean"}}'
api POST /crews/alpha/checks '{"site":"playa","round":2,"answers":{"ground":"firm","noise":"quiet","sunlight":"open","recording":"clean"}}'
api POST /crews/alpha/checks '{"site":"ridge","round":1,"answers":{"ground":"rock","noise":"quiet","sunlight":"open","recording":"clean"}}'
api GET /coverage
api GET /coverage/history
```

The first eight requests enter the field, and each replies with what it saved or with an empty line.
The other six replies mean this:
1. The dispatch says `"action":"install"` and `"site":"playa"`, since playa leaves a smaller gap
   than ridge would. It gives the routes, the times and the four `questions`.
2. The ground is loose, so the `verdict` is `remedy`. The new `orders` say to dig down to firm
   ground, and ask the questions again as round 2.
3. Those answers pass, so the `verdict` is `installed`, and the crew is sent on to ridge.
4. Ridge is `installed` too. No site is left, so the orders say `go_home`, with the `reason`
   `no_site_in_reach`.
5. The coverage has three `stations`, and a gap of 140.88 degrees. That's under 180, so the
   aftershock is `surrounded`.
6. The history shows that the gap was still 360 degrees with peak alone, fell to 219.12 with playa,
   and fell to 140.88 with ridge.

## Routes
| Who | Route | What it does |
|-|-|-|
| Anyone | `POST /login`, `GET /healthz` | The first returns a `token`, and the second says that the server is up |
| Any account | `GET /coverage` | Each aftershock's widest gap, clockwise `from` one bearing `to` another, in degrees |
| | `GET /coverage/history` | The coverage before and after each station was installed or retired |
| | `GET /sites`, `/roads`, `/aftershocks`, `/crews` | What has been entered, and each site's status and answers |
| | `GET /permanent` | The permanent `stations` by name, and whether each `is_counted` |
| | `GET /crews/:crew/orders` | The orders of a crew that holds a site, by the latest roads and cutoff |
| | `POST /password`, `POST /logout` | The first takes `old_password` and `new_password` |
| The crew's people, or a coordinator | `POST /crews/:crew/dispatch` | Sends the crew out from where it's `at` |
| | `POST /crews/:crew/checks` | Takes some or all of a round's answers, and where the crew is `at` if that isn't the site. Returns a `verdict` and new `orders` |
| | `POST /crews/:crew/release` | Gives up a `site`, which is rejected if `is_unusable` is true |
| Coordinators | `PUT`, `DELETE /sites/:site` | A site is also the place on the roads that has its name |
| | `POST /sites/:site/reopen` | Offers a rejected site again, or retires a station |
| | `POST /permanent`, `DELETE /permanent/:name` | Takes up to 200 `stations`. Sending a name again replaces its station, answers and all |
| | `PUT`, `DELETE /range` | Takes `km`, a whole number from 1 to 1000. With no range, as at first, everything is in range |
| | `POST /roads`, `DELETE /roads/:from/:to` | With `"both_ways":false`, a time is for one direction. Deleting closes both |
| | `POST /aftershocks`, `DELETE /aftershocks/:id` | Sending an id again replaces its aftershock |
| | `PUT`, `DELETE /crews/:crew` | Send a new `cutoff` each day, once the crew is back. To give it longer today, add `"is_extension":true` |
| | `PUT /cutoff` | Gives one `cutoff` to every crew, and returns the `crews` and those that `kept` their own. It also takes `is_extension`. A crew that's added later needs its own |
| | `GET`, `POST /people`, `DELETE /people/:name` | A new person may have `"is_coordinator":true` |

Roads, aftershocks and the history come in pages of 200, or of a `?limit=` from 1 to 1000. To get
the following page, pass a reply's `next` as `?cursor=`.

## A day's work
NOTES.md has the finer rules.

### Entering the field
A coordinator enters the sites, the road times and the aftershocks, and may add permanent stations
and a range. Changing those last two never takes a site from a crew, or stops its remedies.

A permanent station counts, as a crew's does, while its operator's four `answers` all pass. A
request saves nothing if it would move one that counts (409 `installed`), uses a site's name (409
`name_taken`, as does a site with a permanent station's), has a name twice (400 `repeated_name`) or
would leave more than 200 (409).

Each morning, the coordinator gives the crews the day's cutoff, one at a time or with `PUT /cutoff`.

### Sending a crew out
A crew asks to be dispatched, and says where it's `at`. That has to be a site, the crew's base or an
end of a recorded road, and so does the `at` in a report. Any other place gets 400 `unknown_place`,
and nothing changes.

The `action` in a crew's orders is `install`, `go_home` or `turn_back`. The `reason` for `go_home`
is `no_aftershocks`, `no_site_in_reach`, `trip_expired`, or `no_site_in_range` if sites are in reach
but none is in range of an aftershock in the cluster.

Orders to install say when the crew `arrives`, when its `work_ends`, and that it has to leave the
site before `leave_before`. They also give `set_out_before`, which is `leave_before` less the work
and the drive out that they allow. It's left out when `route_out` is only the site. A crew that
hasn't set out by then releases its site, and asks to be dispatched again.

**The service can't see where a crew is.** The times hold for a crew that sets out before
`set_out_before`, and gives `at` when it reports from elsewhere.

### Checking the site
The crew reports some or all of a round's answers, which are judged like this:

| Check | Passes | Gets a remedy | Rejects the site |
|-|-|-|-|
| `ground` | `rock`, `firm` | `loose` | `unstable` |
| `noise` | `quiet` | `nearby_source` | `everywhere` |
| `sunlight` | `open` | `partial` | `shaded` |
| `recording` | `clean` | `faulty` | |

The `verdict` is `incomplete` if more answers are needed, `remedy` if there's something to mend,
`installed` or `rejected` if the site is settled, and `out_of_time` if a remedy wouldn't fit in the
day. After the last three, the crew is sent on at once. But if its trip has expired, it's told
`go_home` with the `reason` `trip_expired`, and asks to be dispatched from where it is.

A remedy, a next trip or a way home starts now, from the report's `at`, so a remedy includes the
drive back to the site. A report from elsewhere that would be `incomplete` gets 409 `not_at_site`,
and none of its answers is saved.

### When a reply is lost
A write that repeats an `idempotency-key` header gets its first reply again. But if a dispatch or a
report gave orders to install, and those aren't exactly the crew's orders now, its repeat gets 409
`orders_changed` and changes nothing. The first request was saved, so the crew asks for its orders.

### When a trip no longer fits
Nothing is pushed to a crew, so it has to ask for its orders. Their times follow the latest roads
and cutoff. Until the crew answers, each road on its route out counts at the longest time that it
has had, in that direction, since the trip or remedy was given. The way home goes by today's times.

If the trip no longer fits, the orders say `turn_back`. The crew then releases its site, and asks to
be dispatched from where it is. The `way_home` in those orders starts at the site, even if the crew
isn't there yet. If it's missing, no recorded road leads to the base.

A trip **expires** as soon as its orders would say `turn_back`, for any reason, whether or not
anyone asks for them. No later road, cutoff, base or answer undoes that. The crew keeps its site and
its answers count, but it gets no more work, not even a remedy, until it's dispatched again.

**So a mistyped road or cutoff can end a trip,** even if it's put right at once. So can a mistyped
base, or a road that closes behind a crew that hasn't answered yet. The crew then has to release its
site, and ask to be dispatched from where it is.

### Changing a cutoff
While a crew holds a site and its trip hasn't expired, saving it with a later cutoff gets 409
`crew_is_out` and nothing changes, unless the request has `"is_extension":true`. In every other case
the flag makes no difference.

`PUT /cutoff` treats each crew as saving it with that cutoff would, but never gives `crew_is_out`. A
crew that would get that keeps its own cutoff, and every other crew gets the new one. `kept` has the
sorted names of those that kept theirs. With `"is_extension":true`, it's empty, and every trip that
hasn't expired is extended.

**A new cutoff for a crew that holds no site counts at once.** So if tomorrow's is entered while a
crew is on its way home, and it asks to be dispatched that evening, it can be sent from site to site
all night.

### Reading the coverage
An aftershock's gap uses only the stations in range of it. Its entry in `gaps` gives how many are
`in_range`, and `nearest_km`, the distance to the nearest station that counts, in range or not, if
there is one. The coverage gives `range_km` if it's set.

Each entry in the history gives the `range_km` that was in force when it was made, if any, and
whether its `site` `is_permanent`. Changing the range adds no entry, and changes none.

## Limits to know about
- **An earlier cutoff may not turn back a crew that set out late.** Its orders assume that it set
  out at once, so it has to notice for itself that `set_out_before` is now earlier than when it
  left.
- **A crew's first answer forgets a delay on its way out,** if the delay didn't end the trip. Its
  `arrives` and `work_ends` go back to what was first planned, so it may have less time than they
  show.
- **Saving a site again can leave its times wrong.** One that's moved keeps its road times, however
  far it goes, and `work_minutes` goes back to 90 if it's left out.
- **A wrong position can't be put right once a crew is on its way.** The site can't be moved while
  it's held, or once it's a station. Reopening it allows that, but retires the station and drops its
  answers.
- **A mistyped base is accepted.** No road leads there, so its crew gets `no_site_in_reach`, with no
  way home.
- **One stray aftershock can replace the whole cluster,** if it's over 72 hours newer than the rest.
  If it's also far away and a range is set, crews get `no_site_in_range`.
- **Poor answers are forgotten when a crew runs out of time.** The site shows no visit, and the next
  crew starts at round 1, with no word of what was found or tried.
- **A cursor that's damaged, or is from another list, gets the first page again.**

## What's proved, and what isn't
`stet prove` checks what's proved for every input, and `stet test --scripts` tries the rest on
examples.

- **Stations.** It's proved that a crew's site becomes a station exactly when the round's answers
  are all good, that no answer outlasts a remedy, and that a station is at the position that its
  crew held. It's proved that the coverage counts every installed site and every permanent station
  whose saved answers all pass, and nothing else. Keeping a round's latest answers, when they come
  in several reports, is only tested. So are which poor answers get a remedy, and that sending a
  permanent station again replaces its answers. Every change is checked for moving a permanent
  station that counts, or letting one share a name with a site.
- **Gaps.** It's proved that each aftershock's gap is the widest between its bearings to the
  stations in its range, across north too, that a station beyond the range never changes it, and
  that the summary's figures are those of these gaps. It's proved that the present coverage and the
  choice of a site use the saved range. It's proved which aftershocks are in the cluster, but only
  tested that none is in it twice. Working out bearings and distances from positions is only tested,
  against outside values from around the globe. So are the count of `stations`, `in_range` and
  `nearest_km`.
- **History.** It's proved that, as stations are gained and lost one by one, each summary is that of
  the network at that step. Finding the stations, their order, the cluster and the range for a
  request's entries is only tested.
- **One crew to a site.** It's proved that no request hands a held site to another crew, or sends a
  crew to a site that isn't open. That a held site stays as it is, and that no two sites have the
  same coordinates, is checked on every change.
- **Cutoffs.** It's proved that no trip is given unless its drive out, work and drive home end
  before the crew's cutoff. Its drives follow recorded roads at those roads' times, and it allows
  the site's `work_minutes`, or a remedy's time. It's proved that a crew that holds a site gains no
  time from a later cutoff, unless that's called an extension.
- **Trips that have been turned back.** It's proved that a crew's orders say `install` exactly when
  its trip hasn't expired and still fits, by some way home. It's proved that once they don't, no
  request or wait changes them back while it holds the site, and no report sends it on to another.
  The part about waiting is the lemma `waiting_never_helps` in src/trips.stet. That the `reason` is
  then `trip_expired` is only tested.
- **The cutoff for all crews.** It's proved that no crew is left with a later cutoff, and that each
  gets this one unless it's in `kept`. It's proved that a crew is only in `kept` if it has an
  earlier cutoff and orders to install, and the request isn't an extension. It's proved that every
  crew keeps its base, people, site, trip and answers, and that just the trips that no longer fit
  expire. The order of `kept` is only tested, and so is that a refused request changes nothing.
- **Retries.** That a repeat never gives orders to install that have changed is only tested.
- **Where a trip starts.** It's proved that the remedy, next trip or way home that follows a report
  starts from the place that the report gives, and that such work gets the crew back before its
  cutoff. It's proved that an incomplete report from elsewhere is refused, as is a dispatch or a
  report from an unknown place. Which places are known is only tested, and so is that a dispatch
  starts at the request's `at`.
- **Orders.** It's proved that any route in a crew's orders follows the roads as they now are, and
  that a crew that leaves its site before `leave_before` has time to get to its base by the cutoff.
  It's proved that `arrives` is never sooner than was first planned, and that the route out stays
  the same until the crew answers, after which that route can't turn it back. It's proved that until
  then each of its roads counts at the longest time that it has had, whatever requests come. It's
  only tested that a crew that's turned back or sent home gets a way home if there is one.
- **Setting out late.** It's proved that a crew that sets out before `set_out_before` has time for
  the drive, the work and the way home in those orders, and that this limit gives it all the time
  that its trip has to spare.
- **The best site.** It's proved that the choice finds a site exactly when one is open, unheld, in
  reach and in range of the cluster, and that no other such site would leave a smaller mean gap,
  counting the stations of both kinds and the held sites. It's proved that it goes by the quickest
  drives, and that ties go to the most aftershocks in range, the spread, the drive and the name, in
  that order. Measuring the spread is only tested. So is that a dispatch, or the end of a visit,
  leads to this choice rather than sending the crew home.
- **Access** is tested for each role. That only a coordinator enters sites, roads, aftershocks,
  crews, permanent stations and the range, and who may speak for a crew, is also checked on every
  change.

The proofs share these limits:
- Times are proved for the roads and the cutoff as they are when the orders are given. If those
  change, the new orders still assume that the crew set out at once.
- They take time to go forward. A trip's expiry is only saved by the next change that could undo it,
  so setting the server's clock back can bring back one that had just run out. So can a change that
  came in time, but was still being saved when the crew asked for its orders.
- They start from the stored rows, and take the store's word for what its tables do. That a
  request's values are saved as they were sent, and copied rightly into replies and the history, is
  only tested.
- They don't rule out a panic, which fails its request and saves nothing.

Tests also compare the server with a plain model (src/model.tests) through random days of fieldwork,
calm and stormy, and cover crashes, retries and crews that ask at once.

## How long it takes
These scripts run the built server with 500 sites and 10,000 road times. The times were measured on
a machine with four cores, and a slower one has taken nearly twice as long.
- test/many_stations.stet adds 200 permanent stations and a range, and installs 80 stations. A
  report and the next choice take 0.08 s at worst, and a request that changes all 200 permanent
  stations takes 0.05 s. slow/every_station.stet installs all 500, and there those take 0.09 s and
  0.12 s.
- test/every_crew.stet has a crew at each site, on routes through thousands of places. A change of
  road times, or the cutoff for all, looks at every trip. The cutoff takes 0.3 s, and either takes
  up to 1.5 s if it has to save all 500 trips again. Other writes wait meanwhile.
- slow/longest_names.stet does the same with names of 64 letters, which takes up to 3.7 s. With
  routes twice as long again, the most that the limits allow, a run by hand took 7 s and 3 GB.
