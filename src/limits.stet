// How much may be stored, and how much a request may use.
import server/http
import server/saved_state

// These sizes keep the choice of a site quick enough to make inside one change. A refusal's message
// has to be a literal, so it repeats its number.
pub const max_sites = 500
pub const too_many_sites: Literal = "The limit is 500 sites."

pub const max_permanent = 200
pub const too_many_permanent: Literal = "The limit is 200 permanent stations."

pub const max_road_times = 10_000
pub const too_many_road_times: Literal = "The limit is 10,000 road times, counting each direction."

expect too_many_sites.contains(" {max_sites} ")
expect too_many_permanent.contains(" {max_permanent} ")
expect too_many_road_times.contains(" {max_road_times.with_commas()} ")

// The bytes in a request's body, unless its route allows more.
pub const max_body = 65_536

// Choosing a site could pass the usual 250 ms, at those sizes on a slow machine.
pub const for_choosing_a_site = http.Options { cpu: 1s }

// One request may carry every permanent station, which takes over 64 KiB if its JSON is indented.
// Their entries in the history could pass the usual 250 ms.
pub const for_every_permanent = http.Options { max_body: 262_144, cpu: 1s }

// New road times, or the cutoff for all crews, may have to save every trip again in one change. At
// worst that's 500 trips, each with two routes of 10,000 places whose names have 64 letters, or
// 650 MB. The usual limits would refuse it, and a storm's cutoff has to get through.
pub const for_every_trip = http.Options { cpu: 60s, memory: 4 << 30 }
pub const for_store = saved_state.Options { max_change_bytes: 1 << 30 }
