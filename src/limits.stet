// New road times, or the cutoff for all crews, may have to save every trip again in one change. At
// worst that's 500 trips, each with two routes of 10,000 places whose names have 64 letters, or
// 650 MB. The usual limits would refuse it, and a storm's cutoff has to get through.
import server/http
import server/saved_state

pub const for_every_trip = http.Options { cpu: 60s, memory: 4 << 30 }
pub const for_store = saved_state.Options { max_change_bytes: 1 << 30 }
