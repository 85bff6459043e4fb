// Changes the cutoff and the roads on the built server, with 10,000 road times and a crew at each
// of its 500 sites. Each crew has a base of its own, so no two share a way home. As many crews
// again have no site.
import exec
import json { Json }
import web
import ./harness { Crew, Orders, Road, site_count }

data Cutoff is Json { cutoff: Moment, is_extension: Bool }
data Crews is Json { crews: List<Crew> }
data Standing is Json { action: Text, arrives: Moment? }

fn set_cutoff(api: web.Client, cutoff: Moment, is_extension: Bool, kept: Int = 0) {
  began = Clock.monotonic()
  harness.put(api, "/cutoff", json.encode(Cutoff { cutoff, is_extension }))
  Console.print("Setting the cutoff took {Clock.monotonic() - began}.")

  crews = api.get_json<Crews>("/crews").crews
  if crews.count(crew => crew.cutoff == cutoff) != 2 * site_count + 1 - kept {
    panic("the wrong crews got the cutoff")
  }
}

fn set_road(api: web.Client, road: Road) {
  began = Clock.monotonic()
  harness.post_roads(api, [road])
  Console.print("Changing a road took {Clock.monotonic() - began}.")
}

fn standing(api: web.Client) -> Standing { api.get_json<Standing>("/crews/c0/orders") }

fn main() { change_every_trip(i => "p{i}") }

pub fn change_every_trip(place: fn(Int) -> Text) {
  var server = harness.start()
  api = harness.log_in()
  harness.enter_field(api, aftershock_count: 1, place)

  now = Moment.from_seconds(Clock.now().seconds())
  for i in 0..2 * site_count {
    crew = Crew { base: place(i), cutoff: now + 1000h, people: [] }
    harness.put(api, "/crews/c{i}", json.encode(crew))
  }

  departure = json.object().put("at", place(0)).finish()
  for i in 0..site_count {
    if api.post_json<Orders>("/crews/c{i}/dispatch", departure).site is none {
      panic("the crew was sent home")
    }
  }

  // This road is on every crew's route out.
  set_road(api, Road { from: place(0), to: place(1), minutes: 60 })
  delayed = standing(api)
  set_road(api, Road { from: place(0), to: place(1), minutes: 1 })
  if delayed.arrives is none or standing(api) != delayed { panic("the delay was forgotten") }

  set_cutoff(api, now + 900h, is_extension: false)
  set_cutoff(api, now + 1100h, is_extension: false, kept: site_count)
  set_cutoff(api, now + 1100h, is_extension: true)
  set_cutoff(api, now - 1h, is_extension: false)
  set_cutoff(api, now + 1100h, is_extension: false)  // This saves every trip's expiry.

  _ = exec.stop(server, :kill, 0s)
  server = harness.start()
  if standing(api).action != "turn_back" { panic("a trip came back") }
  _ = exec.stop(server, :term, 10s)
}
