// Sets the cutoff on the built server, with 10,000 road times and a crew at each of its 500 sites.
// Each crew has a base of its own, so no two share a way home. As many crews again have no site.
import exec
import json { Json }
import web
import ./run { Crew, Orders, site_count }

data Cutoff is Json { cutoff: Moment, is_extension: Bool }
data Crews is Json { crews: List<Crew> }

fn set_cutoff(api: web.Client, cutoff: Moment, is_extension: Bool) {
  began = Clock.monotonic()
  run.put(api, "/cutoff", json.encode(Cutoff { cutoff, is_extension }))
  Console.print("Setting the cutoff took {Clock.monotonic() - began}.")

  crews = api.get_json<Crews>("/crews").crews
  if crews.count(crew => crew.cutoff == cutoff) != 2 * site_count + 1 { panic("a crew was missed") }
}

fn main() {
  server = run.start()
  api = run.log_in()
  run.enter_field(api)

  now = Moment.from_seconds(Clock.now().seconds())
  for i in 0..2 * site_count {
    crew = Crew { base: "p{i}", cutoff: now + 1000h, people: [] }
    run.put(api, "/crews/c{i}", json.encode(crew))
  }

  for i in 0..site_count {
    if api.post_json<Orders>("/crews/c{i}/dispatch", `{"at":"p0"}`).site is none {
      panic("the crew was sent home")
    }
  }

  set_cutoff(api, now + 900h, is_extension: false)
  set_cutoff(api, now + 1100h, is_extension: true)
  set_cutoff(api, now - 1h, is_extension: false)
  set_cutoff(api, now + 24h, is_extension: false)  // This expires every trip.
  _ = exec.stop(server, :term, 10s)
}
