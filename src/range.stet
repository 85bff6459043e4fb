// The routes for the range, beyond which a station is of no use to an aftershock.
import json { Json }
import server/http { Request, Response, Staff }
import server/verbs { Verbs }
import ./coverage { RangeKm }
import ./state { database }

pub fn add_routes(edit router: http.Router<Text>) {
  router.write("PUT /range", save)
  router.write("DELETE /range", delete)
}

data RangeEntry is Json { km: RangeKm }

fn save(caller: Staff<Text>, request: Request, entry: RangeEntry) -> Response {
  database.write(request, caller, (state, _) => {
    state.range_km = entry.km
    http.json_of(200, entry)
  })
}

fn delete(caller: Staff<Text>, request: Request) -> Response {
  database.write(request, caller, (state, _) => {
    state.range_km = none
    http.empty(204)
  })
}
