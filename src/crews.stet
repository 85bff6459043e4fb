// The routes for crews.
import error
import json { Json }
import server/http { Request, Response, SignedIn, Staff }
import server/members { Members }
import server/verbs { Verbs }
import ./dispatch
import ./limits
import ./names { Name }
import ./state { Crew, State, database }
import ./cutoffs

pub fn add_routes(edit router: http.Router<Text>) {
  router.read("GET /crews", list)
  router.write("PUT /crews/:crew*", save)
  router.write("DELETE /crews/:crew", delete)

  router.with(limits.for_every_trip, group => group.write("PUT /cutoff", set_cutoff))
}

data CrewView is Json { name: Text, base: Text, cutoff: Moment, people: List<Text> }
data CrewList is Json { crews: List<CrewView> }

// A removed account's id stays in its crew, where it matches nobody, since ids aren't used again.
fn view(name: Str, crew: Crew, accounts: Members) -> CrewView {
  people = crew.member_ids.filter_map(id => accounts.get(id)?.name)
  CrewView { name, base: crew.base, cutoff: crew.cutoff, people }
}

fn view_all(state: State, accounts: Members) -> CrewList {
  CrewList { crews: state.crews.all().to_list().map(((name, crew)) => view(name, crew, accounts)) }
}

fn list(_: SignedIn<Text>) -> CrewList { view_all(database.state(), database.members()) }

data CrewEntry is Json {
  base: Name,
  cutoff: Moment,
  people: List<Text>,
  is_extension: Bool = false,
}

fn save(
  caller: Staff<Text>,
  request: Request,
  crew: http.WithSlashes,
  entry: CrewEntry,
) -> Response {
  name = names.checked("crew", crew.text)
  database.write(request, caller, (state, tx) => {
    var member_ids = List<Text>()
    for person in entry.people {
      member = tx.members.any_by_name(person)
        else fail error.bad_request("One of those people has no account.", code: "unknown_person")
      member_ids.push_unique(member.id)
    }

    saved = Crew { base: entry.base, cutoff: entry.cutoff, member_ids }
    cutoffs.save_crew(edit state, name, saved, entry.is_extension, tx.now)
    http.json_of(200, view(name, saved, tx.members))
  })
}

data CutoffEntry is Json { cutoff: Moment, is_extension: Bool = false }
data CutoffReply is Json { crews: List<CrewView>, kept: List<Text> }

fn set_cutoff(caller: Staff<Text>, request: Request, entry: CutoffEntry) -> Response {
  database.write(request, caller, (state, tx) => {
    kept = cutoffs.set_cutoff(edit state, entry.cutoff, entry.is_extension, tx.now)
    http.json_of(200, CutoffReply { crews: view_all(state, tx.members).crews, kept })
  })
}

fn delete(caller: Staff<Text>, request: Request, crew: Name) -> Response {
  database.write(request, caller, (state, _) => {
    if not state.crews.has(crew) { fail error.not_found() }
    state.crews.remove(crew)
    http.empty(204)
  })
}
