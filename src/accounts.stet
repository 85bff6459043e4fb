// Accounts. Nobody can sign up by themselves: a coordinator adds them.
import error
import json { Json }
import server/account
import server/http { Anyone, NoLimit, Request, Response, SignedIn, Staff }
import server/members
import server/verbs { Verbs }
import ./access
import ./state { database }

pub fn add_routes(edit router: http.Router<Text>) {
  router.write("POST /logout", log_out)
  router.read("GET /people", list)
  router.write("DELETE /people/:name", remove)

  // These hash a password, so they get a longer time limit.
  router.with(members.slow, group => {
    group.write("POST /login", log_in)
    group.write("POST /people", add)
    group.write("POST /password", change_password)
  })
}

// server/members limits the rate of this itself.
fn log_in(_: Anyone<NoLimit>, request: Request) -> Response {
  members.log_in_by_name(request, database)
}

fn log_out(caller: SignedIn<Text>, request: Request) -> Response {
  members.log_out(request, caller, database)
}

data Person is Json { name: Text, is_coordinator: Bool }
data People is Json { people: List<Person> }

fn list(_: Staff<Text>) -> People {
  people = database.members().list().items.map(member => {
    Person { name: member.name, is_coordinator: member.role >= access.coordinator_role }
  })

  People { people }
}

data NewPerson is Json { name: Text, password: Text, is_coordinator: Bool = false }

fn add(caller: Staff<Text>, request: Request, new: NewPerson) -> Response {
  password = members.hash_password(new.password, database)
  database.write(request, caller, (_, tx) => {
    member = members.add_account(edit tx, new.name, password, database)
    if new.is_coordinator {
      members.set_role(
        edit tx,
        member.id,
        access.coordinator_role,
        members.as_staff(caller),
        database,
      )
    }

    http.json_of(201, Person { name: member.name, is_coordinator: new.is_coordinator })
  })
}

fn remove(caller: Staff<Text>, request: Request, name: Str) -> Response {
  database.write(request, caller, (_, tx) => {
    member = error.found(tx.members.any_by_name(name))
    members.remove_account(edit tx, member.id, members.as_staff(caller), database)
    http.empty(204)
  })
}

data NewPassword is Json { old_password: account.Password, new_password: account.Password }

fn change_password(caller: SignedIn<Text>, request: Request, form: NewPassword) -> Response {
  members.new_password(
    request,
    caller,
    form.old_password,
    form.new_password,
    database,
    (_, member) => { member.to_response() },
  )
}
