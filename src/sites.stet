// The routes for candidate sites.
import error
import json { Json }
import server/http { Request, Response, SignedIn, Staff }
import server/verbs { Verbs }
import ./geo { Latitude, Longitude, Position }
import ./names { Name }
import ./state { database, Site, State, Visit, WorkMinutes }

pub fn add_routes(edit router: http.Router<Text>) {
  router.read("GET /sites", list)
  router.write("PUT /sites/:site*", save)
  router.write("DELETE /sites/:site", delete)
  router.write("POST /sites/:site/reopen", reopen)
}

type Progress = open | assigned | installed | rejected

data SiteView is Json {
  name: Text,
  latitude: F64,
  longitude: F64,
  work_minutes: Int,
  status: Progress,
  held_by: Text?,
  visit: Visit?,
}

data SiteList is Json { sites: List<SiteView> }

fn view(state: State, name: Str, site: Site) -> SiteView {
  held_by = state.assignments.get(name)?.crew
  (status, visit): (Progress, Visit?) = match site.status {
    :open => (if held_by is none { :open } else { :assigned }, none)
    :installed(station) => (:installed, station.visit)
    :rejected(last_visit) => (:rejected, last_visit)
  }

  SiteView {
    name,
    latitude: site.position.latitude(),
    longitude: site.position.longitude(),
    work_minutes: site.work_minutes,
    status,
    held_by,
    visit,
  }
}

fn list(_: SignedIn<Text>, request: Request) -> SiteList {
  database.read(request, state => {
    SiteList { sites: state.sites.all().to_list().map(((name, site)) => view(state, name, site)) }
  })
}

data SiteEntry is Json { latitude: Latitude, longitude: Longitude, work_minutes: WorkMinutes = 90 }

fn save(
  caller: Staff<Text>,
  request: Request,
  site: http.WithSlashes,
  entry: SiteEntry,
) -> Response {
  name = names.checked("site", site.text)
  database.write(request, caller, (state, _) => {
    if state.permanent.has(name) {
      fail error.conflict("A permanent station has that name.", code: "name_taken")
    }

    position = Position(entry.latitude, entry.longitude)
    var saved = Site { position, work_minutes: entry.work_minutes }
    if state.sites.get(name) is some(existing) {
      if existing.status is :installed(_) and existing.position != position {
        fail error.conflict("A station can't be moved.", code: "installed")
      }

      saved.status = existing.status
    }

    if state.sites.has_conflict(name, saved) {
      fail error.conflict("Another site is at that position.", code: "position_taken")
    }

    state.sites.put(name, saved)
    http.json_of(200, view(state, name, saved))
  })
}

fn delete(caller: Staff<Text>, request: Request, site: Name) -> Response {
  database.write(request, caller, (state, _) => {
    if error.found(state.sites.get(site)).status is :installed(_) {
      fail error.conflict("Reopen the site first, to retire its station.", code: "installed")
    }

    state.sites.remove(site)
    http.empty(204)
  })
}

// Gives a rejected site another chance, or retires a station that has failed.
fn reopen(caller: Staff<Text>, request: Request, site: Name) -> Response {
  database.write(request, caller, (state, _) => {
    found = error.found(state.sites.get(site))
    if found.status is :open {
      fail error.conflict("The site isn't closed.", code: "not_closed")
    }

    reopened = Site { ..found, status: :open }
    state.sites.put(site, reopened)
    http.json_of(200, view(state, site, reopened))
  })
}
