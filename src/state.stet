// The stored data, and the rules that every change to it has to pass.
import server/saved_state { Tx }
import server/store
import ./geo { Position }

// How long a crew needs at a site, from parking to finishing its first checks.
pub type WorkMinutes = Int where 30 <= it <= 1440

pub data Site { position: Position, work_minutes: WorkMinutes }

pub data SiteIndexes { position: store.Index<(Int, Int)> }

pub SiteIndexes is store.Indexes<Text, Site> {
  // If one spot could have two names, two crews could be sent to it.
  fn add_keys(edit self, _name: Text, site: Site) {
    @position.add_unique((site.position.north, site.position.east))
  }
}

pub type State { pub sites: store.Table<Text, Site, store.InMemory, SiteIndexes> = store.Table() }
pub State is store.Tables

pub const database = saved_state.Database<State>.new()

// This keeps the choice of a site quick enough to make inside one change.
const max_sites = 500

pub State is saved_state.Stored {
  keeps_members = true

  fn rules(_before: State, after: State, edit tx: Tx) {
    // A new table won't compile until it's listed here.
    State { sites } = after

    tx.guard_rule(
      "sites are limited",
      sites.size() <= max_sites,
      message: "The limit is 500 sites.",
    )
  }
}
