// The stored data, and the rules that every change to it has to pass.
import server/saved_state { Tx }
import server/store
import ./geo { Position }
import ./travel { Roads }

// How long a crew needs at a site, from parking to finishing its first checks.
pub type WorkMinutes = Int where 30 <= it <= 1440

pub data Site { position: Position, work_minutes: WorkMinutes }

pub data SiteIndexes { position: store.Index<(Int, Int)> }

pub SiteIndexes is store.Indexes<Text, Site> {
  // If one spot could have two names, two crews could be sent to it.
  fn add_keys(edit self, _name: Text, site: Site) {
    @position.add_unique((site.position.north, site.position.east))
  }
}

pub data Aftershock { time: Moment, position: Position }
pub data AftershockIndexes { time: store.Index<Moment> }

pub AftershockIndexes is store.Indexes<Text, Aftershock> {
  fn add_keys(edit self, _id: Text, shock: Aftershock) { @time.add(shock.time) }
}

// The crew has to be back at `base`, a place on the roads, before `cutoff`.
pub data Crew { base: Text, cutoff: Moment, member_ids: List<Text> }

pub type State {
  pub sites: store.Table<Text, Site, store.InMemory, SiteIndexes> = store.Table(),
  pub roads: Roads = store.Table(),
  pub aftershocks: store.Table<Text, Aftershock, store.InMemory, AftershockIndexes> = store.Table(),
  pub crews: store.Table<Text, Crew> = store.Table(),
}

pub State is store.Tables

pub const database = saved_state.Database<State>.new()

const cluster_window = 72h
const cluster_size = 200

// The aftershocks to surround, newest first. The window ends at the newest one and not at the
// present, so that crews still have a target when the catalog falls behind.
pub fn State.cluster(self) -> List<(Text, Aftershock)> {
  latest = @aftershocks.all_by(it => it.time).reversed().limit(cluster_size).to_list()
  (_, newest) = latest.first() else return []
  latest.filter(((_, shock)) => newest.time - shock.time <= cluster_window)
}

pub State is saved_state.Stored {
  keeps_members = true

  fn rules(_before: State, after: State, edit tx: Tx) {
    // A new table won't compile until it's listed here.
    State { sites, roads, aftershocks: _, crews: _ } = after

    // These keep the choice of a site quick enough to make inside one change.
    tx.guard_rule("few enough sites", sites.size() <= 500, message: "The limit is 500 sites.")
    tx.guard_rule(
      "few enough roads",
      roads.size() <= 10_000,
      message: "The limit is 10,000 road times, counting each direction.",
    )
  }
}
