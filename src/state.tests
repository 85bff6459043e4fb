// Only this module can build one.
pub fn empty_state() -> State { State {} }

pub fn add_aftershock(edit state: State, id: Str, after: Duration) {
  state.aftershocks.put(id, Aftershock {
    time: Moment.epoch() + after,
    position: Position(0.0, 0.0),
  })
}

test "the cluster reaches back three days from the newest aftershock" {
  var state = State {}
  expect state.cluster().is_empty()

  add_aftershock(edit state, "edge", 28h)
  add_aftershock(edit state, "newest", 100h)
  add_aftershock(edit state, "old", 28h - 1ms)
  expect state.cluster().map(((id, _)) => id) == ["newest", "edge"]
}

test "a busy cluster is its latest 200 aftershocks" {
  var state = State {}
  for i in 0..250 { add_aftershock(edit state, "{i}", 1m * i) }
  expect state.cluster().size == 200 and state.cluster()[199].0 == "50"
}

test "aftershocks at the same time each count once" {
  var state = State {}
  for id in ["a", "b", "c"] { add_aftershock(edit state, id, 1h) }
  add_aftershock(edit state, "b", 1h)
  expect state.cluster().map(((id, _)) => id).sorted() == ["a", "b", "c"]
}
