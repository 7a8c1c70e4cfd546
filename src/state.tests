// These tests break each rule in `State.rules` on purpose. The routes never do, so nothing else
// would notice if a rule were weakened or removed.

const mill = Building { name: "Mill", location: Location { latitude: 0.0, longitude: 0.0 } }

// Returns whether the rules let `company` make this edit, starting from a State in which Ann has a
// row in each table.
fn is_allowed(company: Str, make_edit: fn(edit State)) -> Bool {
  var before = State {}
  add_building(edit before, "ann", 0)
  var after = copy before, tx = saved_state.fake_tx(company, Moment.epoch())
  make_edit(edit after)
  saved_state.run_rules(before, after, edit tx)
  tx.broken_rule is none
}

fn add_building(edit state: State, company: Str, number: Int) {
  state.buildings.put((company, "{number}"), Private(company, mill))
}

test "a company changes only its own rows" {
  expect is_allowed("ann", state => add_building(edit state, "ann", 1))
  expect not is_allowed("bo", state => add_building(edit state, "ann", 1))
  expect not is_allowed("bo", state => state.buildings.remove(("ann", "0")))
  expect not is_allowed("bo", state => state.buildings.insert(("bo", "1"), Private("ann", mill)))
}

test "a company has at most 10,000 buildings" {
  expect is_allowed("ann", state => for i in 1..10_000 { add_building(edit state, "ann", i) })
  expect not is_allowed("ann", state => for i in 1..10_001 { add_building(edit state, "ann", i) })
}

test "a closed account's rows are deleted, and nobody else's are" {
  var state = State {}, tx = saved_state.fake_tx("ann", Moment.epoch())
  for company in ["ann", "bo"] { add_building(edit state, company, 0) }
  state.remove_company(edit tx, "ann")
  expect state.buildings.all().keys() == [("bo", "0")]
}
