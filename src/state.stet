// The stored data, and the rules that it follows.
import server/private_rows { Private }
import server/saved_state { Tx }
import server/store
import ./clock { Shift }
import ./place { Location, Speed }
import ./route { DryingMinutes }

pub type Name = Text where not it.is_blank() and it.size <= 200, "must have 1 to 200 bytes of text"

pub data Settings { drying_minutes: DryingMinutes = 30, speed_kmh: Speed = 30 }

pub data Crew { name: Name, depot: Location, shift: Shift }

pub data Building { name: Name, location: Location }

// Every key begins with the id of a company's account. Code can only look inside a `Private` row
// through access.stet.
pub type State {
  pub settings: store.Table<Text, Private<Settings>> = store.Table(),
  pub crews: store.Table<(Text, Text), Private<Crew>> = store.Table(),
  pub buildings: store.Table<(Text, Text), Private<Building>> = store.Table(),
}

pub State is store.Tables

pub const database = saved_state.Database<State>.new()

// Deletes the rows of a company that has closed its account. The library calls it as that company.
pub fn State.remove_company(edit self, edit tx: Tx, _company: Str) {
  // A new table won't compile until it's listed here.
  State { settings: _, crews: _, buildings: _ } = self
  @settings.remove(tx.user_id)
  _ = @crews.remove_range(:under(tx.user_id))
  _ = @buildings.remove_range(:under(tx.user_id))
}

pub State is saved_state.Stored {
  keeps_members = true

  // This runs after every change. If a rule is broken, nothing is saved.
  fn rules(before: State, after: State, edit tx: Tx) {
    guard_ownership(before, after, edit tx)
    guard_quotas(after, edit tx)
  }
}

fn guard_ownership(before: State, after: State, edit tx: Tx) {
  // A new table won't compile until it's listed here.
  State { settings, crews, buildings } = after
  me = tx.user_id
  only_own_rows = settings.all_changes(before.settings, (key, _, row) => is_own(me, key, row))
    and crews.all_changes(before.crews, (key, _, row) => is_own(me, key.0, row))
    and buildings.all_changes(before.buildings, (key, _, row) => is_own(me, key.0, row))
  tx.guard_rule("a company changes only its own rows", only_own_rows)
}

// Whether a changed row is filed under `company`, and can be read by nobody else.
fn is_own<T>(company: Str, filed_under: Str, row: Private<T>?) -> Bool {
  filed_under == company and (row is none or row?.owner == company)
}

fn guard_quotas(after: State, edit tx: Tx) {
  tx.guard_rule(
    "a company has at most 1,000 crews",
    after.crews.count_under(tx.user_id) <= 1_000,
    message: "A company can have at most 1,000 crews.",
  )
  tx.guard_rule(
    "a company has at most 10,000 buildings",
    after.buildings.count_under(tx.user_id) <= 10_000,
    message: "A company can have at most 10,000 buildings.",
  )
}
