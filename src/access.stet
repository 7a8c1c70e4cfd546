// Who may do what. A company may do anything with its own rows, and nothing with another's.
import error
import time { Date }
import server/http
import server/private_rows { Private, Reader }
import server/rules
import server/saved_state { Operator, Tx }
import server/store
import ./state { Settings, State, database }

// The company that is asking. The field is private, so that handlers can't read a row themselves.
pub check Viewer { reader: Reader }

// A request can outlast the session that it began with, as when it's a stream or has a slow body.
// So a read takes the data first, and then checks the session. The store checks a write's itself.
pub fn state_for(caller: http.SignedIn<Text>) -> (Frozen<State>, Viewer) {
  state = database.state()
  if not has_session(rules.caller(caller)) {
    fail error.new(401, "the session has ended", code: "bad_key")
  }

  (state, viewer_for(caller))
}

// For a read that loops over rows. Other requests are served while `f` runs.
pub fn read<T: Copy + Owned>(
  request: http.Request,
  caller: http.SignedIn<Text>,
  f: pure fn(State, Viewer) -> T fails error.Error,
) -> T {
  (state, viewer) = state_for(caller)
  request.compute(() => f(state, viewer))
}

// The same for a page. It returns none for someone who has to sign in first.
pub fn read_page(
  request: http.Request,
  visitor: http.IfSignedIn<Text>,
  f: pure fn(State, Viewer) -> http.Response,
) -> http.Response? {
  caller = try visitor.caller
  state = database.state()
  if not has_session(rules.caller_or_anonymous(visitor.caller)) { return none }
  request.compute(() => f(state, page_viewer_for(caller)))
}

fn has_session(caller: rules.Actor<Text>) -> Bool {
  database.members().list_sessions(caller).any(session => session.is_current)
}

fn viewer_for(caller: http.SignedIn<Text>) -> Viewer {
  claim result.reader.owner == caller.id

  Viewer { reader: private_rows.read_as(caller.id) }
}

fn page_viewer_for(caller: http.PublicCaller<Text>) -> Viewer {
  claim result.reader.owner == caller.id

  Viewer { reader: private_rows.read_as(caller.id) }
}

// The company that a change is for, which a handler can't set.
pub fn writer_for(tx: Tx) -> Viewer {
  claim result.reader.owner == tx.user_id

  Viewer { reader: private_rows.read_as(tx.user_id) }
}

// For a rebuild, which has no caller. Only background work has an Operator.
pub fn rebuilder_for(_operator: Operator, company: Str) -> Viewer {
  claim result.reader.owner == company

  Viewer { reader: private_rows.read_as(company) }
}

pub fn Viewer.company(self) -> Str { @reader.owner }

// The key of one of the company's rows.
pub fn Viewer.key(self, id: Str) -> (Text, Text) { (@company(), id) }

// Looks inside a row that was found under the viewer's own key.
pub fn Viewer.open<T>(self, stored: Private<T>) -> read T {
  claim stored.owner == @reader.owner

  stored.read(@reader) else panic("a row belongs to the company that it's filed under")
}

// The same for a row that may be missing, or another company's, as in a change that the guards
// haven't passed yet.
pub fn Viewer.open_if_own<T>(self, stored: read Private<T>?) -> read T? { stored?.read(@reader) }

// Calls `f` on the company's plan or record for a date, if it has one. These are large, so it isn't
// copied.
pub fn Viewer.read_day<T: store.Row + Copy + Owned, R: Owned, E>(
  self,
  rows: store.Table<(Text, Date), Private<T>>,
  date: Date,
  f: fn(T) -> R fails E,
) -> R? fails E {
  rows.read((@company(), date), stored => f(@open(stored)))
}

// What a claim calls one of the company's rows.
pub spec fn Viewer.row<T: store.Row + Copy + Owned, By: store.Indexes<(Text, Text), Private<T>>>(
  self,
  rows: store.Table<(Text, Text), Private<T>, store.InMemory, By>,
  id: Str,
) -> T? {
  stored = try rows.row((@reader.owner, id))
  stored.read(@reader)
}

// Returns one of the company's rows. Another company's gets 404, as if it didn't exist.
pub fn Viewer.find<T: store.Row + Copy + Owned, By: store.Indexes<(Text, Text), Private<T>>>(
  self,
  rows: store.Table<(Text, Text), Private<T>, store.InMemory, By>,
  id: Str,
) -> T {
  claim if succeeds { identical(@row(rows, id), some(result)) }

  @open(error.found(rows.get(@key(id))))
}

// Makes a row that only this company can read.
pub fn Viewer.own<T>(self, take row: T) -> Private<T> { Private(@company(), row) }

// A company has the default settings until it saves its own.
pub fn Viewer.settings(self, state: State) -> Settings {
  claim match state.settings.row(@reader.owner) {
    some(stored) => stored.read(@reader) == result
    none => result == Settings {}
  }

  @open(state.settings.get(@company()) else return Settings {})
}
