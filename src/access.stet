// Who may do what. A company may do anything with its own rows, and nothing with another's.
import error
import server/http
import server/private_rows { Private, Reader }
import server/saved_state { Operator, Tx }
import server/store
import ./state { Settings, State }

// The company that is asking. The field is private, so that handlers can't read a row themselves.
pub check Viewer { reader: Reader }

pub fn viewer_for(caller: http.SignedIn<Text>) -> Viewer {
  claim result.reader.owner == caller.id

  Viewer { reader: private_rows.read_as(caller.id) }
}

// For a page, which shows a sign-in form to everyone else.
pub fn page_viewer_for(caller: http.PublicCaller<Text>) -> Viewer {
  claim result.reader.owner == caller.id

  Viewer { reader: private_rows.read_as(caller.id) }
}

// The company that a change is for, which a handler can't set.
pub fn writer_for(tx: Tx) -> Viewer {
  claim result.reader.owner == tx.user_id

  Viewer { reader: private_rows.read_as(tx.user_id) }
}

// For a rebuild, which has no caller. Only background work has an Operator.
pub fn rebuilder_for(_operator: Operator, company: Str) -> Viewer {
  claim result.reader.owner == company

  Viewer { reader: private_rows.read_as(company) }
}

pub fn Viewer.company(self) -> Str { @reader.owner }

// The key of one of the company's rows.
pub fn Viewer.key(self, id: Str) -> (Text, Text) { (@company(), id) }

// Looks inside a row that was found under the viewer's own key.
pub fn Viewer.open<T>(self, stored: Private<T>) -> read T {
  claim stored.owner == @reader.owner

  stored.read(@reader) else panic("a row belongs to the company that it's filed under")
}

// What a claim calls one of the company's rows.
pub spec fn Viewer.row<T: store.Row + Copy + Owned, By: store.Indexes<(Text, Text), Private<T>>>(
  self,
  rows: store.Table<(Text, Text), Private<T>, store.InMemory, By>,
  id: Str,
) -> T? {
  stored = try rows.row((@reader.owner, id))
  stored.read(@reader)
}

// Returns one of the company's rows. Another company's gets 404, as if it didn't exist.
pub fn Viewer.find<T: store.Row + Copy + Owned, By: store.Indexes<(Text, Text), Private<T>>>(
  self,
  rows: store.Table<(Text, Text), Private<T>, store.InMemory, By>,
  id: Str,
) -> T {
  claim if succeeds { identical(@row(rows, id), some(result)) }

  @open(error.found(rows.get(@key(id))))
}

// Makes a row that only this company can read.
pub fn Viewer.own<T>(self, take row: T) -> Private<T> { Private(@company(), row) }

// A company has the default settings until it saves its own.
pub fn Viewer.settings(self, state: State) -> Settings {
  claim match state.settings.row(@reader.owner) {
    some(stored) => stored.read(@reader) == result
    none => result == Settings {}
  }

  @open(state.settings.get(@company()) else return Settings {})
}
