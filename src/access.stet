// Who may do what. A company may do anything with its own rows, and nothing with another's.
import server/http
import server/private_rows { Private, Reader }
import server/saved_state { Tx }

// The company that is asking. The field is private, so that handlers can't read a row themselves.
pub check Viewer { reader: Reader }

pub fn viewer_for(caller: http.SignedIn<Text>) -> Viewer {
  claim result.reader.owner == caller.id

  Viewer { reader: private_rows.read_as(caller.id) }
}

// The company that a change is for, which a handler can't set.
pub fn writer_for(tx: Tx) -> Viewer {
  claim result.reader.owner == tx.user_id

  Viewer { reader: private_rows.read_as(tx.user_id) }
}

pub fn Viewer.company(self) -> Str { @reader.owner }

// The key of one of the company's rows.
pub fn Viewer.key(self, id: Str) -> (Text, Text) { (@company(), id) }

// Looks inside a row that was found under the viewer's own key.
pub fn Viewer.open<T>(self, stored: Private<T>) -> read T {
  claim stored.owner == @reader.owner

  stored.read(@reader) else panic("a row belongs to the company that it's filed under")
}
