// Signing up, logging in, changing the password and leaving. An account is a company.
import error
import settings
import unicode
import server/account
import server/http { Anyone, NoLimit, Request, Response, SignedIn }
import server/members
import server/verbs { Verbs }
import ./join_code { JoinCode }
import ./state { database, State }

pub fn add_routes(edit router: http.Router<Text>) {
  router.write("POST /logout", log_out)

  // These hash a password, so they get a longer time limit.
  router.with(members.slow, group => {
    group.write("POST /join", join)
    group.write("POST /login", log_in)
    group.write("PUT /me/password", change_password)
    group.write("DELETE /me", leave)
  })

  database.background(edit router, operator => {
    members.clean_up_removed(operator, database, State.remove_company)
  })
}

// server/members limits these two itself.
fn join(_: Anyone<NoLimit>, request: Request) -> Response {
  claim before account.sign_up_with_rules { last JoinCode.admits returned true }

  // This comes first, or a 409 would tell a stranger which names are taken. A code that can't be
  // read is as good as none.
  code = account.text_if_sent(request, "code") catch _ { none }
  if not settings.Given<JoinCode>.get().admits(code) {
    fail error.forbidden("joining needs the right code", code: "bad_code")
  }

  members.sign_up_by_name(request, database)
}

fn log_in(_: Anyone<NoLimit>, request: Request) -> Response {
  members.log_in_by_name(request, database)
}

fn log_out(caller: SignedIn<Text>, request: Request) -> Response {
  members.log_out(request, caller, database)
}

// Ends all of the company's sessions, and gives the caller a new one.
fn change_password(caller: SignedIn<Text>, request: Request) -> Response {
  from = account.password_in(request, "old_password")
  to = account.password_in(request, "new_password")

  // Whoever knew the old one could just sign in again.
  if repeats_password(request) {
    fail error.bad_request("the new password is the same as the old one", code: "bad_password")
  }

  members.new_password(request, caller, from, to, database, (_, member) => member.to_response())
}

// Passwords can't be compared, so this reads them as text, in the NFC form that's hashed. That
// fails for one that has a NUL, which nobody can type.
fn repeats_password(request: Request) -> Bool {
  from = account.text_in(request, "old_password") catch _ { return false }
  to = account.text_in(request, "new_password") catch _ { return false }
  unicode.nfc(from) == unicode.nfc(to)
}

// Ten minutes after logging in, a company has to send its password to do this.
fn leave(caller: SignedIn<Text>, request: Request) -> Response {
  password = account.password_if_sent(request)
  members.delete_account(request, caller, password, database, password_grace: 600s)
}
