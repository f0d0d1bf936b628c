// Signing up, logging in and out, and changing a password. Owners and sitters have the same kind of
// account.
import error
import settings
import server/account
import server/http { Anyone, NoLimit, Request, Response, SignedIn }
import server/members
import server/verbs { Verbs }
import ./join_code { JoinCode }
import ./state { database }

pub fn add_routes(edit router: http.Router<Text>) {
  router.write("POST /logout", log_out)

  // These hash a password, so they get a longer time limit.
  router.with(members.slow, group => {
    group.write("POST /join", join)
    group.write("POST /login", log_in)
    group.write("POST /password", change_password)
  })
}

// server/members limits the rate of these two itself.
fn join(_: Anyone<NoLimit>, request: Request) -> Response {
  claim before members.sign_up_by_name(_, _) { JoinCode.admits(_, _) returned true }

  // Nothing here confirms an address, so a stranger could take a sitter's. For that reason the
  // library doesn't find a member by one, and such a member could never be given a window.
  name = account.text_in(request, "name")
  error.check(not name.contains("@"), "Choose a name without an @.", "bad_name")

  // This comes before the sign-up, whose 409 would tell a stranger which names are taken.
  if not settings.Given<JoinCode>.get().admits(code_in(request)) {
    fail error.forbidden("Joining needs the code that you were given.", "bad_code")
  }

  members.sign_up_by_name(request, database)
}

// A code that isn't text counts as none, and doesn't make the request a bad one.
fn code_in(request: Request) -> Text? {
  account.text_if_sent(request, "code") catch error.Error { status: 400, .. } { none }
}

fn log_in(_: Anyone<NoLimit>, request: Request) -> Response {
  members.log_in_by_name(request, database)
}

fn log_out(caller: SignedIn<Text>, request: Request) -> Response {
  members.log_out(request, caller, database)
}

// This ends all of the member's tokens, and the library adds a new one to the reply.
fn change_password(caller: SignedIn<Text>, request: Request) -> Response {
  old_password = account.password_in(request, "old_password")
  new_password = account.password_in(request, "new_password")
  members.new_password(request, caller, old_password, new_password, database, (_, member) => {
    member.to_response()
  })
}
