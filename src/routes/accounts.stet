// Signing up, logging in and changing a password. An account is a tenant of the circuits that it
// creates.
import error
import unicode
import server/account
import server/http { Anyone, NoLimit, Request, Response, SignedIn }
import server/members
import server/verbs { Verbs }
import ../access
import ../state { database }

pub fn add_routes(edit router: http.Router<Text>) {
  router.write("POST /logout", log_out)

  // These hash a password, so they get a longer time limit.
  router.with(members.slow, group => {
    group.write("POST /join", join)
    group.write("POST /login", log_in)
    group.write("POST /password", change_password)
  })
}

// server/members limits the rate of these two itself.
fn join(_: Anyone<NoLimit>, request: Request) -> Response {
  members.sign_up_and_log_in(request, members.login_in(request, "name"), database, (_, member) => {
    // A tenant can't share with an address until it's confirmed, and this service sends no mail.
    error.check(
      not member.unconfirmed,
      "A name can't be an email address, or have an @ after its first character.",
      code: "bad_name",
    )
    member.to_member().to_response()
  })
}

fn log_in(_: Anyone<NoLimit>, request: Request) -> Response {
  members.log_in_by_name(request, database)
}

fn log_out(caller: SignedIn<Text>, request: Request) -> Response {
  members.log_out(request, caller, database)
}

// This ends all of the account's sessions, and begins a new one. Collectors' keys belong to the
// tenant's team, so they keep working.
fn change_password(caller: SignedIn<Text>, request: Request) -> Response {
  old_password = account.password_if_sent(request)
  new_password = account.password_in(request, "new_password")

  // server/members checks this only at sign-up. `text_in` refuses only what can't be a name.
  as_name = unicode.name_key(account.text_in(request, "new_password") catch _ { "" })
  error.check(
    as_name != unicode.name_key(access.name_of(database.members(), caller.id)),
    "The password can't be the name that you sign in with.",
    code: "bad_password",
  )

  members.new_password(request, caller, old_password, new_password, database, (_, member) => {
    member.to_response()
  })
}
