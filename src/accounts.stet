// Signing up and logging in. An account is a tenant of the circuits that it creates.
import error
import server/http { Anyone, NoLimit, Request, Response, SignedIn }
import server/members
import server/verbs { Verbs }
import ./state { database }

pub fn add_routes(edit router: http.Router<Text>) {
  router.write("POST /logout", log_out)

  // These hash a password, so they get a longer time limit.
  router.with(members.slow, group => {
    group.write("POST /join", join)
    group.write("POST /login", log_in)
  })
}

// server/members limits the rate of these two itself.
fn join(_: Anyone<NoLimit>, request: Request) -> Response {
  members.sign_up_and_log_in(request, members.login_in(request, "name"), database, (_, member) => {
    // A tenant can't share with an address until it's confirmed, and this service sends no mail.
    error.check(
      not member.unconfirmed,
      "A name can't be an email address, or have an @ after its first character.",
      code: "bad_name",
    )
    member.to_member().to_response()
  })
}

fn log_in(_: Anyone<NoLimit>, request: Request) -> Response {
  members.log_in_by_name(request, database)
}

fn log_out(caller: SignedIn<Text>, request: Request) -> Response {
  members.log_out(request, caller, database)
}

pub fn name_of(everyone: members.Members, id: Str) -> Text {
  member = everyone.get(id) else panic("an account is never removed")
  member.name
}
