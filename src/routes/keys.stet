// API keys for a tenant's collectors. A key can upload samples, and do nothing else.
import json { Json }
import server/account
import server/api_keys
import server/http { Request, Response, SignedIn }
import server/members
import server/verbs { Verbs }
import ../state { database }

pub fn add_routes(edit router: http.Router<Text>) {
  router.read("GET /keys", list)
  router.write("DELETE /keys/:id", revoke)
  router.with(members.slow, group => group.write("POST /keys", create))
}

// This needs the password, so that a stolen session can't create a key that outlasts it.
fn create(caller: SignedIn<Text>, request: Request) -> Response {
  api_keys.create(
    request,
    caller,
    account.password_if_sent(request),
    account.text_in(request, "label"),
    database,
    password_grace: 0s,
    (_, _, key) => http.json_of(201, key),
    rights: :team(caller.id),
  )
}

data KeyList is Json { keys: List<api_keys.Key> }

fn list(caller: SignedIn<Text>) -> KeyList {
  KeyList { keys: api_keys.list(database.members(), :team(caller.id)) }
}

fn revoke(caller: SignedIn<Text>, request: Request, id: Str) -> Response {
  database.write(request, caller, (_, tx) => {
    api_keys.revoke(edit tx, :team(tx.user_id), id)
    http.empty(204)
  })
}
