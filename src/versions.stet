// The routes that show one version of a month's statement.
import time { YearMonth }
import server/http { Request, SignedIn }
import server/verbs { Verbs }
import ./access
import ./state { database }
import ./statements { StatementView }

pub fn add_routes(edit router: http.Router<Text>) {
  router.read("GET /circuits/:id/reports/:month/statements/:version", show)
}

fn show(
  caller: SignedIn<Text>,
  request: Request,
  id: Str,
  month: YearMonth,
  version: Int,
) -> StatementView {
  database.read(request, state => {
    statements.find(state, access.to_view(state, caller, id), month, version)
  })
}
