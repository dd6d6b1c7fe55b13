// The routes for a circuit's terms.
import error
import json { Json }
import time { YearMonth }
import server/http { Request, Response, SignedIn }
import server/verbs { Verbs }
import ../access
import ../open_pages
import ../promise { Credit, Credits, Percentage, Terms }
import ../state { database }

pub fn add_routes(edit router: http.Router<Text>) {
  router.read("GET /circuits/:id/terms", list)
  router.write("PUT /circuits/:id/terms/:month", set)
  router.write("DELETE /circuits/:id/terms/:month", remove)
}

data TermsView is Json { from: YearMonth, promised_percent: Percentage, credits: List<Credit> }

fn view(from: YearMonth, terms: Terms) -> TermsView {
  TermsView { from, promised_percent: terms.promised_percent, credits: terms.credits }
}

data TermsList is Json { terms: List<TermsView> }

fn list(caller: SignedIn<Text>, request: Request, id: Str) -> TermsList {
  database.read(request, state => {
    permit = access.to_view(state, caller, id)
    rows = state.terms.all().under(permit.id).to_list()
    TermsList { terms: rows.map((((_, from), stored)) => view(from, permit.open(stored))) }
  })
}

data NewTerms is Json { promised_percent: Percentage, credits: Credits }

// A Decimal is read from a string too, which terms may not have.
fn has_quoted_number(sent: json.Doc, new: NewTerms) -> Bool {
  sent.at("promised_percent").as_text() is not none or any at in 0..new.credits.size {
    credit = sent.at("credits").item(at)
    credit.at("below").as_text() is not none or credit.at("percent").as_text() is not none
  }
}

fn set(
  caller: SignedIn<Text>,
  request: Request,
  id: Str,
  month: YearMonth,
  body: http.Later<NewTerms>,
  as_sent: http.Later<json.Doc>,
) -> Response {
  database.write(request, caller, (state, tx) => {
    permit = access.to_manage(state, tx, id)
    new = body.read()
    error.check(
      not has_quoted_number(as_sent.read(), new),
      "A number is in quotes.",
      code: "bad_terms",
    )
    terms = Terms.checked(new.promised_percent, new.credits)
    state.terms.put((permit.id, month), permit.seal(terms))
    open_pages.tell(edit state, permit)
    http.json_of(200, view(month, terms))
  })
}

fn remove(caller: SignedIn<Text>, request: Request, id: Str, month: YearMonth) -> Response {
  database.write(request, caller, (state, tx) => {
    permit = access.to_manage(state, tx, id)
    _ = error.found(state.terms.get((permit.id, month)))
    state.terms.remove((permit.id, month))
    open_pages.tell(edit state, permit)
    http.empty(204)
  })
}
