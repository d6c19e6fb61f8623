// The routes by which operators set the budget.
import server/http { Request, Response, Staff }
import server/verbs { Verbs }
import ./budget { Budget }
import ./state { database }

pub fn add_routes(edit router: http.Router<Text>) {
  router.read("GET /budget", show_budget)

  // allow(mass-assignment): an operator sets the whole budget.
  router.write("PUT /budget", set_budget)
}

fn show_budget(_: Staff<Text>) -> Budget { database.state().budget }

fn set_budget(caller: Staff<Text>, request: Request, new: Budget) -> Response {
  database.write(request, caller, (state, _) => {
    state.budget = new
    http.json_of(200, new)
  })
}
