// The routes that show and set the prices for new uploads.
import server/http { Request, Response, SignedIn }
import server/verbs { Verbs }
import ./prices { PriceList }
import ./state { database }

pub fn add_routes(edit router: http.Router<Text>) {
  router.read("GET /prices", show)

  // allow(mass-assignment): the owner is meant to set every price.
  router.write("PUT /prices", set)
}

fn show(_: SignedIn<Text>, request: Request) -> PriceList {
  database.read(request, state => state.prices)
}

fn set(owner: SignedIn<Text>, request: Request, new: PriceList) -> Response {
  database.write(request, owner, (state, _) => {
    state.prices = new
    http.json_of(200, new)
  })
}
