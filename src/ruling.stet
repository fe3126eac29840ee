// The routes that show and set the rules for sending files down early.
import error
import server/http { Request, Response, SignedIn }
import server/verbs { Verbs }
import ./prices { Classes }
import ./rules { RuleList, Rules }
import ./state { database }

pub fn add_routes(edit router: http.Router<Text>) {
  router.read("GET /rules", show)

  // Checking a rule's class may read every file.
  router.with(http.Options { slow: :finish }, group => {
    // allow(mass-assignment): the owner is meant to set all of each rule.
    group.write("PUT /rules", set)
  })
}

fn show(_: SignedIn<Text>, request: Request) -> RuleList {
  database.read(request, state => RuleList { rules: state.latest_rules() })
}

fn set(owner: SignedIn<Text>, request: Request, new: RuleList) -> Response {
  check_classes(request, new.rules, none)
  database.write(request, owner, (state, tx) => {
    state.set_rules(new.rules, tx.now)
    http.json_of(200, new)
  })
}

// Refuses a rule whose class isn't among those `given`, or if none are, in the current prices or
// any file's. That's too slow to do inside a change, and needn't be, since a rule is passed over
// wherever its class is missing.
pub fn check_classes(request: Request, rules: Rules, given: Classes?) {
  names = rules.map(rule => rule.class)
  unknown = if given is some(classes) {
    names.filter(name => not prices.has_class(classes, name))
  } else {
    database.read(request, state => state.unknown_classes(names))
  }

  if rules.find_where(rule => unknown.has(rule.class)) is some(at) {
    fail error.with_field(error.bad_request("isn't a known class"), "rules[{at}].class")
  }
}
