// The routes that show and set the rules for sending files down early.
import error
import server/http { Request, Response, SignedIn }
import server/verbs { Verbs }
import ./long_reads
import ./rules { RuleList, Rules }
import ./state { database }

pub fn add_routes(edit router: http.Router<Text>) {
  router.read("GET /rules", show)

  // Checking a rule's class may read every file.
  router.with(long_reads.options, group => {
    // allow(mass-assignment): the owner is meant to set all of each rule.
    group.write("PUT /rules", set)
  })
}

fn show(_: SignedIn<Text>, request: Request) -> RuleList {
  database.read(request, state => RuleList { rules: state.latest_rules() })
}

fn set(owner: SignedIn<Text>, request: Request, new: RuleList) -> Response {
  check_classes(request, new.rules)
  database.write(request, owner, (state, tx) => {
    state.set_rules(new.rules, tx.now)
    http.json_of(200, new)
  })
}

// Refuses a rule whose class is in neither the current prices nor any file's. That's too slow to do
// inside a change, and needn't be, since a rule is passed over wherever its class is missing.
fn check_classes(request: Request, rules: Rules) {
  prices = database.state().prices
  names = rules.map(rule => rule.class).filter(name => not prices.has_class(name))
  if names.is_empty() { return }

  unknown = long_reads.run(() => database.read(request, state => state.classes_no_file_has(names)))
  if rules.find_where(rule => unknown.has(rule.class)) is some(at) {
    fail error.with_field(error.bad_request("isn't a known class"), "rules[{at}].class")
  }
}
