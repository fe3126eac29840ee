// A route that skips days, so that the service can be tried without waiting for months.
import error
import json { Json }
import settings
import time { Date }
import server/http { Request, Response, SignedIn }
import server/verbs { Verbs }
import ./state { database, SkippedDays }

// Skipped days are charged like any others and can't be taken back, so the operator has to opt in.
pub data Permission { is_given: Bool }

pub fn add_routes(edit router: http.Router<Text>) { router.write("POST /skip", skip_days) }

data Skip is Json { days: SkippedDays }
data Skipped is Json { today: Date }

fn skip_days(owner: SignedIn<Text>, request: Request, wanted: Skip) -> Response {
  if not settings.Given<Permission>.get().is_given {
    fail error.new(403, "Start the server with ALLOW_SKIP=true.", code: "skip_not_allowed")
  }

  database.write(request, owner, (state, tx) => {
    state.skipped_days = SkippedDays.of(state.skipped_days + wanted.days)
      else fail error.conflict("A store can skip a million days in all.", code: "too_far")
    http.json_of(200, Skipped { today: state.today(tx.now) })
  })
}
