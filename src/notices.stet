// The route that tells passengers which stretches of line are closed.
import json { Json }
import server/db { Tx }
import server/http { Anyone }
import server/verbs { Verbs }
import ./rail/calendars { Day }
import ./rail/closures { Closure }
import ./rail/spans { Span }
import ./revisions { AsOf }
import ./stored

pub fn add_routes(edit router: http.Router<Text>) {
  router.query("GET /closures/:date", list_closures)
}

data InForce is Json { revision: Int, closures: List<Closure> }

fn list_closures(_: Anyone, edit tx: Tx, date: Day, as_of: AsOf) -> InForce {
  revision = as_of.find(edit tx)
  nearby = stored.published_closures(edit tx, revision, Span.with_day_before(date.number))
  InForce { revision, closures: nearby.filter(closure => closure.is_in_force_on(date.number)) }
}
