// The record of changes to the register during the count. Triggers in src/database/register.stet
// record each addition, correction and deletion, so no route can leave one out.
import json { Json }
import sql { Row }
import server/db { Page }
import server/http
import server/verbs { Verbs }
import ./access { Bearer, Reader }
import ./inputs { Paging }

pub fn add_routes(edit router: http.Router<Bearer>) {
  router.read("GET /register/changes", list_changes)
}

type Kind = party | district | station
Kind is Json, Row

pub type Action = add | correct | delete | annul | restore
pub Action is Json, Row

type Fields = json.AsText<Map<Text, json.Tree>>

data Change is Json, Row {
  id: Int,
  by: Text,
  at: Moment,
  kind: Kind,
  subject: Text,
  action: Action,
  before: Fields?,
  after: Fields?,
  reason: Text?,
}

fn list_changes(_: Reader, paging: Paging) -> Page<Change> {
  db.page<Change>(access.register_changes(), "id", paging.page())
}
