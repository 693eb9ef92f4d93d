// Commissioners set the threshold, the divisors and the number of balancing seats. Every version is
// kept, so observers can see whether the rules changed during the count.
import error
import json { Json }
import sql { Row }
import server/db { Page, Tx }
import server/http
import server/row
import server/row_ids { Id }
import server/verbs { Verbs }
import ./access { Bearer, Commissioner, Reader, RuleVersions }
import ./inputs { Paging }
import ./seats/parliament { Rules }

pub fn add_routes(edit router: http.Router<Bearer>) {
  router.change("PUT /rules", set_rules)
  router.query("GET /rules", show_rules)
  router.read("GET /rules/versions", list_versions)
}

pub data Version is Json, Row {
  version: Id<RuleVersions>,
  rules: json.AsText<Rules>,
  set_by: Text,
  set_at: Moment,
}

// If it does, votes anywhere can move any district's seats.
pub fn Version.guards_district_seats(self) -> Bool {
  @rules.value.threshold_applies_to is :all_seats
}

fn set_rules(commissioner: Commissioner, edit tx: Tx, rules: Rules) -> Version {
  number = if current(edit tx) is some(last) { last.version.value + 1 } else { 1 }
  row.required(tx.execute_one<Version>("""
    insert into {commissioner.rule_versions()} (version, rules, set_by)
    values ({number}, {json.AsText(rules)}, {commissioner.id}) returning *
    """))
}

pub fn current(edit tx: Tx) -> Version? {
  tx.one<Version>("select * from {access.rule_versions()} order by version desc limit 1")
}

fn show_rules(_: Reader, edit tx: Tx) -> Version { error.found(current(edit tx)) }

fn list_versions(_: Reader, paging: Paging) -> Page<Version> {
  db.page<Version>(access.rule_versions(), "version", paging.page())
}
