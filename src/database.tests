// The database keeps its rules even against statements that no route sends.
import json
import keys
import sql
import tasks
import server/scenarios
import server/test_db
import ./helpers {
  Paper, act_as, after, after_upgrade, balancing, hire, hold_up, nation, north, open_center,
  open_nation, rules_json, run_sql, south, test_keys, with_server,
}
import ./seats/contest { Contender }

with scenarios
with Keys, keys.KeyChecks = test_keys()

// Why the database refused the statement, or none if it was committed. Any change that it makes to
// the register is in the name of `by`.
fn refusal_of(statement: Sql, by: Str? = "cora") -> Text? {
  refusal_of_all(if by is some(account) { [act_as(account), statement] } else { [statement] })
}

fn refusal_of_all(statements: [Sql]) -> Text? {
  run_sql(statements) catch e {
    if e.cause is :duplicate(name) | :foreign_key(name) | :constraint(name) { return "{name}" }
    return "{e.reason}"
  }

  none
}

// A refusal ends with the name of the rule that was broken.
fn rule_in(refusal: Str) -> Text {
  refusal.words().last() else panic("a refusal is never blank")
}

fn breaks_rule(rule: Str, statement: Sql, by: Str = "cora") -> Bool {
  refusal_of(statement, by) is some(why) and rule_in(why) == rule
}

test "a sheet can't be counted wrongly, or rewritten" {
  with_server(() => {
    center = open_center()
    _ = center.count(Paper("n1", red: 2, blue: 1))
    for station in ["n1", "n2"] { _ = center.enter(Paper(station, red: 2, blue: 1)) }
    _ = center.enter(Paper("s1", discrepancy: -3))

    expect breaks_rule("one_verified_sheet", verify_by_hand("n1", "sam"))
    expect breaks_rule("verified_by_another", verify_by_hand("n2", "kim"))
    expect breaks_rule("verified_sheet_adds_up", verify_by_hand("s1", "sam"))
    expect breaks_rule("valid_votes_are_the_sum", "insert into sheet_vote values (1, 'green', 1)")
    expect breaks_rule("votes_are_final", "update sheet_vote set votes = 3 - votes")
    expect breaks_rule(
      "sheet_only_changes_status",
      "update sheet set spoiled = 3, status = 'rejected', rejected_by = 'sam' where station = 's1'",
    )
    expect breaks_rule(
      "votes_are_kept",
      """
        with gone as (delete from sheet_vote where sheet_id = 1 returning *)
        insert into sheet_vote select sheet_id, party, 3 - votes from gone
        """,
    )
    expect breaks_rule("sheet_is_kept", "delete from sheet where station = 's1'")
  })
}

fn verify_by_hand(station: Str, account: Str) -> Sql {
  """
    update sheet set status = 'verified', verified_by = {account}, verified_at = now()
    where station = {station} and status = 'pending'
    """
}

test "a sheet isn't added as already verified" {
  with_server(() => {
    _ = open_center()
    for status in ["verified", "pending"] {
      expect breaks_rule(
        "sheet_starts_pending",
        """
          insert into sheet (station, status, ballots_cast, spoiled, valid_votes, entered_by, verified_by)
          values ('n1', {status}, 0, 0, 0, 'kim', 'sam')
          """,
      )
    }
  })
}

// Ends the verified sheet's time in the count, and makes one more change to it.
fn retire_by_hand(status: Str, change: Sql) -> Sql {
  "update sheet set status = {status}, rejected_by = 'sam', {change} where status = 'verified'"
}

test "a sheet that's superseded or rejected keeps its numbers, and who verified it and when" {
  with_server(() => {
    center = open_center()
    _ = (center.count(Paper("n1", red: 1)), hire("sue", :supervisor), hire("lee", :clerk))
    rewrites: List<(Str, Sql)> = [
      ("sheet_keeps_who_and_when", "verified_by = 'sue'"),
      ("sheet_keeps_who_and_when", "verified_by = null"),
      ("sheet_keeps_who_and_when", "verified_at = verified_at - interval '1 hour'"),
      ("sheet_keeps_who_and_when", "verified_at = null"),
      ("sheet_keeps_who_and_when", "entered_at = entered_at - interval '1 hour'"),
      ("sheet_only_changes_status", "entered_by = 'lee'"),
      ("sheet_only_changes_status", "station = 's1'"),
      ("sheet_only_changes_status", "ballots_cast = 9"),
    ]
    for status in ["superseded", "rejected"] {
      for (rule, change) in rewrites { expect breaks_rule(rule, retire_by_hand(status, change)) }
    }

    expect refusal_of(retire_by_hand("rejected", "rejection_reason = 'Misread'")) is none
    expect breaks_rule("rejected_until_reinstated", "update sheet set rejection_reason = 'Lost'")
    expect breaks_rule("rejected_until_reinstated", "update sheet set status = 'verified'")
  })
}

test "a sheet gets a verifier and a time just when it's verified" {
  with_server(() => {
    _ = open_center().enter(Paper("n1", red: 1))
    expect breaks_rule(
      "sheet_keeps_who_and_when",
      "update sheet set status = 'verified', verified_by = 'sam'",
    )
    expect breaks_rule(
      "sheet_keeps_who_and_when",
      "update sheet set status = 'rejected', rejected_by = 'sam', verified_by = 'sam'",
    )
    expect refusal_of(verify_by_hand("n1", "sam")) is none
  })
}

// It tries to pass off a rejection of its own.
fn reinstate_by_hand(sheet: Int, by: Str = "sam") -> Sql {
  """
    insert into reinstatement (sheet_id, reason, by, rejected_by, rejected_at, rejection_reason)
    values ({sheet}, 'Wrong id', {by}, 'cora', '2000-01-01', 'Forged')
    """
}

test "a rejection leaves a sheet only for its history, which is final" {
  with_server(() => {
    center = open_center()
    (superseded, sheet) = (center.count(Paper("n1", red: 1)), center.count(Paper("n1", red: 2)))
    for other in [superseded, sheet, center.enter(Paper("n2")), 999] {
      expect breaks_rule("reinstatement_undoes_a_rejection", reinstate_by_hand(other))
    }

    _ = center.reject(sheet)
    columns: Sql = "rejected_by, rejected_at, rejection_reason"
    rejection = test_db.rows("select {columns} from sheet where status = 'rejected'")
    expect refusal_of(reinstate_by_hand(sheet)) is none
    expect test_db.rows("select {columns} from reinstatement") == rejection
    expect breaks_rule("reinstatement_is_final", "update reinstatement set reason = ''")
    expect breaks_rule("reinstatement_is_kept", "delete from reinstatement")
    expect refusal_of("truncate reinstatement") is not none

    // The first reinstatement doesn't cover a second rejection.
    _ = center.reject(sheet)
    expect breaks_rule(
      "rejected_until_reinstated",
      "update sheet set status = 'verified', ({columns}) = (null, null, null) where id = {sheet}",
    )
  })
}

test "a version of the rules and a drawing are final" {
  with_server(() => {
    center = open_center()
    center.set_rules(rules_json())
    _ = center.count(Paper("s1", red: 2, blue: 1))
    expect center.draw(south, ["red", "blue"]).status() == 201

    expect breaks_rule("rule_version_is_final", "update rule_version set set_by = 'sam'")
    expect breaks_rule("rule_version_is_kept", "delete from rule_version")
    expect breaks_rule("drawing_is_final", "update drawing set drawn = '[]'")
    expect breaks_rule("drawing_is_kept", "delete from drawing")

    redrawn = [Contender { ..blue, votes: 1 }, Contender { ..red, votes: 2, seats: 1 }]
    expect breaks_rule("tie_is_drawn_once", draw_by_hand("south", redrawn))
  })
}

const red = Contender { party: "red", votes: 5, seats: 0 }
const blue = Contender { ..red, party: "blue" }
const green = Contender { ..red, party: "green" }

fn draw_by_hand(district: Str?, order: [Contender]) -> Sql {
  """
    insert into drawing (district, drawn, minutes, recorded_by)
    values ({district}, {json.encode(order)}::text::jsonb, 'From an urn', 'cora')
    """
}

test "a tie can't be drawn twice, in any order, but another tie can be drawn" {
  ties: List<List<Contender>> = [
    [red, blue],
    [red, blue, green],
    [red, green],
    [red, Contender { ..blue, votes: 10 }],
    [red, Contender { ..blue, seats: 1 }],
  ]
  contests: List<Text?> = ["north", none, "south"]

  with_server(() => {
    _ = open_center()
    for contest in contests {
      for tie in ties {
        expect refusal_of(draw_by_hand(contest, tie)) is none
        expect breaks_rule("tie_is_drawn_once", draw_by_hand(contest, tie))
        expect breaks_rule("tie_is_drawn_once", draw_by_hand(contest, tie.reversed()))
      }
    }
  })
}

test "of two drawings for one tie that are written at once, one is refused" {
  with_server(() => {
    _ = open_center()
    orders = [[red, blue], [blue, red]]
    refused =
      tasks.map_index(2, i => breaks_rule("tie_is_drawn_once", draw_by_hand(none, orders[i])))
    expect refused.sorted() == [false, true]
  })
}

fn replace_district(id: Str) -> Sql {
  """
    with gone as (delete from district where id = {id} returning *)
    insert into district select id, name, seats + 1 from gone
    """
}

test "a district's seats can't change while a sheet counts there" {
  with_server(() => {
    center = open_center()
    (counted, _) = (center.count(Paper("n2", red: 1)), center.enter(Paper("s1", red: 1)))
    add_seat: Sql = "update district set seats = seats + 1 where id = 'north'"
    expect breaks_rule("counted_district_is_final", add_seat)
    expect breaks_rule("counted_district_is_final", replace_district("north"))
    expect refusal_of(replace_district("south")) is none

    _ = center.reject(counted)
    expect refusal_of(add_seat) is none
  })
}

test "a station that has a sheet stays in its district" {
  with_server(() => {
    center = open_center()
    _ = center.count(Paper("n1", red: 1))
    expect breaks_rule(
      "reported_station_is_final",
      "update station set district = 'south' where id = 'n1'",
    )
    expect breaks_rule(
      "reported_station_is_final",
      """
        with gone as (delete from station where id = 'n1' returning *)
        insert into station select id, name, 'south' from gone
        """,
    )

    expect refusal_of("update station set district = 'south' where id = 'n2'") is none
  })
}

test "during the count, the register only changes on the record, which is final" {
  with_server(() => {
    center = open_center()
    rename: Sql = "update station set name = 'School' where district = 'north'"
    expect refusal_of(rename, by: none) is none

    _ = center.enter(Paper("s1", red: 1))
    expect refusal_of(rename, by: none) is not none
    for other in ["admin", "otto", "sam", "kim"] {
      expect breaks_rule("changed_by_a_commissioner", rename, by: other)
    }

    expect refusal_of(rename) is none
    expect breaks_rule("station_is_kept", "delete from station where id = 'n2'")
    expect breaks_rule("register_change_is_final", "update register_change set before = after")
    expect breaks_rule("register_change_is_kept", "delete from register_change")
    expect refusal_of("truncate register_change") is not none
    expect breaks_rule("count_begins_for_good", "update election set count_has_begun = false")
    expect breaks_rule("election_is_kept", "delete from election")
    expect breaks_rule("one_election", "insert into election values (false)")
    expect center.changes().sorted() == ["cora: correct station n1", "cora: correct station n2"]
  })
}

fn annul_by_hand(station: Str, reason: Str? = "Flooded") -> Sql {
  """
    insert into register_change (by, kind, subject, action, reason)
    values ('cora', 'station', {station}, 'annul', {reason})
    """
}

test "a station is annulled during the count, for a reason, and with no sheet that could count" {
  with_server(() => {
    center = open_center()
    expect breaks_rule("recorded_during_the_count", annul_by_hand("s1"))

    _ = (
      center.enter(Paper("n1", red: 1)),
      center.count(Paper("n2", red: 1)),
      center.reject(center.enter(Paper("s1"))),
    )
    expect breaks_rule("annulled_station_has_no_sheet", annul_by_hand("n1"))
    expect breaks_rule("annulled_station_has_no_sheet", annul_by_hand("n2"))
    expect breaks_rule("ruling_has_a_reason", annul_by_hand("s1", none))

    expect refusal_of(annul_by_hand("s1")) is none
    expect breaks_rule("annulled_station_gets_no_sheet", Job.enter.done_by("kim"))
    expect breaks_rule(
      "rejected_until_reinstated",
      "update sheet set status = 'pending' where station = 's1'",
    )
    expect breaks_rule("annulled_station_gets_none_back", reinstate_by_hand(3))
  })
}

fn declare_by_hand(
  district: Str?,
  by: Str = "cora",
  set_aside_by: Int? = none,
  closes_every_district: Bool = false,
  id: Int = 9,
) -> Sql {
  """
    insert into declaration
      (id, district, minutes, by, set_aside_by, closes_every_district, result, seats)
    values ({id}, {district}, '', {by}, {set_aside_by}, {closes_every_district}, 'null', 'null')
    """
}

test "only a recount that records it sets a declaration aside, and both are final" {
  with_server(() => {
    center = open_nation()
    center.count_and_declare([north, south, nation])
    expect breaks_rule("one_standing_declaration", declare_by_hand("north"))
    expect breaks_rule("one_national_declaration", declare_by_hand(none))

    _ = (center.recount("north", []), center.recount("north", []))
    writes: List<(Str, Sql)> = [
      ("nation_follows_its_districts", declare_by_hand(none)),
      ("declaration_starts_standing", declare_by_hand("north", set_aside_by: 1)),
      ("only_a_recount_sets_aside", "update declaration set set_aside_by = 1 where id = 2"),
      ("only_a_recount_sets_aside", "update declaration set set_aside_by = 2 where id = 1"),
      ("only_a_recount_sets_aside", "update declaration set set_aside_by = null where id = 1"),
      ("only_a_recount_sets_aside", "update declaration set result = 'null' where id = 2"),
      ("only_a_recount_sets_aside", "update declaration set minutes = '' where id = 1"),
      (
        "only_a_recount_sets_aside",
        """
          with rewritten as (
            update declaration set minutes = '', set_aside_by = 3 where id = 2 returning id)
          insert into recount (id, district, reason, stations, by, set_aside)
          select 3, 'south', '', '\{}', 'cora', array[id] from rewritten
          """,
      ),
      ("declaration_is_kept", "delete from declaration"),
      ("recount_is_final", "update recount set reason = ''"),
      ("recount_is_kept", "delete from recount where id = 2"),
    ]
    for (rule, write) in writes { expect breaks_rule(rule, write) }
  })
}

// The first transaction begins, and waits, before its write or after it, while the second is sent.
// Returns the rule that refused each, if any did.
fn overlap(first: Sql, has_written: Bool, second: Sql) -> (Text?, Text?) {
  lock: Sql = "select pg_advisory_xact_lock(1)"
  (_, of_first, of_second) = tasks.all(
    () => hold_up(lock, 1s),
    () => after(
      100ms,
      () => refusal_of_all(if has_written { [first, lock] } else { [lock, first] }),
    ),
    () => after(300ms, () => refusal_of_all([second])),
  )

  (of_first.map(why => rule_in(why)), of_second.map(why => rule_in(why)))
}

test "however they overlap, a recount sets aside just the earlier declarations that it covers" {
  set_time_limit(120s)
  (declared, closes_every_district) = (each("north", "south"), each(false, true))
  (waiting, has_written) = (each(0, 1), each(false, true))
  writes = [
    declare_by_hand(declared, closes_every_district: closes_every_district),
    Job.recount.done_by("cora"),
  ]

  with_server(() => {
    center = open_nation()
    center.count_and_declare([])
    expect overlap(writes[waiting], has_written, writes[1 - waiting]) == (none, none)

    (declaration, recounts) =
      (center.observer.get("/declarations"), center.observer.get("/recounts"))
    is_earlier = json.decode<Moment>(declaration.json_at("items.0.at"))
      < json.decode<Moment>(recounts.json_at("items.0.at"))
    is_ended = is_earlier and (declared == "north" or closes_every_district)
    expect recounts.json_at("items.0.set_aside") == if is_ended { "[9]" } else { "[]" }
    expect declaration.contains("set_aside_by") == is_ended
  })
}

test "however they overlap, a recount leaves no declaration of the nation standing" {
  (waiting, has_written) = (each(0, 1), each(false, true))
  writes = [declare_by_hand(none, closes_every_district: true), Job.recount.done_by("cora")]
  with_server(() => {
    center = open_nation()
    center.count_and_declare([north, south])
    (of_first, of_second) = overlap(writes[waiting], has_written, writes[1 - waiting])
    (of_declaration, of_recount) = if waiting == 0 {
      (of_first, of_second)
    } else {
      (of_second, of_first)
    }

    expect of_recount is none
    set_aside = center.observer.get("/recounts").json_at("items.0.set_aside")
    expect (of_declaration, set_aside) is (none, "[1,9]")
      | (some("nation_follows_its_districts"), "[1]")
    expect not center.observer.get(balancing).contains("declaration_id")
  })
}

test "however two declarations overlap, one is refused just if they're for the same district" {
  (other, has_written) = (each("north", "south"), each(false, true))
  with_server(() => {
    open_nation().count_and_declare([])
    (of_first, of_second) =
      overlap(declare_by_hand("north"), has_written, declare_by_hand(other, id: 10))
    refusals = [of_first, of_second].filter_map(refusal => refusal)
    expect refusals.join(", ") == if other == "north" { "one_standing_declaration" } else { "" }
  })
}

test "a declared district is closed even to writes that no route sends" {
  with_server(() => {
    center = open_nation()
    center.count_and_declare([])
    _ = (center.add_station("north", "n3"), center.annul("n3"), center.add_station("south", "s2"))
    correction = center.reject(center.enter(Paper("n2", red: 1))).int_at("id")
    expect center.declare(north).status() == 201
    writes: List<Sql> = [
      reinstate_by_hand(correction),
      "update sheet set status = 'superseded' where station = 'n1'",
      "update station set district = 'south' where id = 'n3'",
      "update station set district = 'north' where id = 's2'",
      "update party set name = 'Renamed'",
    ]
    for write in writes { expect breaks_rule("declared_result_is_closed", write) }

    _ = center.recount("north", [])
    for write in writes { expect refusal_of(write) is none }
  })
}

type Job = enter | verify | reject | reinstate | set_rules | draw | declare | recount

fn Job.done_by(self, account: Str) -> Sql {
  match self {
    :enter => """
      insert into sheet (station, ballots_cast, spoiled, valid_votes, entered_by)
      values ('s1', 0, 0, 0, {account})
      """
    :verify => verify_by_hand("n1", account)
    :reject => "update sheet set status = 'rejected', rejected_by = {account} where station = 'n2'"
    :reinstate => reinstate_by_hand(2, account)
    :set_rules => "insert into rule_version (version, rules, set_by) values (1, 'null', {account})"
    :draw => "insert into drawing (drawn, minutes, recorded_by) values ('[]', '', {account})"
    :declare => declare_by_hand("north", account)
    :recount => """
      insert into recount (id, district, reason, stations, by)
      values (1, 'north', '', '\{}', {account})
      """
  }
}

test "no job is recorded in the name of another role" {
  with_server(() => {
    center = open_center()
    _ = (center.enter(Paper("n1", red: 1)), center.count(Paper("n2", red: 1)), hire("lee", :clerk))
    expect breaks_rule("rejected_by_someone", "update sheet set status = 'rejected'")
    for (rule, official, job) in [
      ("entered_by_a_clerk", "lee", Job.enter),
      ("verified_by_a_supervisor", "sam", :verify),
      ("rejected_by_a_supervisor", "sam", :reject),
      ("reinstated_by_a_supervisor", "sam", :reinstate),
      ("set_by_a_commissioner", "cora", :set_rules),
      ("recorded_by_a_commissioner", "cora", :draw),
      ("declared_by_a_commissioner", "cora", :declare),
      ("ordered_by_a_commissioner", "cora", :recount),
    ] {
      for other in ["admin", "otto", "cora", "sam", "lee"] {
        if other != official { expect breaks_rule(rule, job.done_by(other)) }
      }

      expect refusal_of(job.done_by(official)) is none
    }

    expect breaks_rule(
      "account_keeps_its_role",
      "update account set role = 'clerk' where id = 'otto'",
    )
    expect breaks_rule("account_is_kept", "delete from account where id = 'otto'")
  })
}

test "a count that began under the first release goes on under these rules" {
  begun: Sql = """
    insert into account (id, name, role) values ('ann', 'Ann', 'clerk'), ('bo', 'Bo', 'supervisor');
    insert into district values ('west', 'West', 1);
    insert into station values ('w1', 'School', 'west');
    insert into sheet
      (station, status, ballots_cast, spoiled, valid_votes, entered_by, verified_by, rejected_by)
    values ('w1', 'rejected', 9, 1, 0, 'ann', null, 'bo'), ('w1', 'verified', 9, 9, 0, 'ann', 'bo', null)
    """

  after_upgrade(:first, [begun], () => {
    center = open_center()
    expect center.observer.get("/totals").int_at("ballots_cast") == 9
    expect center.changes().first() == "cora: add party red"
    _ = center.count(Paper("w1", red: 4, spoiled: 1))
    expect center.observer.get("/totals").int_at("ballots_cast") == 5
  })
}
