// Generated runs of entering and reviewing sheets, annulling and restoring stations, and ordering
// recounts. After each step, the server is compared with a plain list of sheets.
import json
import keys
import server/scenarios
import ./helpers {
  Center, Paper, Place, north, open_center, outcome, rules_json, south, test_keys, with_server,
}
import ./sheets { Sheet }
import ./totals { CountedDistrict, Totals }

with scenarios
with Keys, keys.KeyChecks = test_keys()

type Few = Int where 0 <= it <= 9

// A paper with small numbers, for the runs to generate.
data Draft { place: Place, red: Few, blue: Few, spoiled: Few }

// A review picks its sheet by counting back from the latest.
type Action =
  | count(Draft)
  | enter(Draft)
  | enter_one_short(Draft)
  | verify(Few)
  | reject(Few)
  | reinstate(Few)
  | reject_by_mistake(Few)
  | annul(Place)
  | restore(Place)
  | recount(Place)

data PlainSheet {
  id: Int,
  draft: Draft,
  adds_up: Bool,
  status: sheets.Status = :pending,
  before_rejection: sheets.Status = :pending,
  was_ever_verified: Bool = false,
  reasons: List<Text> = [],  // Of each rejection and reinstatement, oldest first.
}

data PlainRecount { id: Int, place: Place, sheets_before: Size }

data Model {
  sheets: List<PlainSheet> = [],
  annulled: List<Place> = [],
  recounts: List<PlainRecount> = [],
}

// It makes no difference whether the station was ever annulled before.
fn Model.awaited(self, place: Place) -> Int? {
  latest = try @recounts.last_where(recount => recount.place == place)
  is_recounted = @sheets[latest.sheets_before..].any(
    sheet => sheet.draft.place == place and sheet.was_ever_verified
  )
  if is_recounted or @annulled.has(place) { none } else { latest.id }
}

fn Model.has_sheet(self, place: Place, status: sheets.Status) -> Bool {
  @sheets.any(sheet => sheet.draft.place == place and sheet.status == status)
}

fn Model.enter(edit self, center: Center, draft: Draft, adds_up: Bool) {
  Draft { place, red, blue, spoiled } = draft
  discrepancy = if adds_up { 0 } else { -1 }
  reply = center.send(Paper(place.name, red, blue, spoiled: spoiled, discrepancy: discrepancy))
  is_allowed = not @has_sheet(place, :pending) and not @annulled.has(place)
  expect reply.status() == if is_allowed { 201 } else { 409 }
  if is_allowed {
    @sheets.push(PlainSheet { id: reply.int_at("id"), draft, adds_up })
  }
}

fn Model.pick(self, back: Few) -> Size? {
  if @sheets.is_empty() { none } else { @sheets.size - 1 - back % @sheets.size }
}

fn Model.verify(edit self, center: Center, back: Few) {
  at = @pick(back) else return
  is_allowed = @sheets[at].status is :pending and @sheets[at].adds_up
  expect center.verify(@sheets[at].id).status() == if is_allowed { 200 } else { 409 }
  if not is_allowed { return }

  place = @sheets[at].draft.place
  for edit sheet in @sheets {
    if sheet.draft.place == place and sheet.status is :verified { sheet.status = :superseded }
  }

  @sheets[at].status = :verified
  @sheets[at].was_ever_verified = true
}

fn Model.reject(edit self, center: Center, back: Few) {
  at = @pick(back) else return
  is_allowed = @sheets[at].status is :pending | :verified
  edit sheet = @sheets[at]
  reason = "Rejection {sheet.id}.{sheet.reasons.size}"
  expect center.reject(sheet.id, reason).status() == if is_allowed { 200 } else { 409 }
  if is_allowed {
    sheet.before_rejection = replace(edit sheet.status, :rejected)
    sheet.reasons.push(reason)
  }
}

fn Model.reinstating(self, at: Size) -> Str {
  (sheet, place) = (@sheets[at], @sheets[at].draft.place)
  if sheet.status is not :rejected { return "409 not_rejected" }
  if @sheets[at + 1..].any(later => later.draft.place == place and later.was_ever_verified) {
    return "409 replaced"
  }

  if sheet.before_rejection is :pending and @has_sheet(place, :pending) {
    return "409 already_pending"
  }

  if @annulled.has(place) { "409 station_annulled" } else { "200" }
}

fn Model.reinstate(edit self, center: Center, back: Few) {
  at = @pick(back) else return
  reason = "Reinstatement {@sheets[at].id}.{@sheets[at].reasons.size}"
  answer = outcome(center.reinstate(@sheets[at].id, reason))
  expect answer == @reinstating(at)
  if answer == "200" {
    @sheets[at].status = @sheets[at].before_rejection
    @sheets[at].reasons.push(reason)
  }
}

fn totals_and_results(center: Center) -> List<Text> {
  ["/totals", "/districts", "/results", north, south, "/results/balancing"].map(
    path => center.observer.get(path).body
  )
}

fn Model.reject_by_mistake(edit self, center: Center, back: Few) {
  at = @pick(back) else return
  if @sheets[at].status is :rejected { return }

  at_first = totals_and_results(center)
  @reject(center, back)
  @reinstate(center, back)
  expect totals_and_results(center) == at_first
}

fn Model.expect_histories(self, center: Center) {
  listed = json.decode<List<Sheet>>(center.observer.get("/sheets").json_at("items"))
  expect listed.size == @sheets.size
  for at, shown in listed {
    var reasons = List<Text>()
    for entry in shown.reinstatements.value {
      if entry.rejection_reason is some(reason) { reasons.push(reason) }
      reasons.push(entry.reason)
    }

    if shown.rejection_reason is some(reason) { reasons.push(reason) }
    expect shown.status == @sheets[at].status and reasons == @sheets[at].reasons
  }
}

fn Model.annul(edit self, center: Center, place: Place) {
  is_in_use = @has_sheet(place, :pending) or @has_sheet(place, :verified)
  is_allowed = not @sheets.is_empty() and not is_in_use and not @annulled.has(place)
  expect center.annul(place.name).status() == if is_allowed { 200 } else { 409 }
  if is_allowed { @annulled.push(place) }
}

fn Model.restore(edit self, center: Center, place: Place) {
  expect center.restore(place.name).status() == if @annulled.has(place) { 200 } else { 409 }
  @annulled.retain(other => other != place)
}

fn Model.recount(edit self, center: Center, place: Place) {
  reply = center.recount(place.district, [place.name])
  is_allowed = @has_sheet(place, :verified)
  expect reply.status() == if is_allowed { 201 } else { 409 }
  if is_allowed {
    @recounts.push(PlainRecount { id: reply.int_at("id"), place, sheets_before: @sheets.size })
  }
}

fn Model.expect_totals(self, shown: Totals, places: [Place]) {
  counted = @sheets
    .filter(sheet => sheet.status is :verified and places.has(sheet.draft.place))
    .map(sheet => sheet.draft)
  (red, blue) = (counted.sum(draft => Int(draft.red)), counted.sum(draft => Int(draft.blue)))
  spoiled = counted.sum(draft => Int(draft.spoiled))

  expect shown.stations == places.size and shown.stations_counted == counted.size
  expect shown.stations_annulled == places.count(place => @annulled.has(place))
  expect shown.stations_recounting == places.count(place => @awaited(place) is not none)
  expect shown.sheets_pending == places.count(place => @has_sheet(place, :pending))
  expect shown.valid_votes == red + blue and shown.spoiled == spoiled
  expect shown.ballots_cast == red + blue + spoiled
  expect (shown.votes.get("red") else 0) == red
  expect (shown.votes.get("blue") else 0) == blue
}

fn Model.expect_every_level(self, center: Center) {
  @expect_totals(json.decode<Totals>(center.observer.get("/totals").body), Place.all)
  for id in ["north", "south"] {
    district = json.decode<CountedDistrict>(center.observer.get("/districts/{id}").body)
    @expect_totals(district.totals, Place.all.filter(place => place.district == id))
  }

  for place in Place.all {
    station = json.parse(center.observer.get("/stations/{place}").body)
    counted = @sheets.first_where(sheet => sheet.draft.place == place and sheet.status is :verified)
    expect station.at("counted_sheet").at("id").as_int() == counted?.id
    expect station.at("annulled").has_value() == @annulled.has(place)
    expect station.at("recount_id").as_int() == @awaited(place)
  }
}

fn compare_with_model(actions: [Action]) {
  with_server(() => {
    center = open_center()
    center.set_rules(rules_json())
    var model = Model {}
    for action in actions {
      match action {
        :count(draft) => {
          model.enter(center, draft, adds_up: true)
          model.verify(center, back: 0)
        }
        :enter(draft) => model.enter(center, draft, adds_up: true)
        :enter_one_short(draft) => model.enter(center, draft, adds_up: false)
        :verify(back) => model.verify(center, back)
        :reject(back) => model.reject(center, back)
        :reinstate(back) => model.reinstate(center, back)
        :reject_by_mistake(back) => model.reject_by_mistake(center, back)
        :annul(place) => model.annul(center, place)
        :restore(place) => model.restore(center, place)
        :recount(place) => model.recount(center, place)
      }

      model.expect_every_level(center)
      model.expect_histories(center)
    }
  })
}

test "after every step, each total is the sum of the verified sheets under it" (
  actions: [Action; 22],
) {
  set_time_limit(120s)
  compare_with_model(actions)
}

// The runs above seldom have several rejected sheets at one station.
type Review = enter | enter_and_reject | verify | reject(Few) | reinstate(Few)

test "however one station's sheets are reviewed, each keeps its whole history" (
  reviews: [Review; 16],
) {
  set_time_limit(120s)
  var actions = List<Action>()
  for at, review in reviews {
    draft = Draft { place: :n1, red: at % 10, blue: 5, spoiled: 0 }
    actions.append(match review {
      :enter => [:enter(draft)]
      :enter_and_reject => [:enter(draft), :reject(0)]
      :verify => [:verify(0), :verify(1)]
      :reject(back) => [:reject(back)]
      :reinstate(back) => [:reinstate(back)]
    })
  }

  compare_with_model(actions)
}

// Nor do they often annul a station that a recount has named.
type Dispute = recount | enter | verify | close | restore | close_and_restore | reinstate(Few)

test "however a disputed station is annulled and restored, only a later sheet ends its wait" (
  disputes: [Dispute; 6],
) {
  set_time_limit(120s)
  draft = Draft { place: :n1, red: 5, blue: 4, spoiled: 0 }
  close: List<Action> = [:reject(0), :reject(1), :annul(:n1)]
  var actions: List<Action> = [:count(draft), :recount(:n1)]
  for dispute in disputes {
    actions.append(match dispute {
      :recount => [:recount(:n1)]
      :enter => [:enter(draft)]
      :verify => [:verify(0)]
      :close => close
      :restore => [:restore(:n1)]
      :close_and_restore => close + [:restore(:n1)]
      :reinstate(back) => [:reinstate(back)]
    })
  }

  compare_with_model(actions)
}
