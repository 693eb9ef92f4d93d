import keys
import tasks
import server/scenarios { kill, start }
import ./helpers { Paper, open_center, open_with, sheet_a, test_keys, with_server }

with scenarios
with Keys, keys.KeyChecks = test_keys()

test "an observer drills from the nation's total to the sheets" {
  with_server(() => {
    center = open_center()
    _ = center.count(Paper("n1", red: 60, blue: 30, spoiled: 1))
    sheet = center.count(Paper("n2", red: 5, green: 20, spoiled: 1))
    _ = center.count(Paper("s1", red: 100, blue: 7, spoiled: 1))

    nation = center.observer.get("/totals")
    expect nation.int_at("votes.red") == 165 and nation.int_at("valid_votes") == 222
    expect nation.int_at("spoiled") == 3 and nation.int_at("ballots_cast") == 225

    districts = center.observer.get("/districts")
    expect districts.int_at("items.0.totals.votes.red") == 65
    expect districts.int_at("items.1.totals.votes.red") == 100
    expect districts.json_at("items.0") == center.observer.get("/districts/north").body

    first = center.observer.get("/districts/north/stations?limit=1")
    second = center.observer.get("/districts/north/stations?after={first.text_at("next")}")
    expect first.int_at("items.0.counted_sheet.votes.red") == 60
    expect second.int_at("items.size") == 1 and second.int_at("items.0.counted_sheet.id") == sheet
    expect second.json_at("items.0") == center.observer.get("/stations/n2").body
    expect center.observer.get("/districts/west/stations").status() == 404
  })
}

test "a district with no stations is listed in its place, with nothing counted" {
  with_server(() => {
    center = open_center()
    _ = (center.add_district("outer", 1), center.count(Paper("s1", red: 1, spoiled: 1)))
    listed = center.observer.get("/districts")
    expect [0, 1, 2].map(at => listed.text_at("items.{at}.id")) == ["north", "outer", "south"]
    expect listed.json_at("items.1") == center.observer.get("/districts/outer").body
    expect listed.json_at("items.1.totals") == json.encode(of_nation([]))
  })
}

test "each page of districts has its own districts' totals, and at most 200 are asked for" {
  with_server(() => {
    center = open_with([("north", 2, ["n1"]), ("south", 1, ["s1"]), ("outer", 1, [])])
    _ = (center.count(sheet_a), center.count(Paper("s1", green: 300)))

    var path = "/districts?limit=1"
    for (id, stations, votes) in [
      ("north", 1, `{"blue":400,"red":500}`),
      ("outer", 0, `{}`),
      ("south", 1, `{"green":300}`),
    ] {
      page = center.observer.get(path)
      expect page.int_at("items.size") == 1 and page.text_at("items.0.id") == id
      expect page.int_at("items.0.totals.stations") == stations
      expect json.decode<Map<Text, Int>>(page.json_at("items.0.totals.votes"))
        == json.decode<Map<Text, Int>>(votes)

      next = json.parse(page.body).at("next").opt_text()
      expect (next is none) == (id == "south")
      if next is some(cursor) { path = "/districts?limit=1&after={cursor}" }
    }

    for (limit, status) in [(200, 200), (0, 400), (201, 400)] {
      expect center.observer.get("/districts?limit={limit}").status() == status
    }
  })
}

test "a station counts by its verified sheet alone" {
  with_server(() => {
    center = open_center()
    nothing_counted = center.observer.get("/totals").body
    first = center.enter(Paper("n1", red: 60, spoiled: 1))
    expect center.observer.get("/totals").body
      == nothing_counted.replace(`"sheets_pending":0`, `"sheets_pending":1`)
    expect not center.observer.get("/stations/n1").contains("counted_sheet")

    _ = center.verify(first)
    correction = center.enter(Paper("n1", red: 66, spoiled: 1))
    expect center.observer.get("/totals").int_at("votes.red") == 60

    _ = center.verify(correction)
    corrected = center.observer.get("/totals")
    expect corrected.int_at("votes.red") == 66
    expect corrected.int_at("stations") == 3 and corrected.int_at("stations_counted") == 1

    _ = center.reject(correction)
    expect center.observer.get("/totals").body == nothing_counted
  })
}

test "an observer never sees both of a station's sheets, or neither" {
  with_server(() => {
    center = open_center()
    _ = center.count(Paper("n1", red: 60, spoiled: 1))
    correction = center.enter(Paper("n1", red: 66, spoiled: 1))
    (_, seen) = simulate(only: [], () => {
      tasks.all(() => center.verify(correction), () => center.observer.get("/totals"))
    })

    expect seen.int_at("votes.red") is 60 | 66
    expect seen.int_at("votes.red") == seen.int_at("valid_votes")

    kill()
    start([])
    expect center.observer.get("/totals").int_at("votes.red") == 66
  })
}
