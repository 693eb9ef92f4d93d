import keys
import tasks
import server/scenarios { anonymous }
import ./helpers { admin, open_center, open_north, test_keys, with_server }

with scenarios
with Keys, keys.KeyChecks = test_keys()

test "commissioners keep the register, and anyone who's signed in reads it" {
  with_server(() => {
    center = open_center()
    expect center.observer.get("/parties").int_at("items.size") == 3
    expect center.observer.get("/districts").int_at("items.0.seats") == 3
    expect anonymous().get("/parties").status() == 401
    for other in [center.observer, center.clerk, center.supervisor, admin()] {
      expect other.post("/parties", `{"id":"gold","name":"Gold"}`).status() == 403
    }
  })
}

test "a station is in one district, which has to exist" {
  with_server(() => {
    center = open_center()
    expect center.add_station("south", "n1").text_at("code") == "id_taken"
    expect center.add_station("west", "w1").status() == 404
  })
}

test "a district has a seat at least, and parliament has a limit" {
  with_server(() => {
    center = open_center()
    expect center.add_district("empty", 0).status() == 400
    expect center.add_district("huge", 1001).status() == 400
    for n in 0..4 {
      expect center.add_district("large-{n}", 1000).status() == 201
    }

    expect center.add_district("last", 996).text_at("code") == "over_quota"
    expect center.add_district("last", 995).status() == 201
  })
}

test "a correction can't take parliament past its limit" {
  with_server(() => {
    center = open_center()
    for n in 0..4 { _ = center.add_district("large-{n}", 1000) }

    too_many = center.commissioner.put("/districts/south", `{"name":"South","seats":998}`)
    expect too_many.text_at("code") == "over_quota"
    expect center.observer.get("/districts/south").int_at("seats") == 2
    expect center.commissioner.put("/districts/south", `{"name":"South","seats":997}`).status()
      == 200
  })
}

test "a mistake can be removed until something refers to it" {
  with_server(() => {
    center = open_center()
    _ = (center.enter("n1", red: 1), center.add_party("gold"))
    for path in ["/parties/red", "/stations/n1", "/districts/south"] {
      expect center.commissioner.delete(path).status() == 409
    }

    for path in ["/parties/gold", "/stations/s1", "/districts/south"] {
      expect center.commissioner.delete(path).status() == 204
      expect center.commissioner.delete(path).status() == 404
    }
  })
}

test "a district's seats can be corrected until a sheet counts there" {
  with_server(() => {
    center = open_center()
    _ = center.count("n1", red: 1)
    correction = `{"name":"Corrected","seats":4}`
    expect center.commissioner.put("/districts/south", correction).int_at("seats") == 4
    expect center.commissioner.put("/districts/north", correction).text_at("code") == "count_begun"
    expect center.commissioner.put("/districts/west", correction).status() == 404
  })
}

test "a correction that races a district's first verification is either made or refused" {
  with_server(() => {
    center = open_center()
    sheet = center.enter("s1", red: 1)
    (verified, corrected) = simulate(
      only: [],
      () => tasks.all(
        () => center.verify(sheet),
        () => center.commissioner.put("/districts/south", `{"name":"South","seats":4}`),
      ),
    )

    expect verified.status() == 200
    seats = center.observer.get("/districts/south").int_at("seats")
    expect (corrected.status(), seats) is (200, 4) | (409, 2)
  })
}

// ## The record

test "from the first sheet on, observers see who changed the register, and how" {
  with_server(() => {
    center = open_north()
    expect center.add_station("north", "n3").status() == 201
    expect center.commissioner.delete("/stations/n3").status() == 204
    sheet = center.enter_close_race()
    expect center.changes().is_empty()

    expect center.correct_north(seats: 1).status() == 200
    expect center.add_party("gold").status() == 201
    expect center.commissioner.delete("/parties/gold").status() == 204
    expect center.changes()
      == ["cora: correct district north", "cora: add party gold", "cora: delete party gold"]

    record = center.observer.get("/register/changes")
    expect record.json_at("items.0.before") == `{"id":"north","name":"North","seats":2}`
    expect record.json_at("items.0.after") == `{"id":"north","name":"North","seats":1}`
    expect record.json_at("items.1.after") == `{"id":"gold","name":"gold"}`
    expect record.json_at("items.2.before") == `{"id":"gold","name":"gold"}`

    expect center.verify(sheet).status() == 200
    expect center.correct_north(seats: 2).text_at("code") == "count_begun"
    expect center.observer.get("/register/changes").body == record.body
  })
}
