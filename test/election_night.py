#!/usr/bin/env python3
"""Counts a whole election through the built server, with many officials at work at once, and
compares every total and seat with a plain count in fractions. The register is as large as the
quotas allow."""
import random
import threading
from collections import Counter
from concurrent.futures import ThreadPoolExecutor
from fractions import Fraction
from itertools import cycle

from center import call, hire, pages, serving, timed, together

PARTIES = [f"p{n:03}" for n in range(200)]
SEATS = {f"d{n:03}": {0: 1000, 1: 8}.get(n, 4) for n in range(1000)}
STATIONS = {f"{district}-{n}": district for district in SEATS for n in range(3)}
RULES = {
    "threshold_basis_points": 50,
    "threshold_applies_to": "balancing_seats",
    "divisors": {"first": [14, 30], "step": 20},
    "balancing_seats": 1000,
}


def make_votes(station):
    """Every party stands in the largest district. Elsewhere, the ten big ones and a few more do."""
    rng = random.Random(station)
    standing = PARTIES if STATIONS[station] == "d000" else PARTIES[:10] + rng.sample(PARTIES[10:], 5)
    return {party: rng.randrange(1_000_000 // (1 + PARTIES.index(party))) for party in standing}


def plain_winners(votes, seats, held):
    """Writes out the quotients, and takes the highest."""
    def divisor(earlier_seats):
        return Fraction(14, 10) if earlier_seats == 0 else Fraction(2 * earlier_seats + 1)

    table = [(votes[party] / divisor(held[party] + n), party) for party in votes for n in range(seats + 1)]
    table.sort(reverse=True)
    assert table[seats - 1][0] > table[seats][0], "these votes would need lots"
    return Counter(party for _, party in table[:seats])


def register(commissioner):
    for party in PARTIES:
        call(commissioner, "POST", "/parties", {"id": party, "name": party})
    for district, seats in SEATS.items():
        call(commissioner, "POST", "/districts", {"id": district, "name": district, "seats": seats})

    extra = {"id": "extra", "name": "One too many"}
    assert call(commissioner, "POST", "/parties", extra, [409])["code"] == "over_quota"
    assert call(commissioner, "POST", "/districts", {**extra, "seats": 1}, [409])["code"] == "over_quota"

    def add_station(station):
        path = f"/districts/{STATIONS[station]}/stations"
        call(commissioner, "POST", path, {"id": station, "name": station})

    together(add_station, STATIONS)
    call(commissioner, "PUT", "/rules", RULES)


def count_station(assignment):
    station, (clerk, supervisor) = assignment
    votes = make_votes(station)
    sheet = {"ballots_cast": sum(votes.values()) + 3, "spoiled": 3, "votes": votes}
    entered = call(clerk, "POST", f"/stations/{station}/sheets", sheet)
    call(supervisor, "POST", f"/sheets/{entered['id']}/verify")


def count(teams):
    together(count_station, zip(STATIONS, cycle(teams)))


def check(observer):
    polled = {district: Counter() for district in SEATS}
    for station, district in STATIONS.items():
        polled[district].update(make_votes(station))
    national = sum(polled.values(), Counter())

    with timed("the districts' totals"):
        assert {each["id"]: each["totals"]["votes"] for each in pages(observer, "/districts")} == polled
    for station in pages(observer, "/districts/d000/stations"):
        assert station["counted_sheet"]["votes"] == make_votes(station["id"])

    with timed("the parliament"):
        results = call(observer, "GET", "/results")
    assert results["status"] == "complete" and results["seats_awarded"] == 6000
    assert results["totals"]["votes"] == national

    won = {district: plain_winners(polled[district], SEATS[district], Counter()) for district in SEATS}
    assert {each["id"]: Counter(each["winners"]) for each in results["districts"]} == won

    held = sum(won.values(), Counter())
    threshold = Fraction(1, 200) * sum(national.values())
    balancing = plain_winners({party: n for party, n in national.items() if n >= threshold}, 1000, held)
    assert +Counter({each["party"]: each["seats"] for each in results["parties"]}) == held + balancing

    for path, expected in [("/results/districts/d000", won["d000"]), ("/results/balancing", balancing)]:
        with timed(path):
            seats = call(observer, "GET", path)["allocation"]["awarded"]
        assert Counter(seat["party"] for seat in seats) == expected

    # Most parties have no votes in this district.
    last_seat = call(observer, "GET", "/results/districts/d001")["allocation"]["last_seat"]
    margins = [(int(rival["votes_to_overtake"]), rival["party"]) for rival in last_seat["rivals"]]
    assert margins == sorted(margins)
    assert sorted([party for _, party in margins] + [last_seat["party"]]) == PARTIES


def take_back_rejections(observer, teams):
    """Rejects and reinstates a sheet in each district. Then races more against corrections."""
    def review(supervisor, sheet, action):
        return call(supervisor, "POST", f"/sheets/{sheet['id']}/{action}", {"reason": "Wrong id"})

    at_first = call(observer, "GET", "/results")
    sheets = [sheet for sheet in pages(observer, "/sheets") if sheet["station"].endswith("-0")]
    supervisors = [supervisor for _, supervisor in teams]
    for action in ["reject", "reinstate"]:
        together(lambda job: review(*job, action), zip(cycle(supervisors), sheets))
    assert call(observer, "GET", "/results") == at_first

    def race(supervisor, sheet, rival):
        reinstate = (supervisor, "POST", f"/sheets/{sheet['id']}/reinstate", {"reason": "Wrong id"})
        with ThreadPoolExecutor(2) as pool:
            return list(pool.map(lambda request: call(*request, [200, 201, 409]), [reinstate, rival]))

    def correct(assignment):
        sheet, (clerk, supervisor), other = assignment
        same = {field: sheet[field] for field in ["ballots_cast", "spoiled", "votes"]}
        enter = (clerk, "POST", f"/stations/{sheet['station']}/sheets", same)
        replies = race(other, review(supervisor, call(*enter), "reject"), enter)
        assert {reply.get("code") for reply in replies} == {None, "already_pending"}, replies

        [pending] = [reply for reply in replies if "id" in reply]
        verify = (supervisor, "POST", f"/sheets/{pending['id']}/verify", None)
        back, verified = race(other, review(supervisor, sheet, "reject"), verify)
        assert back.get("status") == "verified" or back.get("code") == "replaced", back
        assert call(observer, "GET", f"/stations/{sheet['station']}")["counted_sheet"] == verified

    together(correct, zip(sheets[:300], cycle(teams), cycle(reversed(supervisors))))
    assert call(observer, "GET", "/results") == at_first


def race_to_close(observer, teams, commissioners):
    """Adds a station to each district, and then sends each a sheet and an annulment at once."""
    def add_station(district):
        station = {"id": f"{district}-late", "name": "Late"}
        call(commissioners[0], "POST", f"/districts/{district}/stations", station)

    together(add_station, SEATS)
    late = [f"{district}-late" for district in SEATS]
    refusals = {}

    def send(request):
        token, station, action, body = request
        reply = call(token, "POST", f"/stations/{station}/{action}", body, [200, 201, 409])
        refusals[station, action] = reply.get("code")

    requests = []
    for station, (clerk, _), commissioner in zip(late, cycle(teams), cycle(commissioners)):
        requests.append((commissioner, station, "annul", {"reason": "Registered twice"}))
        requests.append((clerk, station, "sheets", {"ballots_cast": 0, "spoiled": 0, "votes": {}}))
    together(send, requests)

    for station in late:
        outcome = (refusals[station, "annul"], refusals[station, "sheets"])
        assert outcome in [(None, "station_annulled"), ("has_sheet", None)], (station, outcome)

    annulled = [station for station in late if refusals[station, "annul"] is None]
    totals = call(observer, "GET", "/totals")
    assert totals["stations_annulled"] == len(annulled)
    assert totals["sheets_pending"] == len(late) - len(annulled)

    record = sorted((change["action"], change["subject"]) for change in pages(observer, "/register/changes"))
    assert record == [("add", station) for station in late] + [("annul", station) for station in annulled]


def declare(observer, teams, commissioners):
    """Declares the districts while the last few are still being corrected, and then the nation."""
    for sheet in list(pages(observer, "/sheets", "status=pending")):
        call(teams[0][1], "POST", f"/sheets/{sheet['id']}/verify")

    minutes = {"minutes": "Read out"}
    declared = {}

    def declare_districts(districts):
        def send(assignment):
            district, commissioner = assignment
            path = f"/results/districts/{district}/declarations"
            declared[district] = call(commissioner, "POST", path, minutes)

        together(send, zip(districts, cycle(commissioners)))

    done = threading.Event()

    def keep_correcting(district, team):
        while not done.is_set():
            count_station((f"{district}-0", team))

    districts = list(SEATS)
    with ThreadPoolExecutor(8) as clerks:
        corrections = clerks.map(keep_correcting, districts[-8:], teams)
        try:
            declare_districts(districts[:50])
        finally:
            done.set()
        list(corrections)

    declare_districts(districts[50:])
    with timed("the nation's declaration"):
        nation = call(commissioners[0], "POST", "/results/declarations", minutes)
    assert nation["result"] == call(observer, "GET", "/results")
    assert nation["balancing"] == call(observer, "GET", "/results/balancing")
    for district in districts[:2] + districts[-2:]:
        assert declared[district]["result"] == call(observer, "GET", f"/results/districts/{district}")
        assert declared[district]["totals"] == call(observer, "GET", f"/districts/{district}")["totals"]

    order = {"reason": "Disputed", "stations": ["d000-0"]}
    recount = call(commissioners[0], "POST", "/districts/d000/recounts", order)
    assert recount["set_aside"] == [declared["d000"]["id"], nation["id"]]
    count_station(("d000-0", teams[0]))
    declare_districts(["d000"])
    assert declared["d000"]["seat_changes"] == {}
    assert [each["id"] for each in pages(observer, "/declarations")] == list(range(1, 1003))


def main():
    with serving():
        with timed("the register"):
            register(hire("commissioner"))
        teams = [(hire("clerk", n), hire("supervisor", n)) for n in range(16)]
        with timed(f"{len(STATIONS)} sheets"):
            count(teams)
        observer = hire("observer")
        check(observer)
        with timed("taking back rejections"):
            take_back_rejections(observer, teams)
        commissioners = [hire("commissioner", n) for n in range(1, 9)]
        with timed("racing to close stations"):
            race_to_close(observer, teams, commissioners)
        with timed("declaring"):
            declare(observer, teams, commissioners)


if __name__ == "__main__":
    main()
