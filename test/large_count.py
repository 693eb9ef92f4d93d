#!/usr/bin/env python3
"""Reads the totals and results of 140,000 stations through the built server. Their rows are written
by psql, since sending each by HTTP would take many minutes."""
import os
import subprocess
import time
import uuid

from center import call, hire, serving

PARTIES = ["red", "blue"] + [f"p{n}" for n in range(28)]
STATIONS = {f"d{n:03}": [str(uuid.uuid4()) for _ in range(500)] for n in range(280)}
ALL = 140_000
TABLES = ["district", "station", "sheet", "sheet_vote", "awaited_recount", "register_change"]
RULES = {
    "threshold_basis_points": 0,
    "threshold_applies_to": "balancing_seats",
    "divisors": {"first": [1], "step": 2},
    "balancing_seats": 0,
}


def psql(statements):
    command = ["psql", "-qX1", "-v", "ON_ERROR_STOP=1", "-f", "-", os.environ["DATABASE_URL"]]
    subprocess.run(command, input=statements, text=True, check=True)


def write_unchecked(table, statement):
    psql(f"alter table {table} disable trigger user; {statement}; alter table {table} enable trigger user")


def register(commissioner):
    for party in PARTIES:
        call(commissioner, "POST", "/parties", {"id": party, "name": party})
    for district in STATIONS:
        call(commissioner, "POST", "/districts", {"id": district, "name": district, "seats": 2})
    call(commissioner, "PUT", "/rules", RULES)
    rows = [f"('{station}', 'School', '{district}')" for district in STATIONS for station in STATIONS[district]]
    write_unchecked("station", f"insert into station values {','.join(rows)}")


def enter_all():
    write_unchecked("sheet", """
        insert into sheet (station, ballots_cast, spoiled, valid_votes, entered_by)
        select id, 9, 0, 9, 'clerk-0' from station""")
    write_unchecked("sheet_vote", """
        insert into sheet_vote select id, votes.* from sheet, (values ('red', 5), ('blue', 4)) votes""")
    psql("update election set count_has_begun = true")


def verify_all():
    write_unchecked("sheet", "update sheet set status = 'verified', verified_by = 'supervisor-0', verified_at = now()")


def recount_all(commissioner):
    for district, stations in STATIONS.items():
        call(commissioner, "POST", f"/districts/{district}/recounts", {"reason": "Close", "stations": stations})


def annul_all():
    write_unchecked("sheet", "update sheet set status = 'rejected', rejected_by = 'supervisor-0'")
    write_unchecked("register_change", """
        insert into register_change (by, kind, subject, action, reason)
        select 'commissioner-0', 'station', id, 'annul', 'Flooded' from station""")
    psql("update awaited_recount set is_suspended = true")


def read(observer, stage, path):
    start = time.monotonic()
    reply = call(observer, "GET", path)
    took = time.monotonic() - start
    print(f"{stage}, {path}: {took:.2f} s", flush=True)
    assert took < 10
    return reply


def check(observer, stage, status, seats_each, **totals):
    """Totals that aren't named have to be zero. Postgres plans by its statistics, so this reads both
    while they're still those of the stage before, and once they've caught up."""
    def read_all(label):
        shown = read(observer, label, "/totals")
        assert {name: total for name, total in shown.items() if total} == {"stations": ALL, **totals}, shown
        district = read(observer, label, "/districts/d007")["totals"]
        assert all(district[name] * len(STATIONS) == shown[name] for name in shown if name != "votes")

        nation = read(observer, label, "/results")
        assert nation["status"] == read(observer, label, "/results/districts/d007")["status"] == status
        seats = {each["party"]: each["seats"] for each in nation["parties"]}
        assert seats["red"] == seats["blue"] == seats_each

    read_all(stage)
    psql(f"analyze {', '.join(TABLES)}")
    read_all(f"{stage} and analyzed")


def main():
    with serving():
        commissioner, observer, _, _ = map(hire, ["commissioner", "observer", "clerk", "supervisor"])
        psql("".join(f"alter table {table} set (autovacuum_enabled = false);" for table in TABLES))
        register(commissioner)
        enter_all()
        check(observer, "pending", "provisional", 0, sheets_pending=ALL)

        verify_all()
        votes = {"red": 5 * ALL, "blue": 4 * ALL}
        counted = {"stations_counted": ALL, "ballots_cast": 9 * ALL, "valid_votes": 9 * ALL, "votes": votes}
        check(observer, "counted", "complete", 280, **counted)

        recount_all(commissioner)
        check(observer, "recounting", "provisional", 280, stations_recounting=ALL, **counted)

        annul_all()
        check(observer, "annulled", "seats_unfilled", 0, stations_annulled=ALL)


if __name__ == "__main__":
    main()
