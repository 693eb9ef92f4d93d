#!/usr/bin/env python3
"""Declares 100 districts one by one, and then together, which mustn't take over twice as long. It
compares times, so run it on a quiet machine. AGENTS.md says how."""
import os
import random
import sys
import time
import uuid
from concurrent.futures import ThreadPoolExecutor, wait

sys.path.append(os.path.join(os.path.dirname(__file__), "../test"))
from center import PORT, call, hire, pages, serving, together

PARTIES = [f"p{n:02}" for n in range(25)]
DISTRICTS = [f"d{n:02}" for n in range(100)]
RULES = {
    "threshold_basis_points": 100,
    "threshold_applies_to": "all_seats",
    "divisors": {"first": [1], "step": 2},
    "balancing_seats": 50,
}


def count(commissioner):
    for party in PARTIES:
        call(commissioner, "POST", "/parties", {"id": party, "name": party})
    for district in DISTRICTS:
        call(commissioner, "POST", "/districts", {"id": district, "name": district, "seats": 5})
        for n in range(100):
            station = {"id": f"{district}-{n}", "name": "School"}
            call(commissioner, "POST", f"/districts/{district}/stations", station)
    call(commissioner, "PUT", "/rules", RULES)

    def count_district(district):
        clerk, supervisor = hire("clerk", district), hire("supervisor", district)
        rng = random.Random(district)
        for n in range(100):
            votes = {party: rng.randrange(100_000) for party in PARTIES}
            sheet = {"ballots_cast": sum(votes.values()), "spoiled": 0, "votes": votes}
            entered = call(clerk, "POST", f"/stations/{district}-{n}/sheets", sheet)
            call(supervisor, "POST", f"/sheets/{entered['id']}/verify")

    together(count_district, DISTRICTS)


def declare(district, commissioner, port, may_retry):
    path, key = f"/results/districts/{district}/declarations", str(uuid.uuid4())
    statuses = [201, 429, 503] if may_retry else [201]
    for _ in range(10):
        reply = call(commissioner, "POST", path, {"minutes": "Read out"}, statuses, port=port, key=key)
        if "id" in reply:
            return reply
    raise TimeoutError(f"{district} was never declared")


def declare_all(senders, at_once, meanwhile):
    """Returns how long that took. A recount then sets them all aside."""
    start = time.monotonic()
    with ThreadPoolExecutor(at_once) as pool:
        sent = [
            pool.submit(declare, district, *senders[n % len(senders)], may_retry=at_once > 8)
            for n, district in enumerate(DISTRICTS)
        ]
        while wait(sent, timeout=2).not_done:
            asked = time.monotonic()
            meanwhile()
            assert time.monotonic() - asked < 3, "the others were held up"
    took = time.monotonic() - start
    print(f"{at_once} at once, from {len(senders)}: {took:.1f} s", flush=True)

    commissioner, _ = senders[0]
    declared = [each.result() for each in sent]
    for each in declared:
        assert each["result"] == call(commissioner, "GET", f"/results/districts/{each['district']}")
    standing = [each["id"] for each in pages(commissioner, "/declarations") if "set_aside_by" not in each]
    recount = call(commissioner, "POST", "/districts/d00/recounts", {"reason": "Again", "stations": []})
    assert recount["set_aside"] == standing == sorted(each["id"] for each in declared)
    return took


def main():
    with serving(), serving(PORT + 1):
        commissioners = [(hire("commissioner", n), PORT + n % 2) for n in range(8)]
        count(commissioners[0][0])
        observer, supervisor = hire("observer"), hire("supervisor")
        verify = f"/sheets/{next(pages(observer, '/sheets'))['id']}/verify"

        def meanwhile():
            assert call(observer, "GET", "/results")["status"] == "complete"
            assert call(supervisor, "POST", verify, None, [409])["code"] == "wrong_status"

        one_by_one = declare_all(commissioners[:1], 1, meanwhile)
        for senders in [commissioners[:1], commissioners]:
            for at_once in [8, 100]:
                assert declare_all(senders, at_once, meanwhile) <= 2 * one_by_one


if __name__ == "__main__":
    main()
