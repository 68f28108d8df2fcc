#!/usr/bin/env python3
"""Runs the built server at a large provider's size, with approvals racing each other.

Twenty customers, in pairs, each ask for 100 blocks that overlap their partner's. All 2,000
approvals are sent from eight threads, and Python's own arithmetic then checks what was saved.
Last, the longest note is checked against those blocks, and a full account is set aside.
"""
import ipaddress
import sys
import time
from concurrent.futures import ThreadPoolExecutor

sys.dont_write_bytecode = True
from harness import call, join, network, sign_in_engineer, wait_for, with_server

CUSTOMERS, BLOCKS_EACH = 20, 100


def race_round(engineer, customers, numbers):
    """Each of a pair asks for the same addresses, one as a /26 and the other as a /27."""
    base = int(ipaddress.ip_address("198.18.0.0"))
    for number in numbers:
        for index, customer in enumerate(customers):
            block = {"first": base + 64 * (index // 2 * BLOCKS_EACH + number), "length": 26 + index % 2}
            assert call(customer, "requests/send", block=block, reason="Load test")[0] == 200

    def approve(entry):
        return call(engineer, "decisions/approve", customer_id=entry["customer"]["id"], number=entry["number"])[0]

    waiting = call(engineer, "desk/overview")[1]["waiting"]
    fresh = sorted((entry for entry in waiting if entry["number"] - 1 in numbers), key=network)
    with ThreadPoolExecutor(8) as pool:
        statuses = list(pool.map(approve, fresh))
    assert statuses.count(200) == statuses.count(400) == len(fresh) // 2, statuses

    # The losers are declined, to make room under each customer's limit.
    for entry in call(engineer, "desk/overview")[1]["waiting"]:
        request = {"customer_id": entry["customer"]["id"], "number": entry["number"]}
        assert call(engineer, "decisions/decline", **request, note="Taken")[0] == 200


def refuse_and_set_aside(engineer, stranger, approved):
    for number in range(50):
        assert call(stranger, "requests/send", block={"first": number, "length": 32}, reason="Spam")[0] == 200
    stranger_id = call(engineer, "desk/overview")[1]["waiting"][0]["customer"]["id"]
    request = {"customer_id": stranger_id, "number": 1}

    secrets = [str(approved[0]), str(approved[-1])]
    near_misses = " ".join(f"xcustomer{index}@example.com" for index in range(CUSTOMERS))
    note = f"{secrets[0]} {secrets[1]} {near_misses}"[:500]
    started = time.monotonic()
    status, refusal, _ = call(engineer, "decisions/decline", **request, note=note)
    print(f"a note of {len(note)} characters was checked in {time.monotonic() - started:.3f} s")
    assert status == 400 and "@" not in refusal["message"], refusal
    assert all(secret in refusal["message"] for secret in secrets), refusal

    assert call(engineer, "people/set_disabled", id=stranger_id, is_disabled=True)[0] == 200
    assert call(engineer, "desk/overview")[1]["waiting"] == []
    assert call(engineer, "decisions/decline", **request, note=near_misses[:500])[0] == 200
    assert sum(person["set_aside"] for person in call(engineer, "people/list")[1]) == 49


def main():
    engineer = wait_for(sign_in_engineer)
    customers = [join(f"customer{index}") for index in range(CUSTOMERS)]
    for start in range(0, BLOCKS_EACH, 50):
        race_round(engineer, customers, range(start, start + 50))

    started = time.monotonic()
    approved = sorted(map(network, call(engineer, "desk/overview")[1]["approved"]))
    print(f"{len(approved)} blocks were read in {time.monotonic() - started:.3f} s")
    assert len(approved) == CUSTOMERS * BLOCKS_EACH // 2
    assert not any(one.overlaps(other) for one, other in zip(approved, approved[1:]))
    refuse_and_set_aside(engineer, join("stranger"), approved)


with_server(main)
