#!/usr/bin/env python3
"""Moves routes in the built server, which carries 8,000 of them.

First comes one move with the longest fields. Then 200 routes are each moved to two holders at once,
from eight threads, and every block has to end up with just the holder whose move succeeded.
"""
import sys
import time
from concurrent.futures import ThreadPoolExecutor

sys.dont_write_bytecode = True
from harness import call, network, sign_in_engineer, wait_for, with_server

LISTS, ROUTES_EACH, RACES = 4, 2000, 200


def move(engineer, route, email, name="Buyer", note="Sold."):
    fields = {"email": email, "name": name, "note": note}
    return call(engineer, "moving/move", customer_id=route["customer"]["id"], number=route["number"], **fields)[:2]


def holders(engineer):
    routes = call(engineer, "desk/routes")[1]
    assert len(routes) == LISTS * ROUTES_EACH
    return {network(route): route["customer"] for route in routes}


def main():
    engineer = wait_for(sign_in_engineer)
    for first in range(44, 44 + LISTS):
        lines = [f"{first}.{i // 256}.{i % 256}.0/24, holder{first}.{i}@example.com, Holder" for i in range(ROUTES_EACH)]
        assert call(engineer, "entering/save", text="\n".join(lines))[0] == 200
    first, *others = call(engineer, "desk/routes")[1]
    expected = holders(engineer)

    email = f"{'é' * 30}@{'.'.join(['é' * 20] * 4)}.example"
    near_misses = " ".join(f"xholder44.{i}@example.com" for i in range(30))[:500]
    started = time.monotonic()
    status, expected[network(first)] = move(engineer, first, email, "\U0001f4e1" * 100, near_misses)
    seconds = time.monotonic() - started
    print(f"the longest move took {seconds:.3f} s")
    assert status == 200 and seconds < 10, expected[network(first)]

    attempts = [(route, buyer) for route in others[:RACES] for buyer in ["cy@example.com", "di@example.com"]]
    with ThreadPoolExecutor(8) as pool:
        replies = list(pool.map(lambda attempt: move(engineer, *attempt), attempts))
    for route, one, other in zip(others, replies[::2], replies[1::2]):
        assert sorted([one[0], other[0]]) == [200, 400], (one, other)
        expected[network(route)] = one[1] if one[0] == 200 else other[1]
    assert holders(engineer) == expected


with_server(main)
