#!/usr/bin/env python3
"""Previews and saves lists of 2,000 routes in the built server, each within ten seconds.

First comes a typical list, with one large holder and many small ones. Then, on top of it, come the
lists that cost the most: one that only approves requests, one with the longest fields, one whose
only holder then joins, and one that's all problems.
"""
import sys
import time

sys.dont_write_bytecode = True
from harness import ask, call, join, network, sign_in_engineer, wait_for, with_server

ROUTES = 2000


def blocks(first_octet):
    return [f"{first_octet}.{index // 256}.{index % 256}.0/24" for index in range(ROUTES)]


def timed(what, work):
    started = time.monotonic()
    result = work()
    seconds = time.monotonic() - started
    print(f"{what} took {seconds:.3f} s")
    assert seconds < 10, what
    return result


def enter(engineer, title, lines):
    """Returns the preview's lines, and the status and value that saving replied with."""
    text = "\n".join(lines)
    status, preview, _ = timed(f"previewing {title}", lambda: call(engineer, "entering/preview", text=text))
    assert status == 200 and len(preview) == len(lines), (status, preview)
    status, saved, _ = timed(f"saving {title}", lambda: call(engineer, "entering/save", text=text))
    return preview, status, saved


def typical_list(engineer):
    bo = join("bo")
    holders = ["bo"] * 300 + [f"holder{index // 5}" for index in range(ROUTES - 300)]
    lines = [f"{block}, {holder}@example.com, {holder}" for block, holder in zip(blocks(44), holders)]
    for export in ["entering/preview", "entering/save"]:
        status, refusal, _ = call(engineer, export, text="\n".join(lines + ["45.0.0.0/24, bo@example.com, Bo"]))
        assert status == 400 and "too long" in refusal["message"], refusal

    assert enter(engineer, "a typical list", lines)[1:] == (200, {"entered": ROUTES, "approved": 0})
    approved = timed("reading the desk", lambda: call(engineer, "desk/overview"))[1]["approved"]
    assert sorted((str(network(entry)), entry["customer"]["name"]) for entry in approved) == sorted(zip(blocks(44), holders))
    assert sum(network(entry).num_addresses for entry in approved) == 512_000
    assert len({entry["customer"]["id"] for entry in approved}) == 1 + 340
    ask(bo, "44.0.0.0/25")
    assert enter(engineer, "it again", lines)[1:] == (200, {"entered": 0, "approved": 0})


def only_approvals(engineer):
    customers = [join(f"asker{index}") for index in range(ROUTES // 50)]
    lines = []
    for index, block in enumerate(blocks(45)):
        ask(customers[index // 50], block)
        lines.append(f"{block}, asker{index // 50}@example.com, Asker")
    assert enter(engineer, "only approvals", lines)[1:] == (200, {"entered": 0, "approved": ROUTES})


def longest_fields(engineer):
    name, domain = "\U0001f4e1" * 100, ".".join(["é" * 20] * 4)
    lines = [f"{block}\t{'é' * 28}{index}@{domain}.example\t{name}" for index, block in enumerate(blocks(46))]
    assert enter(engineer, "the longest fields", lines)[1:] == (200, {"entered": ROUTES, "approved": 0})


def one_holder(engineer):
    lines = [f"{block}, large@example.com, Large" for block in blocks(47)]
    assert enter(engineer, "one holder's list", lines)[1:] == (200, {"entered": ROUTES, "approved": 0})
    holder = timed("joining as that holder", lambda: join("large"))
    assert sorted(str(network(request)) for request in call(holder, "requests/mine")[1]) == sorted(blocks(47))


def only_problems(engineer):
    lines = [f"0.0.0.0/0, rival{index}@example.com, Rival" for index in range(ROUTES)]
    _, status, refusal = enter(engineer, "only problems", lines)
    assert status == 400 and "2,000 problems" in refusal["message"], refusal
    assert len(call(engineer, "desk/routes")[1]) == 4 * ROUTES


def main():
    engineer = wait_for(sign_in_engineer)
    for scene in [typical_list, only_approvals, longest_fields, one_holder, only_problems]:
        scene(engineer)


with_server(main)
