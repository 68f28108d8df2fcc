#!/usr/bin/env python3
"""Runs the built server at a large provider's size, with approvals racing each other.

Twenty customers, in pairs, each ask for 100 blocks that overlap their partner's. All 2,000
approvals are sent from eight threads, and Python's own arithmetic then checks what was saved.
Last, the longest note is checked against those blocks, and a full account is set aside.
"""
import http.client
import ipaddress
import json
import os
import re
import subprocess
import time
from concurrent.futures import ThreadPoolExecutor

CUSTOMERS, BLOCKS_EACH = 20, 100
PASSWORD = "a-long-password"
SETTINGS = {"ADMIN_EMAIL": "engineer@example.com", "ADMIN_PASSWORD": PASSWORD, "SMTP": "log"}


def call(cookie, export, **arguments):
    """Returns the reply's status, its value and its cookie."""
    connection = http.client.HTTPConnection("127.0.0.1", int(os.environ["PORT"]), timeout=60)
    headers = {"content-type": "application/json", "origin": os.environ["URL"], "cookie": cookie}
    body = json.dumps(arguments, ensure_ascii=False).encode()  # as a browser writes it
    connection.request("POST", f"/_calls/{export}", body, headers)
    reply = connection.getresponse()
    value = json.loads(reply.read())
    connection.close()
    return reply.status, value, reply.getheader("set-cookie", "").split(";")[0]


def wait_for(find):
    for _ in range(600):
        if found := find():
            return found
        time.sleep(0.05)
    raise SystemExit("gave up waiting:\n" + open("server.log").read()[-2000:])


def sign_in_engineer():
    try:
        return call("", "account/sign_in", email=SETTINGS["ADMIN_EMAIL"], password=PASSWORD)[2]
    except ConnectionError:
        return None


def join(name, email=None):
    details = {"name": name, "email": email or f"{name}@example.com", "password": PASSWORD}
    call("", "account/join", **details)
    mail = re.compile(re.escape(details["email"]) + r".*?\b(\w{4}-\w{4}-\w{4})\b", re.S)
    code = wait_for(lambda: mail.search(open("server.log").read()))[1]
    return call("", "account/join", **details, code=code)[2]


def ask(customer, text):
    block = ipaddress.ip_network(text)
    sent = {"first": int(block.network_address), "length": block.prefixlen}
    assert call(customer, "requests/send", block=sent, reason="Ours")[0] == 200


def network(entry):
    return ipaddress.ip_network((entry["block"]["first"], entry["block"]["length"]))


def race_round(engineer, customers, numbers):
    """Each of a pair asks for the same addresses, one as a /26 and the other as a /27."""
    base = int(ipaddress.ip_address("198.18.0.0"))
    for number in numbers:
        for index, customer in enumerate(customers):
            block = {"first": base + 64 * (index // 2 * BLOCKS_EACH + number), "length": 26 + index % 2}
            assert call(customer, "requests/send", block=block, reason="Load test")[0] == 200

    def approve(entry):
        return call(engineer, "decisions/approve", customer_id=entry["customer"]["id"], number=entry["number"])[0]

    waiting = call(engineer, "desk/overview")[1]["waiting"]
    fresh = sorted((entry for entry in waiting if entry["number"] - 1 in numbers), key=network)
    with ThreadPoolExecutor(8) as pool:
        statuses = list(pool.map(approve, fresh))
    assert statuses.count(200) == statuses.count(400) == len(fresh) // 2, statuses

    # The losers are declined, to make room under each customer's limit.
    for entry in call(engineer, "desk/overview")[1]["waiting"]:
        request = {"customer_id": entry["customer"]["id"], "number": entry["number"]}
        assert call(engineer, "decisions/decline", **request, note="Taken")[0] == 200


def refuse_and_set_aside(engineer, stranger, approved):
    for number in range(50):
        assert call(stranger, "requests/send", block={"first": number, "length": 32}, reason="Spam")[0] == 200
    stranger_id = call(engineer, "desk/overview")[1]["waiting"][0]["customer"]["id"]
    request = {"customer_id": stranger_id, "number": 1}

    secrets = [str(approved[0]), str(approved[-1])]
    near_misses = " ".join(f"xcustomer{index}@example.com" for index in range(CUSTOMERS))
    note = f"{secrets[0]} {secrets[1]} {near_misses}"[:500]
    started = time.monotonic()
    status, refusal, _ = call(engineer, "decisions/decline", **request, note=note)
    print(f"a note of {len(note)} characters was checked in {time.monotonic() - started:.3f} s")
    assert status == 400 and "@" not in refusal["message"], refusal
    assert all(secret in refusal["message"] for secret in secrets), refusal

    assert call(engineer, "people/set_disabled", id=stranger_id, is_disabled=True)[0] == 200
    assert call(engineer, "desk/overview")[1]["waiting"] == []
    assert call(engineer, "decisions/decline", **request, note=near_misses[:500])[0] == 200
    assert sum(person["set_aside"] for person in call(engineer, "people/list")[1]) == 49


def main():
    engineer = wait_for(sign_in_engineer)
    customers = [join(f"customer{index}") for index in range(CUSTOMERS)]
    for start in range(0, BLOCKS_EACH, 50):
        race_round(engineer, customers, range(start, start + 50))

    started = time.monotonic()
    approved = sorted(map(network, call(engineer, "desk/overview")[1]["approved"]))
    print(f"{len(approved)} blocks were read in {time.monotonic() - started:.3f} s")
    assert len(approved) == CUSTOMERS * BLOCKS_EACH // 2
    assert not any(one.overlaps(other) for one, other in zip(approved, approved[1:]))
    refuse_and_set_aside(engineer, join("stranger"), approved)


def with_server(scene):
    with open("server.log", "w") as log:
        server = subprocess.Popen([os.environ["PROGRAM"]], env=os.environ | SETTINGS, stdout=log, stderr=log)
        try:
            scene()
        finally:
            server.terminate()
            server.wait()


if __name__ == "__main__":
    with_server(main)
