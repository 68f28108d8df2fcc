#!/usr/bin/env python3
"""Starts the built server on data from when a domain's two spellings were two customers.

The build of commit ae11909 saved data/two_spellings.tar.gz, after these steps:
- The engineer entered 198.19.3.0/24 and .4.0/24 for noc@bücher.example, .6.0/24 for
  noc@straße.example, .7.0/24 for its xn-- spelling, .8.0/24 for noc@köln.example, .10.0/24 for
  noc@xn--mller-kva.example, and 192.0.2.0/24 for noc@acne.example. She revoked the first and last.
- Buch joined as noc@xn--bcher-kva.example, which is what Chromium sent, and asked for .4.0/25.
- Mueller joined as noc@müller.example, which is what other clients sent, and asked for .9.0/24.
- Someone joined as noc@acne.example.
"""
import os
import pathlib
import sys
import tarfile

sys.dont_write_bytecode = True
from harness import PASSWORD, call, network, sign_in_engineer, wait_for, with_server


def page_of(email):
    status, _, cookie = call("", "account/sign_in", email=email, password=PASSWORD)
    assert status == 200, email
    return [(it["number"], str(network(it)), it["status"]) for it in call(cookie, "requests/mine")[1]]


def outcome(engineer, line):
    return call(engineer, "entering/preview", text=line)[1][0]["outcome"]


def check():
    engineer = wait_for(sign_in_engineer)
    for email in ["noc@bücher.example", "noc@xn--bcher-kva.example"]:
        assert page_of(email) == [(2, "198.19.4.0/24", "approved"), (1, "198.19.4.0/25", "waiting")]
        assert outcome(engineer, f"198.19.3.0/24, {email}, Buch") == {"new": True}
    for email in ["noc@müller.example", "noc@xn--mller-kva.example"]:
        assert page_of(email) == [(2, "198.19.10.0/24", "approved"), (1, "198.19.9.0/24", "waiting")]
    assert page_of("noc@acne.example") == [(1, "192.0.2.0/24", "revoked")]

    holders = {str(network(it)): it["customer"] for it in call(engineer, "desk/routes")[1]}
    assert {block: (it["name"], it["is_unjoined"]) for block, it in holders.items()} == {
        "198.19.4.0/24": ("Buch", False),
        "198.19.6.0/24": ("Strasse", True),
        "198.19.7.0/24": ("Strasse", True),
        "198.19.8.0/24": ("Koeln", True),
        "198.19.10.0/24": ("Mueller", False),
    }, holders
    assert holders["198.19.6.0/24"]["id"] == holders["198.19.7.0/24"]["id"]
    for email in ["noc@köln.example", "noc@xn--kln-sna.example"]:
        assert outcome(engineer, f"198.19.8.0/25, {email}, Koeln") == {"new": False}
    assert len(call(engineer, "desk/history")[1]) == 7


os.environ["DATA"] = os.path.abspath("old-data")
os.mkdir("old-data", 0o700)
with tarfile.open(pathlib.Path(__file__).parent / "data/two_spellings.tar.gz") as saved:
    for file in saved:
        pathlib.Path("old-data", file.name).write_bytes(saved.extractfile(file).read())

for _ in range(2):
    with_server(check)
