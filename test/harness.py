"""What the scripts in this folder share: starting the built server, and calling it as the page would."""
import http.client
import ipaddress
import json
import os
import re
import subprocess
import time

PASSWORD = "a-long-password"
SETTINGS = {"ADMIN_EMAIL": "engineer@example.com", "ADMIN_PASSWORD": PASSWORD, "SMTP": "log"}


def with_server(scene):
    with open("server.log", "w") as log:
        server = subprocess.Popen([os.environ["PROGRAM"]], env=os.environ | SETTINGS, stdout=log, stderr=log)
        try:
            scene()
        finally:
            server.terminate()
            server.wait()


def call(cookie, export, **arguments):
    """Returns the reply's status, its value and its cookie."""
    connection = http.client.HTTPConnection("127.0.0.1", int(os.environ["PORT"]), timeout=60)
    headers = {"content-type": "application/json", "origin": os.environ["URL"], "cookie": cookie}
    body = json.dumps(arguments, ensure_ascii=False).encode()  # as a browser writes it
    connection.request("POST", f"/_calls/{export}", body, headers)
    reply = connection.getresponse()
    value = json.loads(reply.read())
    connection.close()
    return reply.status, value, reply.getheader("set-cookie", "").split(";")[0]


def wait_for(find):
    for _ in range(600):
        if found := find():
            return found
        time.sleep(0.05)
    raise SystemExit("gave up waiting:\n" + open("server.log").read()[-2000:])


def sign_in_engineer():
    try:
        return call("", "account/sign_in", email=SETTINGS["ADMIN_EMAIL"], password=PASSWORD)[2]
    except ConnectionError:
        return None


def join(name, email=None):
    details = {"name": name, "email": email or f"{name}@example.com", "password": PASSWORD}
    call("", "account/join", **details)
    mail = re.compile(re.escape(details["email"]) + r".*?\b(\w{4}-\w{4}-\w{4})\b", re.S)
    code = wait_for(lambda: mail.search(open("server.log").read()))[1]
    return call("", "account/join", **details, code=code)[2]


def ask(customer, text):
    block = ipaddress.ip_network(text)
    sent = {"first": int(block.network_address), "length": block.prefixlen}
    assert call(customer, "requests/send", block=sent, reason="Ours")[0] == 200


def network(entry):
    return ipaddress.ip_network((entry["block"]["first"], entry["block"]["length"]))
