#!/usr/bin/env python3
"""Logs a busy desk's calls through the built server, from many connections at once, and checks
the findings against its own count. To try another size, set CALLS."""
import http.client
import json
import os
import random
import subprocess
import tempfile
import time
import uuid
from concurrent.futures import ThreadPoolExecutor

CALLS = int(os.environ.get("CALLS", 20_000))
TRAITS, VALUES, CONNECTIONS = 10, 6, 16
LOGIN = {"email": "lead@example.com", "password": "a-long-password"}


class Client:
    def __init__(self, cookie=""):
        self.connection = http.client.HTTPConnection("127.0.0.1", int(os.environ["PORT"]), timeout=60)
        self.cookie = cookie

    def call(self, export, **arguments):
        headers = {
            "content-type": "application/json",
            "cookie": self.cookie,
            "idempotency-key": str(uuid.uuid4()),
        }
        self.connection.request("POST", f"/_calls/{export}", json.dumps(arguments), headers)
        reply = self.connection.getresponse()
        body = reply.read()
        assert reply.status < 300, (export, reply.status, body)
        self.cookie = reply.getheader("set-cookie", self.cookie).split(";")[0]
        return json.loads(body or "null")


def sign_in():
    for _ in range(300):
        try:
            lead = Client()
            lead.call("account/sign_in", **LOGIN)
            return lead
        except ConnectionRefusedError:
            time.sleep(0.1)
    raise SystemExit("The server didn't start.")


def add_traits(lead):
    """Returns the ids of each trait's values, by the trait's id."""
    traits = {}
    for number in range(TRAITS):
        trait = lead.call("lists/add", list="traits", name=f"Trait {number}")
        traits[trait] = [
            lead.call("lists/add", list={"values_of": trait}, name=f"Value {value}")
            for value in range(VALUES)
        ]
    return traits


def log(cookie, calls):
    agent = Client(cookie)
    for complaint, setup in calls:
        answers = [{"trait_id": trait, "value_id": value} for trait, value in setup.items()]
        agent.call("call_log/add", details={"complaint_id": complaint, "answers": answers, "note": ""})


def check(lead):
    restarts, other = (lead.call("lists/add", list="complaints", name=name) for name in ["Restarts", "Other"])
    traits = add_traits(lead)
    planted = {trait: traits[trait][0] for trait in [min(traits), max(traits)]}

    rng, calls = random.Random(1), []
    expected = {side: {"calls": 0, "hits": 0} for side in ["inside", "outside"]}
    for _ in range(CALLS):
        setup = {trait: rng.choice(values) for trait, values in traits.items() if rng.random() < 0.8}
        is_inside = planted.items() <= setup.items()
        is_hit = rng.random() < (0.5 if is_inside else 0.2)
        calls.append((restarts if is_hit else other, setup))
        if planted.keys() <= setup.keys():
            tally = expected["inside" if is_inside else "outside"]
            tally["calls"] += 1
            tally["hits"] += is_hit

    with ThreadPoolExecutor(CONNECTIONS) as pool:
        list(pool.map(lambda i: log(lead.cookie, calls[i::CONNECTIONS]), range(CONNECTIONS)))

    start = time.monotonic()
    report = Client(lead.cookie).call("findings/report", complaint_id=restarts, period="ever")
    print(f"The findings for {CALLS} calls took {time.monotonic() - start:.2f} s.")
    assert report["overall"]["calls"] == CALLS
    assert {it["trait_id"]: it["value_id"] for it in report["headline"]["conditions"]} == planted
    assert report["headline"]["contrast"] == expected


with tempfile.TemporaryDirectory() as folder:
    settings = {"DATA": f"{folder}/data", "ADMIN_EMAIL": LOGIN["email"], "ADMIN_PASSWORD": LOGIN["password"]}
    server = subprocess.Popen([os.environ["PROGRAM"]], env=os.environ | settings, stderr=subprocess.DEVNULL)
    try:
        check(sign_in())
    finally:
        server.kill()
        server.wait()
