#!/usr/bin/env python3
"""Logs a busy desk's calls through the built server, from many connections at once, and checks
the findings and a known issue against its own count, that the largest download is whole, and that
no large request holds the server up. To try another size, set CALLS."""
import csv
import http.client
import io
import json
import os
import random
import subprocess
import tempfile
import time
import uuid
from concurrent.futures import ThreadPoolExecutor
from fractions import Fraction
from math import comb

CALLS = int(os.environ.get("CALLS", 20_000))
TRAITS, VALUES, CONNECTIONS = 10, 6, 16
LOGIN = {"email": "lead@example.com", "password": "a-long-password"}
QUERY = {"search": "", "filter": "", "sort": "", "page": 1, "page_size": 25}


class Client:
    def __init__(self, cookie=""):
        self.connection = http.client.HTTPConnection("127.0.0.1", int(os.environ["PORT"]), timeout=60)
        self.cookie = cookie

    def post(self, export, arguments):
        headers = {
            "content-type": "application/json",
            "cookie": self.cookie,
            "idempotency-key": str(uuid.uuid4()),
        }
        self.connection.request("POST", f"/_calls/{export}", json.dumps(arguments), headers)
        reply = self.connection.getresponse()
        return reply, reply.read()

    def call(self, export, **arguments):
        reply, body = self.post(export, arguments)
        assert reply.status < 300, (export, reply.status, body)
        self.cookie = reply.getheader("set-cookie", self.cookie).split(";")[0]
        return json.loads(body or "null")


def sign_in():
    for _ in range(300):
        try:
            lead = Client()
            lead.call("account/sign_in", **LOGIN)
            return lead
        except ConnectionRefusedError:
            time.sleep(0.1)
    raise SystemExit("The server didn't start.")


def add_traits(lead):
    """Returns the ids of each trait's values, by the trait's id."""
    traits = {}
    for number in range(TRAITS):
        trait = lead.call("lists/add", list="traits", name=f"Trait {number}")
        traits[trait] = [
            lead.call("lists/add", list={"values_of": trait}, name=f"Value {value}")
            for value in range(VALUES)
        ]
    return traits


def log(cookie, calls, note=""):
    agent = Client(cookie)
    for complaint, setup in calls:
        answers = [{"trait_id": trait, "value_id": value} for trait, value in setup.items()]
        agent.call("call_log/add", details={"complaint_id": complaint, "answers": answers, "note": note})


def exact_chance(inside, outside):
    """Counts the deals that put at least this many hits inside, in whole numbers."""
    size, total, hits = inside["calls"], inside["calls"] + outside["calls"], inside["hits"] + outside["hits"]
    deals, ways = 0, comb(hits, inside["hits"]) * comb(total - hits, size - inside["hits"])
    for dealt in range(inside["hits"], min(size, hits) + 1):
        deals += ways
        ways = ways * (hits - dealt) * (size - dealt) // ((dealt + 1) * (total - hits - size + dealt + 1))
    return Fraction(deals, comb(total, size))


def check_ratings(report):
    findings = report["pairs"] + report["singles"]
    for finding in findings:
        inside, rivals = finding["contrast"]["inside"], [finding["contrast"]["outside"]]
        for half in finding["halves"]:
            rivals.append({name: half["on_same_calls"]["inside"][name] - inside[name] for name in inside})

        chance = max(exact_chance(inside, rival) for rival in rivals)
        is_strong = chance * report["comparison_count"] <= Fraction(5, 100)
        assert finding["evidence"] == ("strong" if is_strong else "possible" if chance <= Fraction(1, 100) else "weak")

    assert {finding["evidence"] for finding in findings} == {"strong", "possible", "weak"}


def check(lead):
    restarts, other = (lead.call("lists/add", list="complaints", name=name) for name in ["Restarts", "Other"])
    traits = add_traits(lead)
    planted = {trait: traits[trait][0] for trait in [min(traits), max(traits)]}

    rng, calls = random.Random(1), []
    expected = {side: {"calls": 0, "hits": 0} for side in ["inside", "outside"]}
    for _ in range(CALLS):
        setup = {trait: rng.choice(values) for trait, values in traits.items() if rng.random() < 0.8}
        is_inside = planted.items() <= setup.items()

        # Each trait's last value has a slight effect, so that the ratings are near their thresholds.
        nudge = sum(0.005 * at for at, trait in enumerate(traits) if setup.get(trait) == traits[trait][-1])
        is_hit = rng.random() < (0.5 if is_inside else 0.2) + nudge
        calls.append((restarts if is_hit else other, setup))
        if planted.keys() <= setup.keys():
            tally = expected["inside" if is_inside else "outside"]
            tally["calls"] += 1
            tally["hits"] += is_hit

    with ThreadPoolExecutor(CONNECTIONS) as pool:
        list(pool.map(lambda i: log(lead.cookie, calls[i::CONNECTIONS]), range(CONNECTIONS)))

    start = time.monotonic()
    report = Client(lead.cookie).call("findings/report", complaint_id=restarts, period="ever")
    print(f"The findings for {CALLS} calls took {time.monotonic() - start:.2f} s.")
    assert report["overall"]["calls"] == CALLS
    assert {it["trait_id"]: it["value_id"] for it in report["headline"]["conditions"]} == planted
    assert report["headline"]["contrast"] == expected
    check_ratings(report)
    check_issue(Client(lead.cookie), report, calls, planted)


def check_issue(lead, before, calls, planted):
    """Records the headline, and looks past it."""
    complaint, headline = before["chosen"]["id"], before["headline"]
    description = {"name": "n" * 60, "advice": "a" * 1000}
    lead.call("issues/record", complaint_id=complaint, conditions=headline["conditions"], description=description)
    clear = [about for about, setup in calls if any(trait in setup and setup[trait] != planted[trait] for trait in planted)]

    report = lead.call("findings/report", complaint_id=complaint, period="ever")
    assert report["overall"] == {"calls": len(clear), "hits": clear.count(complaint)}
    assert all(it["conditions"] != headline["conditions"] for it in report["pairs"])
    included = lead.call("findings/report", complaint_id=complaint, period="ever", include_issues=True)
    assert included | {"set_aside": None} == before | {"set_aside": None}

    [tracked] = lead.call("tracking/overview")
    assert tracked["figures"]["set_aside"] == report["set_aside"]["calls"] == CALLS - len(clear)
    assert tracked["figures"]["before"] == headline["contrast"]
    assert tracked["figures"]["weeks"] == [0] * 7 + [headline["contrast"]["inside"]["hits"]]


def check_largest_download(lead):
    """Downloads 10,000 calls whose names and notes are as long as they can be, in four-byte letters."""
    name, note = "𠮷" * 60, '"𠮷,\n-' + "𠮷" * 995
    complaint = lead.call("lists/add", list="complaints", name=name)
    setup = {it["id"]: lead.call("lists/add", list={"values_of": it["id"]}, name=name) for it in lead.call("lists/all")["traits"]}
    query = QUERY | {"filter": f"complaint:{complaint}"}

    def expect_whole_file():
        text = Client(lead.cookie).call("call_sheet/download", query=query)
        assert text.startswith("\ufeffCall,")
        rows = list(csv.reader(io.StringIO(text, newline=""), strict=True))[1:]
        assert [int(row[0]) for row in rows] == list(range(CALLS + len(rows), CALLS, -1))
        assert all(row[3:] == [name] * (1 + TRAITS) + [note] for row in rows)
        return len(rows)

    # A file that's made while others are logging has no gaps either.
    with ThreadPoolExecutor(CONNECTIONS) as pool:
        logging = [pool.submit(log, lead.cookie, [(complaint, setup)] * (10_000 // CONNECTIONS), note) for _ in range(CONNECTIONS)]
        while not all(it.done() for it in logging):
            expect_whole_file()

    start = time.monotonic()
    assert expect_whole_file() == 10_000
    print(f"Downloading and reading the largest file took {time.monotonic() - start:.2f} s.")

    log(lead.cookie, [(complaint, {})])
    reply, body = Client(lead.cookie).post("call_sheet/download", {"query": query})
    assert 400 <= reply.status < 500 and b"narrow the search" in body, (reply.status, body[:200])


def swollen(value):
    """Yields a copy for each text or list in the value, with that one as large as a request may be."""
    if isinstance(value, dict):
        for name, part in value.items():
            yield from (value | {name: large} for large in swollen(part))
    elif isinstance(value, list):
        yield [{"trait_id": 1000 + i, "value_id": None} for i in range(40_000)]
    elif isinstance(value, str):
        for item in ["w{} ", "w{},", "w{}:1,", "complaint:{},", "agent:{},"]:
            yield "".join(item.format(i) for i in range(100_000))


def check_large_requests(lead):
    """Tries each export that an agent can send a text or a list to."""
    number = lead.call("call_log/add", details={"complaint_id": 1, "answers": [], "note": ""})
    details = lead.call("call_log/one", number=number)["details"]
    name = lead.call("account/me")["name"]
    requests = {
        "call_search/list": {"query": QUERY},
        "call_sheet/download": {"query": QUERY | {"search": "zebra"}},
        "call_log/add": {"details": details},
        "call_log/update": {"number": number, "change": {"was": details, "now": details}},
        "call_log/delete": {"number": number, "seen": details},
        "account/rename": {"name": {"was": name, "now": name}},
    }
    for export, arguments in requests.items():
        for large in swollen(arguments):
            start = time.monotonic()
            reply, _ = Client(lead.cookie).post(export, large)
            seconds = time.monotonic() - start
            assert reply.status < 500 and reply.status != 413 and seconds < 2, (export, reply.status, seconds)

        lead.call(export, **arguments)  # It was well formed, so the large ones were really read.


with tempfile.TemporaryDirectory() as folder:
    settings = {"DATA": f"{folder}/data", "ADMIN_EMAIL": LOGIN["email"], "ADMIN_PASSWORD": LOGIN["password"]}
    server = subprocess.Popen([os.environ["PROGRAM"]], env=os.environ | settings, stderr=subprocess.DEVNULL)
    try:
        lead = sign_in()
        check(lead)
        check_largest_download(Client(lead.cookie))
        check_large_requests(Client(lead.cookie))
    finally:
        server.kill()
        server.wait()
