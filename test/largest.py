#!/usr/bin/env python3
"""Puts the largest rounds that the app allows through the built server, and checks its sums."""
import http.client
import json
import os
import subprocess
import time
import uuid
from decimal import ROUND_HALF_UP, Decimal

PORT = int(os.environ["PORT"])
ADMIN = {"email": "admin@example.com", "password": "a-long-test-password"}
ROUNDS = 10
CORRECTIONS = 100
cookie = ""


def call(name, **arguments):
    global cookie
    connection = http.client.HTTPConnection("127.0.0.1", PORT, timeout=60)
    headers = {
        "Content-Type": "application/json",
        "Idempotency-Key": str(uuid.uuid4()),
        "Origin": f"http://127.0.0.1:{PORT}",
        "Cookie": cookie,
    }
    connection.request("POST", f"/_calls/{name}", json.dumps(arguments, ensure_ascii=False).encode(), headers)
    reply = connection.getresponse()
    body = reply.read()
    assert reply.status == 200, (name, reply.status, body[:300])
    cookie = reply.getheader("Set-Cookie", cookie).split(";")[0]
    return json.loads(body, parse_float=Decimal)


def sign_in():
    for _ in range(300):
        try:
            return call("account/sign_in", **ADMIN)
        except ConnectionError:
            time.sleep(0.1)
    raise SystemExit("the server didn't start")


def offer(number):
    """Each round shifts the destinations along and turns their order round, to be hard to match."""
    lines = [
        {
            "id": i,
            "destination": f"{'𝔸' * 76}{i:04}",
            "direction": "inbound" if i % 5 else "outbound",
            "minutes": 10_000_000_000 - 7 * i * number,
            "rate": (100_000_000 - 13 * i - number) / 1_000_000,
        }
        for i in range(20 * number, 20 * number + 500)
    ]
    if number % 2:
        lines.reverse()
    return {"made_by": "partner", "made_on": "2020-01-01", "note": "𝔸" * 2000, "lines": lines}


def net_value(lines):
    total = 0
    for line in lines:
        charge = (line["minutes"] * Decimal(str(line["rate"]))).quantize(Decimal("0.01"), ROUND_HALF_UP)
        total += charge if line["direction"] == "inbound" else -charge
    return total


def open_deal():
    details = {"partner": "P", "title": "T", "currency": "usd", "starts": "2020-01-01", "ends": "2020-12-31"}
    return call("deals/open", details=details)


def check_rounds():
    deal = open_deal()
    for number in range(1, ROUNDS + 1):
        version = call("overview/of_deal", id=deal, number=None, since=None)["version"]
        call("rounds/record", seen=version, offer=offer(number))

    # A correction is the largest request, since it has the round both as it was and as it is.
    call("rounds/correct", id=deal, number=ROUNDS, change={"was": offer(ROUNDS), "now": offer(99)})

    start = time.monotonic()
    rounds = call("overview/of_deal", id=deal, number=None, since=None)["rounds"]
    print(f"{ROUNDS} rounds of 500 lines were compared in {time.monotonic() - start:.2f} s")
    nets = [net_value(offer(number)["lines"]) for number in [*range(1, ROUNDS), 99]]
    assert [summary["net"] for summary in rounds] == nets
    for summary, before, after in zip(rounds[1:], nets, nets[1:]):
        assert summary["ground"]["partner_gave"] - summary["ground"]["we_gave"] == after - before


def with_rates_cut(times):
    first = offer(1)
    return {**first, "lines": [{**line, "rate": round(line["rate"] - times / 1000, 6)} for line in first["lines"]]}


def check_corrections():
    deal = open_deal()
    version = call("overview/of_deal", id=deal, number=None, since=None)["version"]
    call("rounds/record", seen=version, offer=with_rates_cut(0))
    for done in range(CORRECTIONS):
        call("rounds/correct", id=deal, number=1, change={"was": with_rates_cut(done), "now": with_rates_cut(done + 1)})

    start = time.monotonic()
    call("overview/of_deal", id=deal, number=None, since=None)
    entries = call("history/of_deal", id=deal)
    print(f"A deal with {CORRECTIONS} corrections of 500 lines was read in {time.monotonic() - start:.2f} s")

    # The deal's screen would be slow if the history came with any of their lines.
    assert len(json.dumps(entries, default=str)) < 500 * len(entries)
    corrections = [entry for entry in reversed(entries) if entry["has_terms"]]
    assert len(corrections) == CORRECTIONS
    for done in [0, CORRECTIONS - 1]:
        shown = json.loads(json.dumps(call("history/correction", id=deal, entry_id=corrections[done]["id"]), default=float))
        assert shown["was"] == with_rates_cut(done) and shown["now"] == with_rates_cut(done + 1)


settings = {**os.environ, "ADMIN_EMAIL": ADMIN["email"], "ADMIN_PASSWORD": ADMIN["password"]}
server = subprocess.Popen([os.environ["PROGRAM"]], env=settings)
try:
    sign_in()
    check_rounds()
    check_corrections()
finally:
    server.terminate()
    server.wait()
