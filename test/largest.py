#!/usr/bin/env python3
"""Puts the largest rounds and costs that the app allows through the built server, and checks its sums."""
import http.client
import json
import os
import re
import subprocess
import time
import uuid
from decimal import ROUND_HALF_UP, Decimal

PORT = int(os.environ["PORT"])
ADMIN = {"email": "admin@example.com", "password": "a-long-test-password"}
ROUNDS = 10
CORRECTIONS = 100
COST_CHANGES = 100
DEALS = 150
cookie = ""


def encode(arguments):
    """A Decimal keeps every digit, since a float would lose the largest margins' cents."""
    text = json.dumps(arguments, ensure_ascii=False, default=lambda number: f"<{number:f}>")
    return re.sub(r'"<([-.0-9]+)>"', r"\1", text).encode()


def call(name, status=200, **arguments):
    global cookie
    connection = http.client.HTTPConnection("127.0.0.1", PORT, timeout=60)
    headers = {
        "Content-Type": "application/json",
        "Idempotency-Key": str(uuid.uuid4()),
        "Origin": f"http://127.0.0.1:{PORT}",
        "Cookie": cookie,
    }
    connection.request("POST", f"/_calls/{name}", encode(arguments), headers)
    reply = connection.getresponse()
    body = reply.read()
    assert reply.status == status, (name, reply.status, body[:300])
    cookie = reply.getheader("Set-Cookie", cookie).split(";")[0]
    return json.loads(body, parse_float=Decimal)


def sign_in():
    for _ in range(300):
        try:
            return call("account/sign_in", **ADMIN)
        except ConnectionError:
            time.sleep(0.1)
    raise SystemExit("the server didn't start")


def longest_name(i):
    return "𝔸" * 76 + "".join("𝟎𝟏𝟐𝟑𝟒𝟓𝟔𝟕𝟖𝟗"[int(digit)] for digit in f"{i:04}")


def usual_name(i):
    return f"Côte d'Ivoire - Mobile {i}"


def direction(i):
    return "inbound" if i % 5 else "outbound"


def offer(number, name=longest_name):
    """Each round shifts the destinations along and turns their order round, to be hard to match."""
    lines = [
        {
            "id": i,
            "destination": name(i),
            "direction": direction(i),
            "minutes": 10_000_000_000 - 7 * i * number,
            "rate": (100_000_000 - 13 * i - number) / 1_000_000,
        }
        for i in range(20 * number, 20 * number + 500)
    ]
    if number % 2:
        lines.reverse()
    return {"made_by": "partner", "made_on": "2020-01-01", "note": "𝔸" * 2000, "lines": lines}


def net_value(lines):
    total = 0
    for line in lines:
        charge = (line["minutes"] * Decimal(str(line["rate"]))).quantize(Decimal("0.01"), ROUND_HALF_UP)
        total += charge if line["direction"] == "inbound" else -charge
    return total


def open_deal(currency="usd"):
    details = {"partner": "P", "title": "T", "currency": currency, "starts": "2020-01-01", "ends": "2020-12-31"}
    return call("deals/open", details=details)


def check_rounds():
    deal = open_deal()
    for number in range(1, ROUNDS + 1):
        version = call("overview/of_deal", id=deal, number=None, since=None)["version"]
        call("rounds/record", seen=version, offer=offer(number))

    # A correction is the largest request, since it has the round both as it was and as it is.
    call("rounds/correct", id=deal, number=ROUNDS, change={"was": offer(ROUNDS), "now": offer(99)})

    start = time.monotonic()
    rounds = call("overview/of_deal", id=deal, number=None, since=None)["rounds"]
    print(f"{ROUNDS} rounds of 500 lines were compared in {time.monotonic() - start:.2f} s")
    nets = [net_value(offer(number)["lines"]) for number in [*range(1, ROUNDS), 99]]
    assert [summary["net"] for summary in rounds] == nets
    for summary, before, after in zip(rounds[1:], nets, nets[1:]):
        assert summary["ground"]["partner_gave"] - summary["ground"]["we_gave"] == after - before


def with_rates_cut(times):
    first = offer(1)
    return {**first, "lines": [{**line, "rate": round(line["rate"] - times / 1000, 6)} for line in first["lines"]]}


def check_corrections():
    deal = open_deal()
    version = call("overview/of_deal", id=deal, number=None, since=None)["version"]
    call("rounds/record", seen=version, offer=with_rates_cut(0))
    for done in range(CORRECTIONS):
        call("rounds/correct", id=deal, number=1, change={"was": with_rates_cut(done), "now": with_rates_cut(done + 1)})

    start = time.monotonic()
    call("overview/of_deal", id=deal, number=None, since=None)
    entries = call("history/of_deal", id=deal)
    print(f"A deal with {CORRECTIONS} corrections of 500 lines was read in {time.monotonic() - start:.2f} s")

    # The deal's screen would be slow if the history came with any of their lines.
    assert len(json.dumps(entries, default=str)) < 500 * len(entries)
    corrections = [entry for entry in reversed(entries) if entry["has_terms"]]
    assert len(corrections) == CORRECTIONS
    for done in [0, CORRECTIONS - 1]:
        shown = json.loads(json.dumps(call("history/correction", id=deal, entry_id=corrections[done]["id"]), default=float))
        assert shown["was"] == with_rates_cut(done) and shown["now"] == with_rates_cut(done + 1)


def cost(i, times):
    return (50_000_000 + 7 * i + times) / 1_000_000 if times else None


def change_costs(deal, times, name, currency="usd"):
    changes = [{"destination": name(i), "direction": direction(i), "was": cost(i, times - 1), "now": cost(i, times)} for i in range(2000)]
    call("costing/save", id=deal, currency=currency, changes=changes)


def costed_deal(rounds, name, currency="usd"):
    deal = open_deal(currency)
    for number in range(1, rounds + 1):
        version = {"deal_id": deal, "round": number - 1, "revision": number - 1}
        call("rounds/record", seen=version, offer=offer(number, name))
    change_costs(deal, 1, name, currency)
    return deal


def margin(number, times):
    lines = offer(number)["lines"]
    return net_value(lines) - net_value([{**line, "rate": cost(line["id"], times)} for line in lines])


def check_costs():
    deal = costed_deal(20, longest_name)
    for times in range(2, COST_CHANGES + 2):
        change_costs(deal, times, longest_name)

    start = time.monotonic()
    rounds = call("overview/of_deal", id=deal, number=None, since=None)["rounds"]
    entries = call("history/of_deal", id=deal)
    print(f"A deal with 20 rounds and {COST_CHANGES} changes of 2,000 costs was read in {time.monotonic() - start:.2f} s")
    margins = [margin(number, COST_CHANGES + 1) for number in range(1, 21)]
    assert [summary["margin"] for summary in rounds] == margins
    for summary, before, after in zip(rounds[1:], margins, margins[1:]):
        assert summary["ground_by_margin"]["partner_gave"] - summary["ground_by_margin"]["we_gave"] == after - before

    # The deal's screen would be slow if the history came with the costs.
    assert len(json.dumps(entries, default=str)) < 500 * len(entries)
    shown = call("history/cost_change", id=deal, entry_id=entries[COST_CHANGES - 1]["id"])
    assert (shown["was"]["margin"], shown["now"]["margin"]) == (margin(20, 1), margin(20, 2))
    assert sorted((it["destination"], float(it["was"]), float(it["now"])) for it in shown["costs"]) == [
        (longest_name(i), cost(i, 1), cost(i, 2)) for i in range(2000)
    ]
    assert len(call("costing/of_deal", id=deal)["costs"]) == 2000


def check_book():
    deals = {costed_deal(2, usual_name) for _ in range(DEALS)}
    start = time.monotonic()
    listed = call("deals/list")
    print(f"A book of {DEALS} deals with 2,000 costs each was read in {time.monotonic() - start:.2f} s")
    assert [deal["latest"]["margin"] for deal in listed if deal["id"] in deals] == [margin(2, 1)] * DEALS


def check_repricing(name, currency):
    """Each deal's last line has the cost, so that every search for it goes the whole way."""
    deals = {costed_deal(1, name, currency) for _ in range(DEALS)}
    line = offer(1, name)["lines"][-1]
    route = {"destination": line["destination"], "direction": line["direction"]}
    source = open_deal(currency)
    call("costing/save", id=source, currency=currency, changes=[{**route, "was": None, "now": cost(line["id"], 2)}])

    start = time.monotonic()
    shown = call("repricing/preview", id=source, **route)
    listed = time.monotonic()
    assert call("repricing/confirm", seen=shown) == DEALS
    print(f"With {name.__name__}, {DEALS} deals were listed in {listed - start:.2f} s, and repriced in {time.monotonic() - listed:.2f} s")

    new_margin = margin(1, 1) + net_value([{**line, "rate": cost(line["id"], 1)}]) - net_value([{**line, "rate": cost(line["id"], 2)}])
    assert {deal["id"]: (deal["margin"], deal["new_margin"]) for deal in shown["deals"]} == dict.fromkeys(deals, (margin(1, 1), new_margin))
    for deal in deals:
        assert call("overview/of_deal", id=deal, number=None, since=None)["rounds"][0]["margin"] == new_margin
    return source, route


def check_limit(source, route, currency):
    """The book already has 150 of the largest deals, and 65 more put a use over the limit."""
    for _ in range(65):
        costed_deal(1, longest_name, currency)
    saved = call("costing/of_deal", id=source)["costs"][0]["rate"]
    call("costing/save", id=source, currency=currency, changes=[{**route, "was": saved, "now": 1}])
    shown = call("repricing/preview", id=source, **route)
    assert len(shown["deals"]) == DEALS + 65

    start = time.monotonic()
    refusal = call("repricing/confirm", status=413, seen=shown)
    print(f"A use in {DEALS + 65} of the largest deals was refused in {time.monotonic() - start:.2f} s")
    assert "too large" in refusal["message"]  # The store's own words would mean that it came late.
    assert call("repricing/preview", id=source, **route) == shown


settings = {**os.environ, "ADMIN_EMAIL": ADMIN["email"], "ADMIN_PASSWORD": ADMIN["password"]}
server = subprocess.Popen([os.environ["PROGRAM"]], env=settings)
try:
    sign_in()
    check_rounds()
    check_corrections()
    check_costs()
    check_book()
    check_repricing(usual_name, "eur")
    check_limit(*check_repricing(longest_name, "gbp"), "gbp")
finally:
    server.terminate()
    server.wait()
