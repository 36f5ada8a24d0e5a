#!/usr/bin/env python3
"""Fills the built server with 1,000 random posts, and checks every price, rank and flag on the
board against Python's own exact fractions."""
import datetime
import json
import os
import random
import subprocess
import tempfile
import time
import urllib.error
import urllib.request
import uuid
from fractions import Fraction

POST_COUNT = 1000
RATES = {"usd": "1", "brl": "5.432109", "pyg": "7912.35"}  # The yuan has no rate.
UNITS = {"sack": "60", "ton": "1000", "bushel": "27.2155422"}
PLACES = ["Sorriso", "Sinop", "Santos", "Rio Verde"]
FREIGHT = {
    ("Sorriso", "Santos"): {"amount": 478.53, "currency": "brl", "unit": "ton"},
    ("Santos", "Sorriso"): {"amount": 11.07, "currency": "brl", "unit": "sack"},
    ("Sinop", "Santos"): {"amount": 2.5125, "currency": "usd", "unit": "bushel"},
    ("Sinop", "Sorriso"): {"amount": 61, "currency": "cny", "unit": "ton"},
}
browser = urllib.request.build_opener(
    urllib.request.ProxyHandler({}), urllib.request.HTTPCookieProcessor()
)


def call(export, **arguments):
    headers = {"Content-Type": "application/json", "Idempotency-Key": str(uuid.uuid4())}
    address = f"{os.environ['URL']}/_calls/{export}"
    request = urllib.request.Request(address, json.dumps(arguments).encode(), headers)
    try:
        return json.loads(browser.open(request, timeout=60).read() or "null")
    except urllib.error.HTTPError as refusal:
        raise SystemExit(f"{export} got {refusal.code}: {refusal.read()}")


def convert(quote, terms):
    """Raises KeyError if a rate is missing, as the next two functions do."""
    per_kilogram = Fraction(str(quote["amount"])) / Fraction(UNITS[quote["unit"]])
    if quote["currency"] != terms["currency"]:
        per_kilogram *= Fraction(RATES[terms["currency"]]) / Fraction(RATES[quote["currency"]])
    return per_kilogram * Fraction(UNITS[terms["unit"]])


def restate(ticket, terms):
    price = convert(ticket["price"], terms)
    inward, outward = (ticket["place"], terms["place"]), (terms["place"], ticket["place"])
    if inward == outward:
        return price
    if outward in FREIGHT and (ticket["side"] == "bid" or inward not in FREIGHT):
        return price - convert(FREIGHT[outward], terms)
    return price + convert(FREIGHT[inward], terms)


def covers(bid, offer):
    """This works in the offer's terms, where the server works in the bid's."""
    terms, route = offer["price"], (offer["place"], bid["place"])
    freight = 0 if route[0] == route[1] else convert(FREIGHT[route], terms)
    return convert(bid["price"], terms) - freight >= convert(offer["price"], terms)


def if_known(function, *arguments):
    try:
        return function(*arguments)
    except KeyError:
        return None


def rounded(value, unit):
    scale = 10_000 if unit == "bushel" else 100
    size = Fraction(int(abs(value) * scale + Fraction(1, 2)), scale)
    return size if value >= 0 else -size


def random_ticket(now):
    currency, unit = random.choice([*RATES, "cny"]), random.choice(list(UNITS))
    amount = random.uniform(0.3, 0.5) * float(UNITS[unit]) * float(RATES.get(currency, 7))
    return {
        "side": random.choice(["bid", "offer"]),
        "month": f"{now.year + 1}-0{random.randint(1, 4)}",
        "place": random.choice(PLACES),
        "price": {"amount": round(amount, 4), "currency": currency, "unit": unit},
        "expires_at": (now + datetime.timedelta(hours=1)).isoformat(),
    }


def open_desk():
    call("account/sign_in", email="head@example.com", password="a-long-password")
    call("catalog/add_usual_units")
    for place in PLACES:
        call("catalog/add_place", name=place)
    for currency in ["brl", "pyg"]:
        change = {"was": None, "now": float(RATES[currency])}
        call("rates/set_exchange_rate", currency=currency, change=change)
    for (origin, destination), cost in FREIGHT.items():
        call("freight/add", route={"origin": origin, "destination": destination}, cost=cost)


def count_meetings(tickets):
    counts = dict.fromkeys(tickets, 0)
    for bid_id, bid in tickets.items():
        for offer_id, offer in tickets.items():
            is_pair = (bid["side"], offer["side"], bid["month"]) == ("bid", "offer", offer["month"])
            if is_pair and if_known(covers, bid, offer):
                counts[bid_id] += 1
                counts[offer_id] += 1
    return counts


def check_side(listings, tickets, terms, is_bids):
    values = [if_known(restate, tickets[listing["id"]], terms) for listing in listings]
    known = sorted((value for value in values if value is not None), reverse=is_bids)
    assert values[: len(known)] == known, "the best price isn't first"
    for listing, value in zip(listings, values):
        if value is None:
            assert "unconverted" in listing["figure"], listing
        else:
            digits = listing["figure"]["converted"].split()[1].replace(",", "").replace("−", "-")
            assert Fraction(digits) == rounded(value, terms["unit"]), (listing, value)


def check_board(tickets, meetings, terms):
    call("reading/choose", terms=terms)
    started = time.monotonic()
    books = call("board/current")["books"]
    print(f"{terms}: {time.monotonic() - started:.3f} s")
    listings = [listing for book in books for listing in book["bids"] + book["offers"]]
    assert {listing["id"]: listing["meets"] for listing in listings} == meetings
    for book in books:
        check_side(book["bids"], tickets, terms, is_bids=True)
        check_side(book["offers"], tickets, terms, is_bids=False)


def wait_for_server():
    for _ in range(300):
        try:
            return browser.open(f"{os.environ['URL']}/healthz", timeout=5)
        except OSError:
            time.sleep(0.1)
    raise SystemExit("the server didn't start")


def main():
    wait_for_server()
    open_desk()
    random.seed(1)
    now = datetime.datetime.now(datetime.timezone.utc)
    drawn = [random_ticket(now) for _ in range(POST_COUNT)]
    tickets = {call("posts/add", ticket=ticket): ticket for ticket in drawn}
    meetings = count_meetings(tickets)
    assert any(meetings.values())
    for currency, unit, place in [
        ("brl", "sack", "Sorriso"),
        ("usd", "ton", "Santos"),
        ("pyg", "bushel", "Sinop"),
        ("cny", "ton", "Sorriso"),
    ]:
        check_board(tickets, meetings, {"currency": currency, "unit": unit, "place": place})


with tempfile.TemporaryDirectory() as data:
    settings = {"DATA": data, "ADMIN_EMAIL": "head@example.com", "ADMIN_PASSWORD": "a-long-password"}
    with subprocess.Popen(
        [os.environ["PROGRAM"]], env={**os.environ, **settings}, stderr=subprocess.DEVNULL
    ) as server:
        try:
            main()
        finally:
            server.terminate()
