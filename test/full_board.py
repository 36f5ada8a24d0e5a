#!/usr/bin/env python3
"""Has ten traders fill the built server with 1,000 live posts, among others that were withdrawn,
repriced or left to expire. Checks each price, reason, rank, flag and mark on the board against
Python's exact fractions, and the desk head's list of pairs, and a sample of sheets and previews,
with the ticket that each sheet offers at its price.
Each of its four months has its own mix of premiums and freight costs."""
import datetime
import functools
import heapq
import json
import math
import os
import random
import re
import subprocess
import tempfile
import time
import urllib.error
import urllib.request
import uuid
from collections import Counter
from fractions import Fraction
from pathlib import Path

POST_COUNT = 1000
TRADERS = [f"trader{number}" for number in range(10)]
TRADERS_TERMS = {"currency": "usd", "unit": "ton", "place": "Santos"}
ENDED_COUNT = 40  # for each way that a post can end
SPOTS = {"usd": "1", "brl": "5.432109", "pyg": "7912.35"}  # The yuan has no spot.
MONTHS = [f"{datetime.date.today().year + 1}-0{number}" for number in range(1, 5)]
PREMIUMS = {
    "brl": {MONTHS[1]: "0.217891", MONTHS[2]: "-0.4", MONTHS[3]: "0"},
    "pyg": {MONTHS[0]: "0", MONTHS[1]: "-112.5"},
    "cny": {MONTHS[1]: "7.1"},
}
FALLBACKS = {"brl": "use_spot", "pyg": "no_rate", "cny": "use_spot"}
UNITS = {"sack": "60", "ton": "1000", "bushel": "27.2155422"}
PLACES = ["Sorriso", "Sinop", "Santos", "Rio Verde", "Cascavel"]
FREIGHT = {
    ("Sorriso", "Santos"): {"amount": 478.53, "currency": "brl", "unit": "ton"},
    ("Santos", "Sorriso"): {"amount": 11.07, "currency": "brl", "unit": "sack"},
    ("Sinop", "Santos"): {"amount": 2.5125, "currency": "usd", "unit": "bushel"},
    ("Sinop", "Sorriso"): {"amount": 61, "currency": "cny", "unit": "ton"},
    ("Cascavel", "Santos"): {"amount": 38, "currency": "usd", "unit": "ton"},
}
MONTH_FREIGHT = {
    ("Sorriso", "Santos"): {
        MONTHS[1]: {"amount": 31.0625, "currency": "brl", "unit": "sack"},
        MONTHS[2]: {"amount": 650_000, "currency": "pyg", "unit": "ton"},
    },
    ("Santos", "Sorriso"): {MONTHS[3]: {"amount": 0, "currency": "usd", "unit": "ton"}},
    ("Sinop", "Sorriso"): {MONTHS[0]: {"amount": 9.5, "currency": "usd", "unit": "ton"}},
}
browsers = {
    name: urllib.request.build_opener(
        urllib.request.ProxyHandler({}), urllib.request.HTTPCookieProcessor()
    )
    for name in ["head", *TRADERS]
}


def call(export, by="head", **arguments):
    headers = {"Content-Type": "application/json", "Idempotency-Key": str(uuid.uuid4())}
    address = f"{os.environ['URL']}/_calls/{export}"
    request = urllib.request.Request(address, json.dumps(arguments).encode(), headers)
    try:
        return json.loads(browsers[by].open(request, timeout=60).read() or "null")
    except urllib.error.HTTPError as refusal:
        raise SystemExit(f"{export} got {refusal.code}: {refusal.read()}")


@functools.cache
def rates_in(month):
    rates = {"usd": Fraction(1)}
    for currency in ["brl", "pyg"]:
        if month in PREMIUMS[currency] or FALLBACKS[currency] == "use_spot":
            rates[currency] = Fraction(SPOTS[currency]) + Fraction(PREMIUMS[currency].get(month, 0))
    return rates


def freight_in(month, route):
    return MONTH_FREIGHT.get(route, {}).get(month, FREIGHT[route])


def convert(quote, terms, month):
    """Raises KeyError if a rate is missing, as restate and margin do."""
    per_kilogram = Fraction(str(quote["amount"])) / Fraction(UNITS[quote["unit"]])
    if quote["currency"] != terms["currency"]:
        per_kilogram *= rates_in(month)[terms["currency"]] / rates_in(month)[quote["currency"]]
    return per_kilogram * Fraction(UNITS[terms["unit"]])


def lacked_rates(quotes, terms, month):
    """Returns the wording of each rate that it would take to put these quotes in these terms."""
    when = datetime.datetime.strptime(month, "%Y-%m").strftime(" for %B %Y")
    return [
        f"No {currency.upper()} exchange rate{when if currency in SPOTS else ''}"
        for quote in quotes
        if quote["currency"] != terms["currency"]
        for currency in [terms["currency"], quote["currency"]]
        if currency not in rates_in(month)
    ]


def route_for(ticket, terms):
    inward, outward = (ticket["place"], terms["place"]), (terms["place"], ticket["place"])
    is_outward = outward in FREIGHT and (ticket["side"] == "bid" or inward not in FREIGHT)
    return outward if is_outward else inward


def restate(ticket, terms):
    price = convert(ticket["price"], terms, ticket["month"])
    if ticket["place"] == terms["place"]:
        return price
    route = route_for(ticket, terms)
    freight = convert(freight_in(ticket["month"], route), terms, ticket["month"])
    return price + freight if route[0] == ticket["place"] else price - freight


def reasons(ticket, terms):
    """Returns each figure that this post lacks. The board may name any one of them."""
    quotes, found = [ticket["price"]], set()
    if ticket["place"] != terms["place"]:
        route = route_for(ticket, terms)
        if route in FREIGHT:
            quotes.append(freight_in(ticket["month"], route))
        else:
            found.add(f"No freight between {min(route)} and {max(route)}")
    return found | set(lacked_rates(quotes, terms, ticket["month"]))


def margin(bid, offer):
    """In dollars per kilogram, unless its currency has no rate. This works in the offer's terms,
    where the server works in the bid's."""
    terms, route, month = offer["price"], (offer["place"], bid["place"]), bid["month"]
    freight = 0 if route[0] == route[1] else convert(freight_in(month, route), terms, month)
    left = convert(bid["price"], terms, month) - freight - convert(offer["price"], terms, month)
    return left / Fraction(UNITS[terms["unit"]]) / rates_in(month).get(terms["currency"], 1)


def if_known(function, *arguments):
    try:
        return function(*arguments)
    except KeyError:
        return None


def rounded(value, unit):
    scale = 10_000 if unit == "bushel" else 100
    size = Fraction(int(abs(value) * scale + Fraction(1, 2)), scale)
    return size if value >= 0 else -size


def random_ticket(seconds=3600):
    now = datetime.datetime.now(datetime.timezone.utc)
    currency, unit = random.choice([*SPOTS, "cny"]), random.choice(list(UNITS))
    amount = random.uniform(0.3, 0.5) * float(UNITS[unit]) * float(SPOTS.get(currency, 7))
    return {
        "side": random.choice(["bid", "offer"]),
        "month": random.choice(MONTHS),
        "place": random.choice(PLACES),
        "price": {"amount": round(amount, 4), "currency": currency, "unit": unit},
        "expires_at": (now + datetime.timedelta(seconds=seconds)).isoformat(),
    }


def open_desk():
    call("account/sign_in", email="head@example.com", password="a-long-password")
    call("catalog/add_usual_units")
    for place in PLACES:
        call("catalog/add_place", name=place)
    for currency in ["brl", "pyg"]:
        change = {"was": None, "now": float(SPOTS[currency])}
        call("rates/set_exchange_rate", currency=currency, change=change)
    for (origin, destination), cost in FREIGHT.items():
        call("freight/add", route={"origin": origin, "destination": destination}, cost=cost)
    for currency, premiums in PREMIUMS.items():
        fields = {month: {"premium": float(premium)} for month, premium in premiums.items()}
        save_months("premiums/set", fields, {"fallback": FALLBACKS[currency]}, currency=currency)
    for (origin, destination), costs in MONTH_FREIGHT.items():
        route = {"origin": origin, "destination": destination}
        fields = {month: {"cost": [cost]} for month, cost in costs.items()}
        save_months("freight/set_months", fields, {}, route=route)


def save_months(export, fields_by_month, other_fields, **subject):
    was = call(f"{export.split('/')[0]}/form_for", **subject)
    months = [{**entry, **fields_by_month.get(entry["month"], {})} for entry in was["months"]]
    call(export, change={"was": was, "now": {**was, **other_fields, "months": months}}, **subject)


def invite(name, log_path):
    email = f"{name}@example.com"
    call("people/invite", name=name, email=email, role="trader")
    for _ in range(300):
        if link := re.search(rf'to "{email}".*?/reset#(\w+)', log_path.read_text(), re.DOTALL):
            call("reset/set_password", by=name, code=link[1], password="a-long-password")
            return call("account/sign_in", by=name, email=email, password="a-long-password")
        time.sleep(0.1)
    raise SystemExit(f"{name} got no invitation")


def fill_board():
    """Returns the live tickets by id, and each other post's author and how it ended."""
    tickets, authors, ended = {}, {}, {}
    for _ in range(POST_COUNT + ENDED_COUNT):
        author, ticket = random.choice(TRADERS), random_ticket()
        post_id = call("posts/add", by=author, ticket=ticket)
        tickets[post_id], authors[post_id] = ticket, author
    for author in random.choices(TRADERS, k=ENDED_COUNT):
        ended[call("posts/add", by=author, ticket=random_ticket(seconds=5))] = author, "expired"
    for turn, post_id in enumerate(random.sample(list(tickets), 2 * ENDED_COUNT)):
        author = authors[post_id]
        repriced = {**tickets.pop(post_id), "price": random_ticket()["price"]}
        ended[post_id] = author, "withdrawn"
        if turn < ENDED_COUNT:
            call("posts/withdraw", by=author, id=post_id)
        else:
            tickets[call("posts/replace", by=author, id=post_id, ticket=repriced)] = repriced
    time.sleep(5)
    return tickets, ended


def find_meetings(tickets):
    """Returns the rank of each bid and offer that meet, by their ids. A margin in dollars is above
    any in yuan, which is above any in guaraníes."""
    meetings = {}
    for bid_id, bid in tickets.items():
        for offer_id, offer in tickets.items():
            if (bid["side"], offer["side"], bid["month"]) == ("bid", "offer", offer["month"]):
                left = if_known(margin, bid, offer)
                if left is not None and left >= 0:
                    currency = offer["price"]["currency"]
                    is_rated = currency in rates_in(offer["month"])
                    meetings[bid_id, offer_id] = is_rated, currency == "cny", left
    return meetings


def lacked_for(bid, offer):
    route = offer["place"], bid["place"]
    if route[0] != route[1] and route not in FREIGHT:
        return f"No freight for {route[0]} → {route[1]}"
    hauls = [freight_in(bid["month"], route)] if route in FREIGHT else []
    return lacked_rates([offer["price"], *hauls], bid["price"], bid["month"])[0]


def find_suspects(tickets, terms):
    """Returns what's missing for each pair that's suspect in these terms, by their ids."""
    prices = {"bid": {}, "offer": {}}
    for post_id, ticket in tickets.items():
        if (price := if_known(restate, ticket, terms)) is not None:
            prices[ticket["side"]][post_id] = price
    return {
        (bid_id, offer_id): lacked_for(tickets[bid_id], tickets[offer_id])
        for bid_id, paid in prices["bid"].items()
        for offer_id, asked in prices["offer"].items()
        if tickets[bid_id]["month"] == tickets[offer_id]["month"]
        and paid >= asked
        and if_known(margin, tickets[bid_id], tickets[offer_id]) is None
    }


def flagged(pairs):
    return [(pair["bid"]["id"], pair["offer"]["id"]) for pair in pairs if pair["verdict"]["is_met"]]


def check_side(listings, tickets, terms, is_bids):
    values = [if_known(restate, tickets[listing["id"]], terms) for listing in listings]
    known = sorted((value for value in values if value is not None), reverse=is_bids)
    assert values[: len(known)] == known, "the best price isn't first"
    for listing, value in zip(listings, values):
        if value is None:
            lacked = reasons(tickets[listing["id"]], terms)
            assert listing["figure"]["unconverted"] in lacked, (listing, lacked)
        else:
            digits = listing["figure"]["converted"].split()[1].replace(",", "").replace("−", "-")
            assert Fraction(digits) == rounded(value, terms["unit"]), (listing, value)


def check_marks(book, suspects):
    grid = [
        [suspects.get((bid["id"], offer["id"])) for offer in book["offers"]] for bid in book["bids"]
    ]
    for listing, lacked in zip(book["bids"] + book["offers"], [*grid, *zip(*grid)]):
        assert listing.get("not_compared") == next(filter(None, lacked), None), listing


def check_heads_list(tickets, suspects):
    counts = Counter()
    for (bid_id, offer_id), lacked in suspects.items():
        route = tickets[offer_id]["place"], tickets[bid_id]["place"]
        if route in FREIGHT or route[::-1] not in FREIGHT:
            counts[lacked] += 1
    listed = [(gap["label"], gap["pair_count"]) for gap in call("gaps/uncompared")]
    assert len(listed) > 1 and listed == sorted(counts.items(), key=lambda gap: (-gap[1], gap[0]))


def check_month_rates(book):
    shown = [rate["text"] for rate in book["rates"]]
    for currency, text in zip(["brl", "pyg"], shown, strict=True):
        if rate := rates_in(book["month"]).get(currency):
            assert Fraction(text.split()[1].replace(",", "")) == rate, text
        else:
            assert [text] == lacked_rates([TRADERS_TERMS], {"currency": currency}, book["month"])


def check_board(tickets, meetings, terms):
    call("reading/choose", terms=terms)
    started = time.monotonic()
    books = call("board/current")["books"]
    print(f"{terms}: {time.monotonic() - started:.3f} s")
    listings = [listing for book in books for listing in book["bids"] + book["offers"]]
    counts = Counter(post_id for pair in meetings for post_id in pair)
    shown = sorted((listing["id"], listing["meets"]) for listing in listings)
    assert shown == sorted((post_id, counts[post_id]) for post_id in tickets)
    suspects = find_suspects(tickets, terms)
    check_heads_list(tickets, suspects | find_suspects(tickets, TRADERS_TERMS))
    for book in books:
        check_month_rates(book)
        check_marks(book, suspects)
        check_side(book["bids"], tickets, terms, is_bids=True)
        check_side(book["offers"], tickets, terms, is_bids=False)
        ranks = [meetings[ids] for ids in meetings if tickets[ids[0]]["month"] == book["month"]]
        assert book["pair_count"] == len(ranks)
        assert [meetings[ids] for ids in flagged(book["pairs"])] == heapq.nlargest(6, ranks)


def check_sheet(post_id, ticket, meetings):
    """A post's sheet has the board's flags, widest first, and so does a preview of its ticket."""
    on_sheet = flagged(call("details/of_post", id=post_id)["pairs"])
    assert sorted(on_sheet) == sorted(ids for ids in meetings if post_id in ids)
    assert on_sheet == sorted(on_sheet, key=meetings.get, reverse=True)
    previewed = flagged(call("details/preview", ticket=ticket)["compared"])
    assert [(bid or post_id, offer or post_id) for bid, offer in previewed] == on_sheet


def check_counter(post_id, ticket, terms):
    """Returns what came of asking for the ticket at this post's price."""
    counter = call("details/of_post", id=post_id).get("counter")
    exact = if_known(restate, ticket, terms)
    if exact is None or rounded(exact, terms["unit"]) <= 0:
        assert counter is None, counter
        return "no button"

    own, shown = counter["ticket"], rounded(exact, terms["unit"])
    price = Fraction(str(own["price"]["amount"]))
    if ticket["side"] == "offer":
        bid, offer, is_short, nearest = own, ticket, shown < exact, math.ceil(exact * 10_000)
    else:
        bid, offer, is_short, nearest = ticket, own, shown > exact, math.floor(exact * 10_000)
    assert price == (Fraction(nearest, 10_000) if is_short else shown), (own, exact)
    assert (bid["side"], offer["side"], own["month"]) == ("bid", "offer", ticket["month"])
    assert terms == {key: {**own, **own["price"]}[key] for key in terms}

    can_compare = if_known(margin, bid, offer) is not None
    assert counter.get("not_compared") == (None if can_compare else lacked_for(bid, offer))
    previewed = flagged(call("details/preview", ticket=own)["compared"])
    assert any(post_id in ids for ids in previewed) == can_compare, counter
    return "not compared" if not can_compare else "moved" if is_short else "as shown"


def check_departure():
    """Disabling a trader badges just their posts, and changes nothing else on the board."""
    before = call("board/current")
    leaver = next(person for person in call("people/list") if person["name"] == TRADERS[0])
    call("people/set_disabled", id=leaver["id"], is_disabled=True)
    listings = [listing for book in before["books"] for listing in book["bids"] + book["offers"]]
    theirs = [listing["id"] for listing in listings if listing["author"] == TRADERS[0]]
    assert theirs and sorted(call("departures/post_ids", by=TRADERS[1])) == sorted(theirs)
    assert call("board/current") == before


def check_flood(meetings):
    """One account fills two years to its limit, and each of its bids meets each of its offers."""
    call("catalog/add_place", name="Itaqui")
    first = datetime.datetime.now(datetime.timezone.utc)
    for ahead in range(24):
        years, month = divmod(first.month - 1 + ahead, 12)
        ticket = {
            **random_ticket(seconds=1800),
            "month": f"{first.year + years}-{month + 1:02}",
            "place": "Itaqui",
        }
        for side in ["bid", "offer"] * 25:
            call("posts/add", ticket={**ticket, "side": side})
    started = time.monotonic()
    books = call("board/current")["books"]
    print(f"flooded: {time.monotonic() - started:.3f} s")
    assert sum(book["pair_count"] for book in books) == len(meetings) + 24 * 25 * 25


def wait_for_server():
    for _ in range(300):
        try:
            return browsers["head"].open(f"{os.environ['URL']}/healthz", timeout=5)
        except OSError:
            time.sleep(0.1)
    raise SystemExit("the server didn't start")


def main(log_path):
    wait_for_server()
    open_desk()
    for name in TRADERS:
        invite(name, log_path)
        call("reading/choose", by=name, terms=TRADERS_TERMS)
    random.seed(1)
    tickets, ended = fill_board()
    meetings = find_meetings(tickets)
    assert len(tickets) == POST_COUNT and meetings
    outcomes = Counter()
    for currency, unit, place in [
        ("brl", "sack", "Sorriso"),
        ("usd", "ton", "Santos"),
        ("pyg", "bushel", "Sinop"),
        ("cny", "ton", "Sorriso"),
    ]:
        terms = {"currency": currency, "unit": unit, "place": place}
        check_board(tickets, meetings, terms)
        for post_id in random.sample(list(tickets), 15):
            check_sheet(post_id, tickets[post_id], meetings)
        for post_id in random.sample(list(tickets), 50):
            outcomes[check_counter(post_id, tickets[post_id], terms)] += 1
    assert len(outcomes) == 4, outcomes
    for post_id, (author, status) in ended.items():
        assert call("details/of_post", id=post_id) is None
        sheet = call("details/of_post", by=author, id=post_id)
        assert (sheet["status"], sheet["pairs"]) == (status, []), sheet
    check_departure()
    check_flood(meetings)


with tempfile.TemporaryDirectory() as data, tempfile.NamedTemporaryFile() as log:
    settings = {
        "DATA": data,
        "ADMIN_EMAIL": "head@example.com",
        "ADMIN_PASSWORD": "a-long-password",
        "SMTP": "log",
    }
    with subprocess.Popen(
        [os.environ["PROGRAM"]], env={**os.environ, **settings}, stderr=log
    ) as server:
        try:
            main(Path(log.name))
        finally:
            server.terminate()
