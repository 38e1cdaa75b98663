#!/usr/bin/env python3
"""Runs the built program on many random tickets, and audits what it prints with exact fractions."""
import csv
import itertools
import math
import os
import random
import re
import subprocess
from collections import Counter
from fractions import Fraction
from typing import NamedTuple

TICKETS = 10_000
LONGEST_TICKET = 500
FILES = 2_000
CURRENCIES = {"USD": (2, "1"), "GBP": (2, "0.7865"), "JPY": (0, "151.37"), "KWD": (3, "0.30751")}
CARRIERS = {"AA": "USD", "UA": "USD", "BA": "GBP", "JL": "JPY", "KU": "KWD"}
AIRPORTS = ["BOS", "HND", "JFK", "KWI", "LHR", "MAN"]
CLASSES = ["Y", "J"]


def unit(currency):
    return Fraction(1, 10 ** CURRENCIES[currency][0])


def exchange(amount, source, target):
    return amount * Fraction(CURRENCIES[target][1]) / Fraction(CURRENCIES[source][1])


def nearest(amount, currency):
    return math.floor(amount / unit(currency) + Fraction(1, 2)) * unit(currency)


def rounded_up(amount, currency):
    return math.ceil(amount / unit(currency)) * unit(currency)


# What goes in.


class Flight(NamedTuple):
    carrier: str
    source: str
    target: str
    booking_class: str

    @property
    def route(self):
        return f"{self.source}-{self.target}"


class Ticket(NamedTuple):
    number: int
    issuer: str
    written_fare: str
    currency: str
    flights: list

    @property
    def fare(self):
        return Fraction(self.written_fare)


class Tables(NamedTuple):
    weights: dict
    agreements: dict
    minimums: dict

    def weight(self, flight):
        return self.weights.get((flight.source, flight.target)) or self.weights[flight.target, flight.source]

    def agreement(self, flight, ticket):
        if len(ticket.flights) == 1:
            return None, 0
        return best_term(self.agreements, flight, ticket, nearest)

    def minimum(self, flight, ticket):
        return best_term(self.minimums, flight, ticket, rounded_up)


def most_specific(terms, flight):
    scopes = [s for s in terms if all(want in ("", have) for want, have in zip(s, flight))]
    best = max(scopes, key=lambda s: (-s.count(""), [code != "" for code in s]), default=None)
    return terms.get(best, (None, "", "", ""))


def best_term(terms, flight, ticket, rounded):
    """Returns the id and the worth of the most specific term, or None and 0."""
    name, percent, amount, own = most_specific(terms, flight)
    currency = ticket.currency
    if not name:
        return None, 0
    if percent:
        return name, math.floor(ticket.fare * Fraction(percent) / 100 / unit(currency)) * unit(currency)
    return name, rounded(exchange(Fraction(amount), own, currency), currency)


def random_money(rng, most_dollars):
    currency = rng.choice(list(CURRENCIES))
    amount = exchange(rng.random() * most_dollars, "USD", currency)
    return f"{amount:.{CURRENCIES[currency][0]}f}", currency


def random_terms(rng, prefix, count, most_percent, most_dollars):
    """Maps each scope to its id, percent, amount and currency."""
    terms = {}
    for n in range(count):
        choices = (list(CARRIERS), AIRPORTS, AIRPORTS, CLASSES)
        scope = tuple(rng.choice(codes) if rng.random() < 0.6 else "" for codes in choices)
        percent = f"{rng.random() * most_percent:.2f}"
        value = (percent, "", "") if n % 2 else ("", *random_money(rng, most_dollars))
        terms[scope] = (f"{prefix}{n}", *value)
    return terms


def random_tables(rng):
    weights = {}
    for a, b in itertools.combinations(AIRPORTS, 2):
        for route in rng.choice([[(a, b)], [(b, a)], [(a, b), (b, a)]]):
            weights[route] = rng.randint(100, 7000)

    agreements = random_terms(rng, "A", 25, most_percent=70, most_dollars=600)
    minimums = random_terms(rng, "M", 12, most_percent=0.2, most_dollars=90)
    return Tables(weights, agreements, minimums)


def random_flights(rng, count):
    return [
        Flight(rng.choice(list(CARRIERS)), *rng.sample(AIRPORTS, 2), rng.choice([*CLASSES, ""]))
        for _ in range(count)
    ]


def random_tickets(rng):
    """The last is the longest. QF isn't in carriers.csv."""
    trips = [(*random_money(rng, 2000), random_flights(rng, rng.randint(1, 6))) for _ in range(TICKETS)]
    trips.append(("60000", "USD", random_flights(rng, LONGEST_TICKET)))
    issuers = [*rng.choices([*CARRIERS, "QF"], k=TICKETS), "BA"]
    return [Ticket(n, issuers[n], *trip) for n, trip in enumerate(trips)]


def write(name, header, rows):
    with open(name, "w") as file:
        file.writelines(f"{line}\n" for line in [header, *(",".join(map(str, r)) for r in rows)])


def write_inputs(tables, tickets):
    write("currencies.csv", "currency,decimals,rate", [(c, *rest) for c, rest in CURRENCIES.items()])
    write("carriers.csv", "carrier,currency", CARRIERS.items())
    write("weights.csv", "from,to,weight", [(*route, miles) for route, miles in tables.weights.items()])
    for name, terms in [("agreements.csv", tables.agreements), ("minimums.csv", tables.minimums)]:
        header = "carrier,from,to,class,id,percent,amount,currency"
        write(name, header, [scope + term for scope, term in terms.items()])

    write("in.csv", "ticket,issuer,fare,currency,legs", [
        (*cells, "; ".join(f"{f.route} {f.carrier} {f.booking_class}" for f in flights))
        for *cells, flights in tickets
    ])


# What comes out.


def prorate(files, *options):
    command = [os.environ["PROGRAM"], *files, "--tables", ".", *options]
    return subprocess.run(command, capture_output=True, text=True)


def split_report(run):
    """Returns each ticket's text, and the text from the Settlement on."""
    *texts, ending = re.split(r"^(?=Ticket|Settlement)", run.stdout, flags=re.M)[1:]
    return texts, ending


def refusal_in(text):
    return text.split("REFUSED: ")[1].strip()


def table(text, last_heading):
    """Returns the cells of each row of the table whose headings end with this one."""
    rows = re.search(rf"{last_heading}\n((?:.+\n)+)", text)[1]
    return [re.split(r"  +", row.strip()) for row in rows.splitlines()]


def figures(text, last_heading):
    """Like `table`, with each number as a fraction."""
    rows = table(text, last_heading)
    return [[cell if cell.isalpha() else Fraction(cell) for cell in row] for row in rows]


class SetAside(NamedTuple):
    """What the report says of an agreement that's set aside. `other` is the leg that would be short."""
    name: str
    other: int
    flown: str
    would_get: Fraction
    minimum: Fraction
    source: str


def read_set_aside(text):
    """Maps each leg whose agreement is set aside to what's said of it. Legs count from 0."""
    pattern = (
        r"(\S+) on leg (\d+) is SET ASIDE:\n"
        r" +leg (\d+) \((.*)\) would get \w+ (\S+), below its minimum of \w+ (\S+) \((.*)\)"
    )
    found = {
        int(leg) - 1: SetAside(name, int(other) - 1, flown, Fraction(would_get), Fraction(minimum), source)
        for name, leg, other, flown, would_get, minimum, source in re.findall(pattern, text)
    }
    assert len(found) == text.count("SET ASIDE")
    return found


class Division:
    """A settled ticket's terms, worked out from the tables, beside what the report did with them."""

    def __init__(self, text, ticket, tables):
        self.ticket, self.fare = ticket, ticket.fare
        self.weights = [tables.weight(flight) for flight in ticket.flights]
        self.floor_names, self.floors = zip(*(tables.minimum(flight, ticket) for flight in ticket.flights))
        self.names, self.granted = zip(*(tables.agreement(flight, ticket) for flight in ticket.flights))

        *self.rows, self.total_row = table(text, "Basis")
        self.shares = [Fraction(row[-2]) for row in self.rows]
        self.bases = [row[-1] for row in self.rows]
        self.set_aside = read_set_aside(text)

        # Each of these maps some of the legs to an amount.
        self.promised = {i: max(self.granted[i], self.floors[i]) for i, name in enumerate(self.names) if name}
        self.standing = {i: amount for i, amount in self.promised.items() if i not in self.set_aside}
        self.raised = {
            i: self.floors[i] for i, basis in enumerate(self.bases) if basis == "raised to its minimum"
        }
        self.fixed = self.standing | self.raised

    def exact_shares(self, fixed):
        """Returns a function that gives a leg's exact share, if these legs have these amounts."""
        sharing = {i for i in range(len(self.weights)) if i not in fixed} or set(fixed)
        per_weight = Fraction(self.fare - sum(fixed.values()), sum(self.weights[i] for i in sharing))
        return lambda leg: fixed.get(leg, 0) + (per_weight * self.weights[leg] if leg in sharing else 0)

    def exact_share(self, leg, fixed):
        return self.exact_shares(fixed)(leg)


# The checks. Those that take `seen` count in it the kinds of case that they met.


def audit_terms(text, ticket, tables):
    """Checks that each leg's terms are listed, with what they come to and their rounding."""
    currency, expected = ticket.currency, []
    for i, flight in enumerate(ticket.flights):
        for kind, find in [("agreement", tables.agreement), ("minimum", tables.minimum)]:
            name, worth = find(flight, ticket)
            if name:
                expected.append((str(i + 1), f"{kind} {name}", worth))

    rows = table(text, "Rounding") if "Stated" in text else []
    assert [(row[0], row[1], Fraction(row[3])) for row in rows] == expected
    for _, _, stated, worth, *rounding in rows:
        own, _, amount = stated.partition(" ")
        assert len(rounding) == (own in CURRENCIES and own != currency)
        if rounding:
            exact = exchange(Fraction(amount), own, currency)
            assert abs(Fraction(worth) - Fraction(*rounding) - exact) <= unit(currency) / 20_000


def audit_legs(division):
    # A leg with no class has an empty cell, which looks like the gap between two others.
    assert [row[:-2] for row in division.rows] == [
        [str(i + 1), flight.route, flight.carrier, *flight.booking_class.split(), str(division.weights[i])]
        for i, flight in enumerate(division.ticket.flights)
    ]


def audit_shares(division, tables):
    """Checks that the shares make up the fare, meet the minimums and otherwise go by weight."""
    ticket, fixed = division.ticket, division.fixed
    assert sum(division.shares) == ticket.fare == Fraction(division.total_row[1])

    exact_share = division.exact_shares(fixed)
    for i, (flight, share) in enumerate(zip(ticket.flights, division.shares)):
        _, _, stated, own = most_specific(tables.minimums, flight)
        assert not stated or exchange(share, ticket.currency, own) >= Fraction(stated)
        assert share >= division.floors[i]
        assert abs(share - exact_share(i)) < unit(ticket.currency)

    for i in division.raised:
        assert division.exact_share(i, {j: fixed[j] for j in fixed if j != i}) < division.floors[i]


def audit_bases(division):
    """Checks that the Basis column names each standing agreement, and gives the others' exact shares."""
    exact_share = division.exact_shares(division.fixed)
    for i, basis in enumerate(division.bases):
        if i in division.standing:
            assert basis.split(",")[0] == f"agreement {division.names[i]}"
        elif i not in division.raised:
            own, whole, rest = re.fullmatch(r"(\d+)/(\d+) of (\S+)", basis).groups()
            assert Fraction(rest) * int(own) / int(whole) == exact_share(i)


def audit_named_minimum(division, leg, seen):
    """Checks that a set-aside agreement names another leg's minimum, and says where that comes from."""
    said = division.set_aside[leg]
    other, flight = said.other, division.ticket.flights[said.other]
    assert said.name == division.names[leg] and other != leg
    assert said.flown == f"{flight.route} {flight.carrier}"
    assert said.would_get < said.minimum == division.standing.get(other, division.floors[other])

    if said.minimum > division.floors[other]:
        kind, source = "names_agreement", f"agreement {division.names[other]}"
    elif division.floor_names[other]:
        kind, source = "names_minimum", division.floor_names[other]
    else:
        kind, source = "names_zero", "no share is negative"
    assert said.source == source
    seen[kind] += 1


def audit_harm(division, leg):
    """Checks that honoring a set-aside agreement would do what's said, and that losing it is no gain."""
    said, floors = division.set_aside[leg], division.floors
    other, one_unit = said.other, unit(division.ticket.currency)
    before_raising = division.standing | {leg: division.promised[leg]}
    after_raising = division.fixed | {leg: division.promised[leg]}
    assert division.shares[leg] <= division.granted[leg]

    # It's weighed either beside the raised legs, or before any leg is raised.
    without, honored = division.fixed, after_raising
    if other in without or abs(said.would_get - division.exact_share(other, honored)) >= one_unit:
        without, honored = division.standing, before_raising
    if other in honored:
        assert said.would_get == division.fare - sum(honored.values()) + honored[other]
    else:
        assert abs(said.would_get - division.exact_share(other, honored)) < one_unit

    # The agreement has to be to blame.
    is_unpayable = sum(before_raising.get(i, floor) for i, floor in enumerate(floors)) > division.fare
    assert is_unpayable or division.exact_share(other, honored) < division.exact_share(other, without)

    # A leg that's short anyway isn't named in place of one that the agreement makes short.
    if other in division.raised and not is_unpayable and division.promised[leg] > division.shares[leg]:
        share_if_honored = division.exact_shares(after_raising)
        for i in set(range(len(floors))) - set(after_raising):
            assert share_if_honored(i) > floors[i] - one_unit


def audit_settlements(text, ticket, shares):
    """Returns each carrier's code, Payable and Rounding."""
    earned = {}
    for flight, share in zip(ticket.flights, shares):
        earned[flight.carrier] = earned.get(flight.carrier, 0) + share

    rows = table(text, "Payable")
    assert [(row[0], Fraction(row[1])) for row in rows] == list(earned.items())
    for carrier, _, _, own, converted, rounding, payable in rows:
        worth = exchange(earned[carrier], ticket.currency, CARRIERS[carrier])
        assert own == CARRIERS[carrier] and Fraction(payable) == nearest(worth, own)
        assert abs(Fraction(converted) - worth) <= unit(own) / 20_000
        assert Fraction(converted) + Fraction(rounding) == Fraction(payable)

    return [(carrier, Fraction(payable), Fraction(rounding)) for carrier, *_, rounding, payable in rows]


def audit_ticket(text, ticket, tables, seen):
    """Returns its payments, as `audit_settlements` does. There are none if it's rightly refused."""
    assert text.startswith(f"Ticket {ticket.number}: ")
    least = sum(tables.minimum(flight, ticket)[1] for flight in ticket.flights)
    assert ("REFUSED" in text) == (least > ticket.fare)
    if "REFUSED" in text:
        seen["refused"] += 1
        return []

    division = Division(text, ticket, tables)
    audit_terms(text, ticket, tables)
    audit_legs(division)
    audit_shares(division, tables)
    audit_bases(division)
    for leg in division.set_aside:
        audit_named_minimum(division, leg, seen)
        audit_harm(division, leg)

    seen.update(standing=len(division.standing), raised=len(division.raised))
    seen.update(set_aside=len(division.set_aside))
    seen.update("no_class" for flight in ticket.flights if not flight.booking_class)
    seen.update("way_back" for f in ticket.flights if (f.source, f.target) not in tables.weights)
    return audit_settlements(text, ticket, division.shares)


def audit_totals(text, payments):
    expected = []
    for code, own in sorted(CARRIERS.items()):
        payables, roundings = zip(*(amounts for carrier, *amounts in payments if carrier == code))
        paid, rounded = sum(payables), sum(roundings)
        expected.append([code, len(payables), own, paid - rounded, rounded, paid])

    assert figures(text, "Payable") == expected


def audit_report(tickets, tables, seen):
    """Checks a run without --clear, and returns each ticket's text."""
    run = prorate(["in.csv"])
    texts, totals = split_report(run)
    assert run.returncode == 1 and len(texts) == len(tickets)

    payments = []
    for text, ticket in zip(texts, tickets):
        try:
            payments += audit_ticket(text, ticket, tables, seen)
        except AssertionError:
            print(text)
            raise

    refused = sum("REFUSED" in text for text in texts)
    assert "REFUSED" not in texts[-1] and len(run.stderr.splitlines()) == refused
    assert totals.startswith(f"Settlement of {len(tickets) - refused:,} tickets, leaving out {refused} ")
    audit_totals(totals, payments)
    return texts


def audit_bills(text, ticket, clearing, seen):
    """Checks a cleared ticket's bills, and returns the rows that the ledger should have for it."""
    issuer, currency = ticket.issuer, ticket.currency
    payments = table(text, "Payable")
    bills = table(text, f"Rounding +{clearing}") if "Issuer" in text else []
    owed = [[issuer, carrier, share] for carrier, share, *_ in payments if carrier != issuer]
    assert [row[:3] for row in bills] == owed

    bill_cells = {issuer: ["", "", ""]}
    for _, carrier, share, rate, converted, rounding, bill in bills:
        worth = exchange(Fraction(share), currency, clearing)
        dividend, _, divisor = rate.partition("/")
        assert Fraction(share) * Fraction(dividend) / Fraction(divisor or 1) == worth
        assert Fraction(bill) == nearest(worth, clearing) == Fraction(converted) + Fraction(rounding)
        assert abs(Fraction(converted) - worth) <= unit(clearing) / 20_000
        bill_cells[carrier] = [clearing, rounding, bill]

    seen.update(["issuer_flew" if len(bills) < len(payments) else "issuer_did_not_fly"])
    seen.update([] if bills else ["no_bills"])
    return [
        [issuer, carrier, currency, share, own, rounding, payable, *bill_cells[carrier], ""]
        for carrier, share, _, own, _, rounding, payable in payments
    ]


def audit_statement(text, entries, clearing):
    """Checks the Settlement and the statement against the ledger's rows."""
    def sums(rows, amount, rounding):
        total, added = (sum(Fraction(row[name]) for row in rows) for name in (amount, rounding))
        return [total - added, added, total]

    settlement, bills, owes = [], [], Counter()
    for carrier, own in sorted(CARRIERS.items()):
        rows = [row for row in entries if row["carrier"] == carrier]
        settlement.append([carrier, len(rows), own, *sums(rows, "payable", "rounding")])
        for issuer in {row["issuer"] for row in rows if row["bill"]}:
            owed = [row for row in rows if row["issuer"] == issuer]
            payable = sum(Fraction(row["payable"]) for row in owed)
            bills.append([issuer, carrier, len(owed), own, payable, *sums(owed, "bill", "bill_rounding")])
            owes[issuer, carrier] = bills[-1][-1]

    assert figures(text, "Payable") == settlement
    assert figures(text, f"Rounding +{clearing}") == sorted(bills)

    transfers = figures(text, f"To +{clearing}")
    assert transfers == sorted([a, b, owes[a, b] - owes[b, a]] for a, b in owes if owes[a, b] > owes[b, a])

    *balances, total = figures(text, "Net")
    assert [row[0] for row in balances] == sorted({code for pair in owes for code in pair})
    assert total == ["Total", sum(owes.values()), sum(owes.values()), 0]
    for code, is_owed, owed, net in balances:
        assert is_owed == sum(bill for pair, bill in owes.items() if pair[1] == code)
        assert owed == sum(bill for pair, bill in owes.items() if pair[0] == code)
        assert net == is_owed - owed == sum(n * ((b == code) - (a == code)) for a, b, n in transfers)


def audit_clearing(tickets, plain_texts, clearing, seen):
    """Checks the cleared report against the plain one, and the ledger against the cleared report."""
    report = prorate(["in.csv"], "--clear", clearing)
    ledger = prorate(["in.csv"], "--clear", clearing, "--ledger")
    assert report.returncode == ledger.returncode == 1 and report.stderr == ledger.stderr
    texts, statement = split_report(report)
    assert len(texts) == len(tickets)

    expected = []
    for text, plain, ticket in zip(texts, plain_texts, tickets):
        n, issuer = ticket.number, ticket.issuer
        if "REFUSED" not in plain and issuer not in CARRIERS:
            plain = f"Ticket {n}: REFUSED: {issuer} isn't in carriers.csv\n\n"
            seen["unknown_issuer"] += 1
        if "REFUSED" in plain:
            assert text == plain, text
            expected.append([str(n), issuer, *[""] * 9, refusal_in(plain)])
        else:
            assert text.split("  Issuer")[0] == plain.replace("\n", f", issued by {issuer}\n", 1), text
            expected += [[str(n), *row] for row in audit_bills(text, ticket, clearing, seen)]

    left_out = sum("REFUSED" in text for text in texts)
    assert len(report.stderr.splitlines()) == left_out
    assert statement.startswith(f"Settlement of {len(texts) - left_out:,} tickets, leaving out {left_out} ")
    assert list(csv.reader(ledger.stdout.splitlines()))[1:] == expected
    audit_statement(statement, list(csv.DictReader(ledger.stdout.splitlines())), clearing)
    return report


def audit_files(rng, whole, clearing):
    """Deals the tickets at random into many files, and checks their run against that of one file."""
    with open("in.csv") as file:
        headings, *rows = csv.reader(file)
    dealt = {f"sent/{n}.csv": [] for n in rng.sample(range(FILES), FILES)}
    for n in rng.sample(range(len(rows)), len(rows)):
        dealt[f"sent/{rng.randrange(FILES)}.csv"].append(n)

    os.mkdir("sent")
    for name, numbers in dealt.items():
        order = rng.sample(range(len(headings)), len(headings))
        write(name, ",".join(headings[i] for i in order), [[rows[n][i] for i in order] for n in numbers])

    run = prorate(dealt, "--clear", clearing)
    texts, statement = split_report(whole)
    listed = [(name, n) for name, numbers in dealt.items() for n in numbers]
    assert run.returncode == 1 and run.stdout == "".join(texts[n] for _, n in listed) + statement
    assert run.stderr.splitlines() == [
        f"prorate: {name}: ticket {n} is refused: {refusal_in(texts[n])}"
        for name, n in listed
        if "REFUSED" in texts[n]
    ]


def main():
    rng, seen = random.Random(1), Counter()
    tables = random_tables(rng)
    tickets = random_tickets(rng)
    write_inputs(tables, tickets)

    plain_texts = audit_report(tickets, tables, seen)
    audit_clearing(tickets, plain_texts, "JPY", seen)
    cleared = audit_clearing(tickets, plain_texts, "KWD", seen)
    audit_files(rng, cleared, "KWD")

    # The checks would show little if the random tickets seldom reached them.
    cases = ["refused", "standing", "set_aside", "raised", "no_class", "way_back"]
    cases += ["names_agreement", "names_minimum", "names_zero"]
    cases += ["issuer_flew", "issuer_did_not_fly", "no_bills", "unknown_issuer"]
    assert all(seen[case] > 100 for case in cases), seen
    print(dict(seen))


if __name__ == "__main__":
    main()
