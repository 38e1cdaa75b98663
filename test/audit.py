#!/usr/bin/env python3
"""Runs the built program on many random tickets, and audits what it prints with exact fractions."""
import csv
import itertools
import math
import os
import random
import re
import subprocess
from collections import Counter
from fractions import Fraction

TICKETS = 10_000
LONGEST_TICKET = 500
FILES = 2_000
CURRENCIES = {"USD": (2, "1"), "GBP": (2, "0.7865"), "JPY": (0, "151.37"), "KWD": (3, "0.30751")}
CARRIERS = {"AA": "USD", "UA": "USD", "BA": "GBP", "JL": "JPY", "KU": "KWD"}
AIRPORTS = ["BOS", "HND", "JFK", "KWI", "LHR", "MAN"]
CLASSES = ["Y", "J"]

rng = random.Random(1)


def unit(currency):
    return Fraction(1, 10 ** CURRENCIES[currency][0])


def exchange(amount, source, target):
    return amount * Fraction(CURRENCIES[target][1]) / Fraction(CURRENCIES[source][1])


def nearest(amount, currency):
    return math.floor(amount / unit(currency) + Fraction(1, 2)) * unit(currency)


def random_money(most_dollars):
    currency = rng.choice(list(CURRENCIES))
    amount = exchange(rng.random() * most_dollars, "USD", currency)
    return f"{amount:.{CURRENCIES[currency][0]}f}", currency


def random_terms(prefix, count, most_percent, most_dollars):
    """Maps each scope to its id, percent, amount and currency."""
    terms = {}
    for n in range(count):
        choices = (list(CARRIERS), AIRPORTS, AIRPORTS, CLASSES)
        scope = tuple(rng.choice(codes) if rng.random() < 0.6 else "" for codes in choices)
        percent = f"{rng.random() * most_percent:.2f}"
        value = (percent, "", "") if n % 2 else ("", *random_money(most_dollars))
        terms[scope] = (f"{prefix}{n}", *value)
    return terms


def most_specific(terms, flight):
    scopes = [s for s in terms if all(want in ("", have) for want, have in zip(s, flight))]
    best = max(scopes, key=lambda s: (-s.count(""), [code != "" for code in s]), default=None)
    return terms.get(best, (None, "", "", ""))


def best_term(terms, flight, fare, currency):
    """Returns the id and the worth of the most specific term, or None and 0."""
    name, percent, amount, own = most_specific(terms, flight)
    if not name:
        return None, 0
    if percent:
        return name, math.floor(fare * Fraction(percent) / 100 / unit(currency)) * unit(currency)
    exact = exchange(Fraction(amount), own, currency)
    if terms is minimums:
        return name, math.ceil(exact / unit(currency)) * unit(currency)
    return name, nearest(exact, currency)


def write(name, header, rows):
    with open(name, "w") as file:
        file.writelines(f"{line}\n" for line in [header, *(",".join(map(str, r)) for r in rows)])


def table(text, last_heading):
    """Returns the cells of each row of the table whose headings end with this one."""
    rows = re.search(rf"{last_heading}\n((?:.+\n)+)", text)[1]
    return [re.split(r"  +", row.strip()) for row in rows.splitlines()]


def weight(flight):
    source, target = flight[1:3]
    return weights.get((source, target)) or weights[target, source]


def audit_terms(text, fare, currency, flights):
    """Checks that each leg's terms are listed, with what they come to and their rounding."""
    expected = []
    for i, flight in enumerate(flights):
        for kind, terms in [("agreement", agreements), ("minimum", minimums)]:
            name, worth = best_term(terms, flight, fare, currency)
            if name and (kind == "minimum" or len(flights) > 1):
                expected.append((str(i + 1), f"{kind} {name}", worth))

    rows = table(text, "Rounding") if "Stated" in text else []
    assert [(row[0], row[1], Fraction(row[3])) for row in rows] == expected
    for _, _, stated, worth, *rounding in rows:
        own, _, amount = stated.partition(" ")
        assert len(rounding) == (own in CURRENCIES and own != currency)
        if rounding:
            exact = exchange(Fraction(amount), own, currency)
            assert abs(Fraction(worth) - Fraction(*rounding) - exact) <= unit(currency) / 20_000


def audit_shares(text, fare, currency, flights):
    """Returns the legs' shares, or None if the ticket is rightly refused."""
    floor_names, floors = zip(*(best_term(minimums, flight, fare, currency) for flight in flights))
    assert ("REFUSED" in text) == (sum(floors) > fare)
    if "REFUSED" in text:
        seen["refused"] += 1
        return None

    # A leg with no class has an empty cell, which looks like the gap between two others.
    *rows, total = table(text, "Basis")
    assert [row[:-2] for row in rows] == [
        [str(i + 1), "-".join(flight[1:3]), flight[0], *flight[3].split(), str(weight(flight))]
        for i, flight in enumerate(flights)
    ]
    shares, bases = [Fraction(row[-2]) for row in rows], [row[-1] for row in rows]
    assert sum(shares) == fare == Fraction(total[1])
    assert all(share >= floor for share, floor in zip(shares, floors))
    for flight, share in zip(flights, shares):
        _, _, stated, own = most_specific(minimums, flight)
        assert not stated or exchange(share, currency, own) >= Fraction(stated)

    pattern = (
        r"(\S+) on leg (\d+) is SET ASIDE:\n"
        r" +leg (\d+) \((.*)\) would get \w+ (\S+), below its minimum of \w+ (\S+) \((.*)\)"
    )
    set_aside = {int(match[1]) - 1: match for match in re.findall(pattern, text)}
    assert len(set_aside) == text.count("SET ASIDE")
    promised, names = {}, {}
    for i, flight in enumerate(flights):
        name, granted = best_term(agreements, flight, fare, currency)
        if name and len(flights) > 1:
            promised[i], names[i] = max(granted, floors[i]), name
            if i in set_aside:
                assert set_aside[i][0] == name and shares[i] <= granted
            else:
                assert bases[i].split(",")[0] == f"agreement {name}"

    def exact_shares(fixed):
        """Returns a function that gives a leg's exact share."""
        sharing = {i for i in range(len(flights)) if i not in fixed} or set(fixed)
        per_weight = Fraction(fare - sum(fixed.values()), sum(weight(flights[i]) for i in sharing))
        return lambda leg: fixed.get(leg, 0) + (per_weight * weight(flights[leg]) if leg in sharing else 0)

    def exact_share(leg, fixed):
        return exact_shares(fixed)(leg)

    standing = {i: amount for i, amount in promised.items() if i not in set_aside}
    raised = {i: floors[i] for i, basis in enumerate(bases) if basis == "raised to its minimum"}
    fixed = standing | raised
    for i, share in enumerate(shares):
        assert abs(share - exact_share(i, fixed)) < unit(currency)
        if i not in fixed:
            own, whole, rest = re.fullmatch(r"(\d+)/(\d+) of (\S+)", bases[i]).groups()
            assert Fraction(rest) * int(own) / int(whole) == exact_share(i, fixed)

    for i in raised:
        assert exact_share(i, {j: fixed[j] for j in fixed if j != i}) < floors[i]

    for i, (_, _, number, flown, would_get, minimum, source) in set_aside.items():
        other, trial = int(number) - 1, standing | {i: promised[i]}
        assert other != i and Fraction(would_get) < Fraction(minimum)
        assert flown == "{1}-{2} {0}".format(*flights[other])
        assert Fraction(minimum) == trial.get(other, floors[other])

        # It's weighed either beside the raised legs, or before any leg is raised.
        without, honored = fixed, fixed | {i: promised[i]}
        if other in fixed or abs(Fraction(would_get) - exact_share(other, honored)) >= unit(currency):
            without, honored = standing, trial
        if other in honored:
            assert Fraction(would_get) == fare - sum(honored.values()) + honored[other]
        else:
            assert abs(Fraction(would_get) - exact_share(other, honored)) < unit(currency)

        if Fraction(minimum) > floors[other]:
            kind, name = "names_agreement", f"agreement {names[other]}"
        elif floor_names[other]:
            kind, name = "names_minimum", floor_names[other]
        else:
            kind, name = "names_zero", "no share is negative"
        assert source == name
        seen[kind] += 1

        # The agreement has to be to blame.
        is_unpayable = sum(trial.get(j, floor) for j, floor in enumerate(floors)) > fare
        assert is_unpayable or exact_share(other, honored) < exact_share(other, without)

        # A leg that's short anyway isn't named in place of one that the agreement makes short.
        if other in raised and not is_unpayable and promised[i] > shares[i]:
            share_if_honored = exact_shares(fixed | {i: promised[i]})
            for j in set(range(len(flights))) - set(fixed) - {i}:
                assert share_if_honored(j) > floors[j] - unit(currency)

    seen.update(standing=len(standing), set_aside=len(set_aside), raised=len(raised))
    seen.update("no_class" for flight in flights if not flight[3])
    seen.update("way_back" for flight in flights if flight[1:3] not in weights)
    return shares


def audit_settlements(text, currency, flights, shares):
    earned = {}
    for flight, share in zip(flights, shares):
        earned[flight[0]] = earned.get(flight[0], 0) + share

    rows = table(text, "Payable")
    assert [(row[0], Fraction(row[1])) for row in rows] == list(earned.items())
    for carrier, _, _, own, converted, rounding, payable in rows:
        worth = exchange(earned[carrier], currency, CARRIERS[carrier])
        assert own == CARRIERS[carrier] and Fraction(payable) == nearest(worth, own)
        assert abs(Fraction(converted) - worth) <= unit(own) / 20_000
        assert Fraction(converted) + Fraction(rounding) == Fraction(payable)
        flown_on[carrier] += 1
        paid[carrier] += Fraction(payable)
        rounded[carrier] += Fraction(rounding)


def audit_bills(text, issuer, currency, clearing):
    """Checks a cleared ticket's bills, and returns the rows that the ledger should have for it."""
    payments = table(text, "Payable")
    bills = table(text, f"Rounding +{clearing}") if "Issuer" in text else []
    owed = [[issuer, carrier, share] for carrier, share, *_ in payments if carrier != issuer]
    assert [row[:3] for row in bills] == owed

    bill_cells = {issuer: ["", "", ""]}
    for _, carrier, share, rate, converted, rounding, bill in bills:
        worth = exchange(Fraction(share), currency, clearing)
        dividend, _, divisor = rate.partition("/")
        assert Fraction(share) * Fraction(dividend) / Fraction(divisor or 1) == worth
        assert Fraction(bill) == nearest(worth, clearing) == Fraction(converted) + Fraction(rounding)
        assert abs(Fraction(converted) - worth) <= unit(clearing) / 20_000
        bill_cells[carrier] = [clearing, rounding, bill]

    seen.update(["issuer_flew" if len(bills) < len(payments) else "issuer_did_not_fly"])
    seen.update([] if bills else ["no_bills"])
    return [
        [issuer, carrier, currency, share, own, rounding, payable, *bill_cells[carrier], ""]
        for carrier, share, _, own, _, rounding, payable in payments
    ]


def figures(text, last_heading):
    """Like `table`, with each number as a fraction."""
    rows = table(text, last_heading)
    return [[cell if cell.isalpha() else Fraction(cell) for cell in row] for row in rows]


def audit_statement(text, entries, clearing):
    """Checks the Settlement and the statement against the ledger's rows."""
    def sums(rows, amount, rounding):
        total, added = (sum(Fraction(row[name]) for row in rows) for name in (amount, rounding))
        return [total - added, added, total]

    settlement, bills, owes = [], [], Counter()
    for carrier, own in sorted(CARRIERS.items()):
        rows = [row for row in entries if row["carrier"] == carrier]
        settlement.append([carrier, len(rows), own, *sums(rows, "payable", "rounding")])
        for issuer in {row["issuer"] for row in rows if row["bill"]}:
            owed = [row for row in rows if row["issuer"] == issuer]
            payable = sum(Fraction(row["payable"]) for row in owed)
            bills.append([issuer, carrier, len(owed), own, payable, *sums(owed, "bill", "bill_rounding")])
            owes[issuer, carrier] = bills[-1][-1]

    assert figures(text, "Payable") == settlement
    assert figures(text, f"Rounding +{clearing}") == sorted(bills)

    transfers = figures(text, f"To +{clearing}")
    assert transfers == sorted([a, b, owes[a, b] - owes[b, a]] for a, b in owes if owes[a, b] > owes[b, a])

    *balances, total = figures(text, "Net")
    assert [row[0] for row in balances] == sorted({code for pair in owes for code in pair})
    assert total == ["Total", sum(owes.values()), sum(owes.values()), 0]
    for code, is_owed, owed, net in balances:
        assert is_owed == sum(bill for pair, bill in owes.items() if pair[1] == code)
        assert owed == sum(bill for pair, bill in owes.items() if pair[0] == code)
        assert net == is_owed - owed == sum(n * ((b == code) - (a == code)) for a, b, n in transfers)


def audit_clearing(clearing):
    """Checks the cleared report against the plain one, and the ledger against the cleared report."""
    report = subprocess.run([*command, "--clear", clearing], capture_output=True, text=True)
    ledger = subprocess.run([*report.args, "--ledger"], capture_output=True, text=True)
    assert report.returncode == ledger.returncode == 1 and report.stderr == ledger.stderr
    *texts, statement = re.split(r"^(?=Ticket|Settlement)", report.stdout, flags=re.M)[1:]
    assert len(texts) == len(tickets)

    expected = []
    for n, (text, plain, issuer, (_, currency, _)) in enumerate(zip(texts, workings, issuers, tickets)):
        if "REFUSED" not in plain and issuer not in CARRIERS:
            plain = f"Ticket {n}: REFUSED: {issuer} isn't in carriers.csv\n\n"
            seen["unknown_issuer"] += 1
        if "REFUSED" in plain:
            assert text == plain, text
            expected.append([str(n), issuer, *[""] * 9, plain.split("REFUSED: ")[1].strip()])
        else:
            assert text.split("  Issuer")[0] == plain.replace("\n", f", issued by {issuer}\n", 1), text
            expected += [[str(n), *row] for row in audit_bills(text, issuer, currency, clearing)]

    left_out = sum("REFUSED" in text for text in texts)
    assert len(report.stderr.splitlines()) == left_out
    assert statement.startswith(f"Settlement of {len(texts) - left_out:,} tickets, leaving out {left_out} ")
    assert list(csv.reader(ledger.stdout.splitlines()))[1:] == expected
    audit_statement(statement, list(csv.DictReader(ledger.stdout.splitlines())), clearing)
    return report


def audit_files(whole):
    """Deals the tickets at random into many files, and checks their run against that of one file."""
    with open("in.csv") as file:
        headings, *rows = csv.reader(file)
    dealt = {f"sent/{n}.csv": [] for n in rng.sample(range(FILES), FILES)}
    for n in rng.sample(range(len(rows)), len(rows)):
        dealt[f"sent/{rng.randrange(FILES)}.csv"].append(n)

    os.mkdir("sent")
    for name, numbers in dealt.items():
        order = rng.sample(range(len(headings)), len(headings))
        write(name, ",".join(headings[i] for i in order), [[rows[n][i] for i in order] for n in numbers])

    program, _, *options = whole.args
    run = subprocess.run([program, *dealt, *options], capture_output=True, text=True)
    *texts, statement = re.split(r"^(?=Ticket|Settlement)", whole.stdout, flags=re.M)[1:]
    listed = [(name, n) for name, numbers in dealt.items() for n in numbers]
    assert run.returncode == 1 and run.stdout == "".join(texts[n] for _, n in listed) + statement
    assert run.stderr.splitlines() == [
        f"prorate: {name}: ticket {n} is refused: {texts[n].split('REFUSED: ')[1].strip()}"
        for name, n in listed
        if "REFUSED" in texts[n]
    ]


def random_flights(count):
    return [
        (rng.choice(list(CARRIERS)), *rng.sample(AIRPORTS, 2), rng.choice([*CLASSES, ""]))
        for _ in range(count)
    ]


weights = {}
for a, b in itertools.combinations(AIRPORTS, 2):
    for route in rng.choice([[(a, b)], [(b, a)], [(a, b), (b, a)]]):
        weights[route] = rng.randint(100, 7000)

agreements = random_terms("A", 25, most_percent=70, most_dollars=600)
minimums = random_terms("M", 12, most_percent=0.2, most_dollars=90)
tickets = [(*random_money(2000), random_flights(rng.randint(1, 6))) for _ in range(TICKETS)]
tickets.append(("60000", "USD", random_flights(LONGEST_TICKET)))
issuers = [*rng.choices([*CARRIERS, "QF"], k=TICKETS), "BA"]

write("currencies.csv", "currency,decimals,rate", [(c, *rest) for c, rest in CURRENCIES.items()])
write("carriers.csv", "carrier,currency", CARRIERS.items())
write("weights.csv", "from,to,weight", [(*route, miles) for route, miles in weights.items()])
for name, terms in [("agreements.csv", agreements), ("minimums.csv", minimums)]:
    header = "carrier,from,to,class,id,percent,amount,currency"
    write(name, header, [scope + term for scope, term in terms.items()])
write("in.csv", "ticket,issuer,fare,currency,legs", [
    (n, issuers[n], fare, currency, "; ".join("{1}-{2} {0} {3}".format(*flight) for flight in flights))
    for n, (fare, currency, flights) in enumerate(tickets)
])

command = [os.environ["PROGRAM"], "in.csv", "--tables", "."]
run = subprocess.run(command, capture_output=True, text=True)
*workings, totals = re.split(r"^(?=Ticket|Settlement)", run.stdout, flags=re.M)[1:]
assert run.returncode == 1 and len(workings) == len(tickets)

seen, flown_on, paid, rounded = Counter(), Counter(), Counter(), Counter()
for n, (text, (fare, currency, flights)) in enumerate(zip(workings, tickets)):
    try:
        assert text.startswith(f"Ticket {n}: ")
        if shares := audit_shares(text, Fraction(fare), currency, flights):
            audit_terms(text, Fraction(fare), currency, flights)
            audit_settlements(text, currency, flights, shares)
    except AssertionError:
        print(text)
        raise

refused = seen["refused"]
assert "REFUSED" not in workings[-1] and len(run.stderr.splitlines()) == refused
assert totals.startswith(f"Settlement of {len(tickets) - refused:,} tickets, leaving out {refused} ")
assert [(row[0], int(row[1]), row[2], *map(Fraction, row[3:])) for row in table(totals, "Payable")] == [
    (code, flown_on[code], own, paid[code] - rounded[code], rounded[code], paid[code])
    for code, own in sorted(CARRIERS.items())
]

for clearing in ["JPY", "KWD"]:
    cleared = audit_clearing(clearing)
audit_files(cleared)

cases = ["refused", "standing", "set_aside", "raised", "no_class", "way_back"]
cases += ["names_agreement", "names_minimum", "names_zero"]
cases += ["issuer_flew", "issuer_did_not_fly", "no_bills", "unknown_issuer"]
assert all(seen[case] > 100 for case in cases), seen
print(dict(seen))
