#!/usr/bin/env python3
"""Checks the built program's calculations as a city's auditor would.

For random contracts and indexes, each printed input is looked up in the contract or the tables,
and each printed result is worked out again from the figures that are printed before it. The auditor
chooses the series and links by README.md's rule, and expects a refusal just if a value is missing.
"""
import itertools
import json
import math
import os
import random
import re
import subprocess
from collections import namedtuple
from fractions import Fraction

INDEXES = ["wages", "metals", "electronics"]
BASE_MONTH = 2016 * 12 + 5
LAST_MONTH = 2028 * 12
BASE_YEARS = [2015, 2020, 2025]
REVIEW_LIMITS = {"threshold_percent": "Threshold #%", "max_rise": "Cap #% up", "max_fall": "Cap #% down"}

Order = namedtuple("Order", "due delivered quantity is_excused")

# A row is an (index, base year, month). A link by the new base year has no new rows.
Link = namedtuple("Link", "old_year new_year old_rows new_rows")


def month_text(month):
    return f"{month // 12}-{month % 12 + 1:02}"


def date_text(month):
    return f"{month_text(month)}-15"


def rounded(value, places):
    return Fraction(math.floor(value * 10**places + Fraction(1, 2)), 10**places)


def nearest_multiple(price, unit):
    return rounded(price / unit, 0) * unit


def rounded_within(price, unit, original, is_allowed):
    """The nearest multiple if it's allowed, or else the closest other one that is, or the original."""
    nearest = nearest_multiple(price, unit)
    if is_allowed(nearest):
        return nearest
    others = filter(is_allowed, [nearest - unit, nearest + unit, original])
    closest = min(others, key=lambda other: abs(other - price))
    assert abs(closest - price) < unit
    return closest


def exact(number):
    return Fraction(str(number))


def random_tables(rng):
    """Series with one decimal place. Each may abut its successor, overlap it or outlive it."""
    tables = {}
    for index in INDEXES:
        for base_year in BASE_YEARS:
            tenths = 1000
            first = (base_year + 1) * 12
            for month in range(first, first + 60 + rng.choice([0, 0, 0, 1, 7, 7, 120, 125])):
                tenths += rng.randint(-14, 16)
                tables[index, base_year, month_text(month)] = tenths / 10
    return tables


def random_limits(rng):
    limits = {
        "threshold": {"percent": rng.randint(0, 50) / 10, "counts": rng.choice(["whole", "excess"])},
        "max_rise": rng.randint(0, 150) / 10,
        "max_fall": rng.randint(0, 50) / 10,
    }
    return {name: limit for name, limit in limits.items() if rng.random() < 0.4}


def random_contract(rng):
    hundredths = [rng.randint(0, 3333) for _ in INDEXES]
    shares = [
        {"percent": part / 100, "index": index, "base_year": 2015, "limits": random_limits(rng)}
        for part, index in zip(hundredths, INDEXES)
    ]
    product = {
        "id": "head",
        "price": rng.randint(1, 5_000_000) / 100,
        "fixed_percent": (10000 - sum(hundredths)) / 100,
        "shares": shares,
        "limits": random_limits(rng),
    }
    return {
        "name": "Signals",
        "base_month": month_text(BASE_MONTH),
        "lag_months": rng.randint(0, 3),
        "average_months": rng.choice([1, 3, 6]),
        "products": [product],
    }


def with_reviews(rng, contract):
    [product] = contract["products"]
    limits = {name: rng.randint(0, 300) / 100 for name in REVIEW_LIMITS if rng.random() < 0.6}
    first_month = month_text(BASE_MONTH + rng.randint(1, 24))
    reviews = {"first_month": first_month, "every_months": rng.choice([5, 12, 18])}
    return {**contract, "reviews": reviews, "products": [{**product, "review_limits": limits}]}


def with_rounding(rng, contract):
    """The price is low, so that the nearest multiple often breaks a rule."""
    [product] = contract["products"]
    product = {**product, "price": rng.randint(1, 30_000) / 100}
    return {**contract, "round_to": rng.choice([0.01, 0.05, 0.1, 1, 1, 10, 10]), "products": [product]}


def with_capped_shares(rng, contract):
    """Each share has both caps, unless it's a share of 0%, whose part is then fixed."""
    [product] = contract["products"]
    fixed, shares = exact(product["fixed_percent"]), []
    for share in product["shares"]:
        if rng.random() < 0.3:
            fixed += exact(share["percent"])
            shares.append({**share, "percent": 0})
        else:
            caps = {"max_rise": rng.randint(0, 500) / 100, "max_fall": rng.randint(0, 500) / 100}
            shares.append({**share, "limits": {**share["limits"], **caps}})
    return {**contract, "products": [{**product, "fixed_percent": float(fixed), "shares": shares}]}


def figures(pattern, text):
    """The numbers at each # of the pattern."""
    found = re.search(pattern.replace("#", r"([-+]?[\d.]+)"), text)
    assert found, f"no line matches {pattern}"
    return [Fraction(number) for number in found.groups()]


def selected_months(contract, month):
    last = max(month - contract["lag_months"], BASE_MONTH)
    return [month_text(last - back) for back in reversed(range(contract["average_months"]))]


def review_months(contract, month):
    """Returns the reviews up to this month, and the next one."""
    year, number = contract["reviews"]["first_month"].split("-")
    first, interval = int(year) * 12 + int(number) - 1, contract["reviews"]["every_months"]
    past = list(range(first, month + 1, interval))
    return past, first + interval * len(past)


def series_spans(tables):
    """The first and last month of each series."""
    months = {}
    for index, base_year, month in tables:
        months.setdefault((index, base_year), []).append(month)
    return {series: (min(each), max(each)) for series, each in months.items()}


def find_row(index, month, spans):
    """Returns the row that a month is read from, and the links that lead to its series."""
    old, links = BASE_YEARS[0], []
    for new in BASE_YEARS[1:]:
        (_, ended), (first, last) = spans[index, old], spans[index, new]
        if ended < min(month, last):
            if first <= ended or ended > f"{new}-12":
                links.append(Link(old, new, [(index, old, ended)], [(index, new, ended)]))
            else:
                year = [(index, old, month_text(new * 12 + each)) for each in range(12)]
                links.append(Link(old, new, year, []))
            old = new
    return (index, old, month), links


def link_points(link, tables):
    old = sum(exact(tables[row]) for row in link.old_rows)
    return [old, exact(tables[link.new_rows[0]]) if link.new_rows else 1200]


def audit_links(section, links, tables):
    printed = re.findall("Link .*", section)
    assert len(printed) == len(links)
    for line, link in zip(printed, links):
        period = link.new_rows[0][2] if link.new_rows else f"sum of {link.new_year}"
        pattern = rf"Link {period} +# \({link.old_year}=100\) = # \({link.new_year}=100\)$"
        assert figures(pattern, line) == link_points(link, tables)


def audit_mean(section, label, months, index, tables, spans):
    assert re.findall(label + r" (\d+-\d+)", section) == months
    levels = []
    for month in months:
        row, links = find_row(index, month, spans)
        level = exact(tables[row])
        pattern, expected = f"{label} {month} +#", [level]
        if links:
            pattern += rf" \({row[1]}=100\)" + " × # / #" * len(links) + " ≈ #"
            for old, new in (link_points(link, tables) for link in reversed(links)):
                level *= old / new
                expected += [old, new]
            expected.append(rounded(level, 4))
        assert figures(pattern + "\n", section) == expected
        levels.append(level)
    mean = sum(levels) / len(levels)
    if len(months) > 1:
        assert figures(label + " mean +≈ #", section) == [rounded(mean, 4)]
    return mean


def audit_change(section, ratio, limits):
    """Returns the factor that's left after the limits."""
    change, factor = figures(r"Change +#% \(.* = #\)", section)
    assert factor == rounded(ratio, 6) == 1 + change / 100
    if "threshold" in limits:
        threshold = exact(limits["threshold"]["percent"])
        outcome = "exceeded, so the whole change counts"
        if abs(change) <= threshold:
            change, outcome = Fraction(0), "not exceeded"
        elif limits["threshold"]["counts"] == "excess":
            change -= threshold if change > 0 else -threshold
            outcome = "exceeded, so the excess counts"
        assert figures(rf"After threshold +#% \(#% {outcome}\)", section) == [change, threshold]
    if "max_rise" in limits:
        assert figures("#% up", section) == [exact(limits["max_rise"])]
        change = min(change, exact(limits["max_rise"]))
    if "max_fall" in limits:
        assert figures("#% down", section) == [exact(limits["max_fall"])]
        change = max(change, -exact(limits["max_fall"]))
    if "max_rise" in limits or "max_fall" in limits:
        assert figures("After cap +#%", section) == [change]
    return 1 + change / 100


def audit_rounding(section, label, price, contract):
    """Returns the rounded formula price."""
    [product] = contract["products"]
    original, limits, unit = exact(product["price"]), product["limits"], exact(contract["round_to"])
    [change] = figures("Change +#%", section)

    def at_cap(name, sign):
        return rounded(original * (1 + sign * exact(limits[name]) / 100), 2) if name in limits else sign * math.inf

    def share_caps(name, sign):
        """Their weighted total, as a fraction, or None if a share above 0% has no such cap."""
        weighted = [share for share in product["shares"] if share["percent"] > 0]
        if all(name in share["limits"] for share in weighted):
            total = sum(exact(share["percent"]) * exact(share["limits"][name]) for share in weighted)
            return rounded(Fraction(sign * total, 10_000), 6)

    def objection(other):
        if other != original and "threshold" in limits and abs(change) <= exact(limits["threshold"]["percent"]):
            return "not rounded, since the threshold isn't exceeded"
        if other > original >= price:
            return "not rounded up past the original price, since the price to the cent isn't above it"
        if other < original <= price:
            return "not rounded down past the original price, since the price to the cent isn't below it"
        if not at_cap("max_fall", -1) <= other <= at_cap("max_rise", 1):
            return "rounded toward the original price, to keep to the cap"
        for name, sign in [("max_rise", 1), ("max_fall", -1)]:
            total = share_caps(name, sign)
            if total is not None and sign * other > sign * rounded(original * (1 + total), 2):
                shown = re.escape(f"{float(100 * total):+.4f}%" if total else "0.0000%")
                return f"rounded toward the original price, to keep to the weighted total of the shares' caps, {shown}"
        if other <= 0 < price:
            return "rounded toward the original price, so that the product isn't free"
        return None

    reason = objection(nearest_multiple(price, unit)) or f"the nearest multiple of EUR {float(unit):.2f}"
    after = rounded_within(price, unit, original, lambda other: not objection(other))
    assert figures(f"{label} +EUR #, {reason}$", section) == [after]
    return after


def audit_quote(text, month, contract, tables, spans, label="Unit price"):
    """Returns the unit price."""
    [product] = contract["products"]
    *index_sections, shares_section, price_section = text.split("\n\n")[1 : len(INDEXES) + 3]
    base_months, months = selected_months(contract, BASE_MONTH), selected_months(contract, month)
    total = exact(product["fixed_percent"])
    assert figures("fixed +#% +# +#%", shares_section) == [total, 1, total]
    for share, section in zip(product["shares"], index_sections):
        index, percent = share["index"], exact(share["percent"])
        assert section.startswith(f"  Index {index} (2015=100)\n")
        audit_links(section, find_row(index, months[-1], spans)[1], tables)
        base = audit_mean(section, "Base", base_months, index, tables, spans)
        current = audit_mean(section, "Current", months, index, tables, spans)
        factor = audit_change(section, current / base, share["limits"])
        assert figures(index + " +#% +# +#%", shares_section) == [percent, factor, percent * factor]
        total += percent * factor

    assert figures("Total +100% +#%", shares_section) == [total]
    factor = audit_change(price_section, total / 100, product["limits"])
    original = exact(product["price"])
    price = rounded(original * factor, 2)
    if "round_to" in contract:
        assert figures("To the cent +EUR # × # = EUR #", price_section) == [original, factor, price]
        return audit_rounding(price_section, label, price, contract)
    assert figures(label + " +EUR # × # = EUR #", price_section) == [original, factor, price]
    return price


def audit_step(line, month, before, formula, contract):
    """Returns the price after the review."""
    [product] = contract["products"]
    original, limits = exact(product["price"]), product["review_limits"]
    amounts = {name: rounded(before * exact(limit) / 100, 2) for name, limit in limits.items()}
    cap = amounts.get("max_rise" if formula > before else "max_fall", math.inf)
    after, outcome = formula, "to the formula price"
    if abs(formula - before) <= amounts.get("threshold_percent", -1):
        after, outcome = before, "held by the threshold"
    elif abs(formula - before) > cap:
        after, outcome = before + (cap if formula > before else -cap), "held by the cap"
    if after > original >= formula or after < original <= formula:
        after, outcome = original, "back to the original"
    prices = [before, formula, after]
    if outcome == "held by the cap" and "round_to" in contract:
        low, high = sorted([before, after])
        after = rounded_within(after, exact(contract["round_to"]), original, lambda other: low <= other <= high)
        if after > original >= formula or after < original <= formula:
            after = original
        prices.append(after)
    pattern = f"^  {month_text(month)}" + " +#" * len(prices) + f" +{outcome}" + " +#" * len(amounts) + "$"
    assert figures(pattern, line) == [*prices, *amounts.values()]
    return after


def audit_history(text, months, contract, tables, spans):
    """Returns the price after each review."""
    [product] = contract["products"]
    formulas, _, history = text.partition("History of the price, in EUR\n\n")
    quotes = formulas.split("Formula price at the review of ")[1:]
    headings, *lines = history.split("\n\n")[0].split("\n")
    assert len(quotes) == len(lines) == len(months)
    if months:
        limits = product["review_limits"]
        columns = "".join(" +" + REVIEW_LIMITS[name] for name in limits)
        at_cap = " +At the cap" * ("round_to" in contract and any("by the cap" in line for line in lines))
        pattern = f"Review +Before +Formula{at_cap} +After +Step{columns}$"
        assert figures(pattern, headings) == [exact(limit) for limit in limits.values()]

    price, prices = exact(product["price"]), {}
    for month, quote, line in zip(months, quotes, lines):
        assert quote.startswith(f"{month_text(month)}\n")
        formula = audit_quote(quote, month, contract, tables, spans, "Formula price")
        price = prices[month] = audit_step(line, month, price, formula, contract)
    return prices


def audit_price_in_force(text, month, contract, reviewed_prices):
    past, _ = review_months(contract, month)
    if past:
        price, source = reviewed_prices[past[-1]], f"after the review of {month_text(past[-1])}"
    else:
        price, source = exact(contract["products"][0]["price"]), "the original price"
    assert figures(f"Unit price +EUR #, {source}", text) == [price]
    return price


def priced_months(order):
    months = {"delivery date": order.delivered}
    if order.delivered > order.due and not order.is_excused:
        months["due date"] = order.due
    return months


def audit_statement(text, order, contract, tables, spans):
    opening, *quotes = text.split("Price on the ")
    heading, history = opening.split("\n\n", 1)
    schedule = {}
    if "reviews" in contract:
        past, upcoming = review_months(contract, order.delivered)
        reviewed_prices = audit_history(history, past, contract, tables, spans)
        schedule["Reviews"] = "every {every_months} months from {first_month}".format(**contract["reviews"])
        schedule["Next review"] = month_text(upcoming)
    else:
        assert history == ""

    delay = ", after an excused delay" if order.is_excused else ", delayed by the supplier"
    assert dict(re.findall("(.+?)  +(.+)", heading)) == {
        "Contract": contract["name"],
        "Base month": contract["base_month"],
        "Index lag": f"{contract['lag_months']} month" + "s" * (contract["lag_months"] != 1),
        "Product": "head",
        "Due": date_text(order.due),
        "Delivered": date_text(order.delivered) + (delay if order.delivered > order.due else ""),
        **schedule,
        **({"Round to": f"EUR {contract['round_to']:.2f}"} if "round_to" in contract else {}),
    }

    months, prices = priced_months(order), []
    assert len(quotes) == len(months)
    assert ("the lower of the two prices" in text) == ("due date" in months)
    for quote, (occasion, month) in zip(quotes, months.items()):
        assert quote.startswith(f"{occasion}, {date_text(month)}\n")
        if "reviews" in contract:
            prices.append(audit_price_in_force(quote, month, contract, reviewed_prices))
        else:
            prices.append(audit_quote(quote, month, contract, tables, spans))
    expected = [order.quantity, min(prices), order.quantity * min(prices)]
    assert figures("Invoice: # × EUR # = EUR #", text) == expected


def needed_rows(order, contract, spans):
    months, rows = list(priced_months(order).values()), set()
    if "reviews" in contract:
        months, _ = review_months(contract, max(months))
    for priced in [BASE_MONTH, *months] if months else []:
        for index, month in itertools.product(INDEXES, selected_months(contract, priced)):
            row, links = find_row(index, month, spans)
            rows.update([row], *(link.old_rows + link.new_rows for link in links))
    return rows


def run_program(order, contract, tables):
    with open("contract.json", "w") as file:
        json.dump(contract, file)
    with open("indexes.csv", "w") as file:
        print("index,base_year,month,value", file=file)
        for key, value in tables.items():
            print(*key, value, sep=",", file=file)

    return subprocess.run(
        [os.environ["PROGRAM"], "contract.json", "indexes.csv", "head", date_text(order.delivered)]
        + ["--due", date_text(order.due), "--quantity", str(order.quantity)]
        + ["--excused"] * order.is_excused,
        capture_output=True,
        encoding="utf-8",
    )


def audit(order, contract, tables):
    """Returns whether the delivery got a price."""
    spans = series_spans(tables)
    missing = needed_rows(order, contract, spans) - tables.keys()
    outcome = run_program(order, contract, tables)
    try:
        if missing:
            assert (outcome.returncode, outcome.stdout) == (1, "")
            reasons = ["{} ({}=100) has no value for {}".format(*row) for row in missing]
            assert any(reason in outcome.stderr for reason in reasons)
        else:
            assert (outcome.returncode, outcome.stderr) == (0, "")
            audit_statement(outcome.stdout, order, contract, tables, spans)
    except AssertionError:
        print(outcome.stdout, outcome.stderr)
        raise
    return not missing


def audit_random_case(seed, features):
    rng = random.Random(seed)
    contract, tables = random_contract(rng), random_tables(rng)
    for add_feature in features:
        contract = add_feature(rng, contract)
    due, delivered = rng.randint(BASE_MONTH, LAST_MONTH), rng.randint(BASE_MONTH, LAST_MONTH)
    order = Order(due, delivered, quantity=rng.randint(1, 500), is_excused=rng.random() < 0.2)
    assert audit(order, contract, tables)

    # Losing a row that was used usually loses the price. At a series' end, it may just move a link.
    # Before the first review no row is used, so any may go.
    used = needed_rows(order, contract, series_spans(tables))
    del tables[rng.choice(sorted(used or tables))]
    audit(order, contract, tables)


# Each kind of contract has a name, a number of cases, and what it adds to a plain contract.
KINDS = [
    ("plain", 500, []),
    ("reviewed", 250, [with_reviews]),
    ("reviewed and rounded", 200, [with_reviews, with_rounding]),
    ("rounded", 200, [with_rounding]),
    ("rounded, with capped shares", 100, [with_rounding, with_capped_shares]),
    ("reviewed and rounded, with capped shares", 50, [with_reviews, with_rounding, with_capped_shares]),
]

seeds = itertools.count()
for kind, count, features in KINDS:
    for seed in itertools.islice(seeds, count):
        try:
            audit_random_case(seed, features)
        except AssertionError:
            print(f"The audit failed for seed {seed}, whose contract is {kind}.")
            raise
