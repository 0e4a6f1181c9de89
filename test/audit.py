#!/usr/bin/env python3
"""Checks the built program's calculations as a city's auditor would.

For random contracts and indexes, each printed input is looked up in the contract or the tables,
and each printed result is worked out again from the figures that are printed before it.
"""
import json
import math
import os
import random
import re
import subprocess
from fractions import Fraction

INDEXES = ["wages", "metals", "electronics"]
BASE_MONTH = 2016 * 12 + 5
LAST_MONTH = 2028 * 12


def month_text(month):
    return f"{month // 12}-{month % 12 + 1:02}"


def rounded(value, places):
    return Fraction(math.floor(value * 10**places + Fraction(1, 2)), 10**places)


def exact(number):
    return Fraction(str(number))


def random_tables(rng):
    """Series with one decimal place. Some overlap their successors, and some don't."""
    tables = {}
    for index in INDEXES:
        for base_year in (2015, 2020, 2025):
            tenths = 1000
            first = (base_year + 1) * 12
            for month in range(first, first + 60 + rng.choice([0, 0, 1, 7])):
                tenths += rng.randint(-14, 16)
                tables[index, base_year, month_text(month)] = tenths / 10
    return tables


def random_limits(rng):
    limits = {
        "threshold": {"percent": rng.randint(0, 50) / 10, "counts": rng.choice(["whole", "excess"])},
        "max_rise": rng.randint(0, 150) / 10,
        "max_fall": rng.randint(0, 50) / 10,
    }
    return {name: limit for name, limit in limits.items() if rng.random() < 0.4}


def random_contract(rng):
    hundredths = [rng.randint(0, 3333) for _ in INDEXES]
    shares = [
        {"percent": part / 100, "index": index, "base_year": 2015, "limits": random_limits(rng)}
        for part, index in zip(hundredths, INDEXES)
    ]
    product = {
        "id": "head",
        "price": rng.randint(1, 5_000_000) / 100,
        "fixed_percent": (10000 - sum(hundredths)) / 100,
        "shares": shares,
        "limits": random_limits(rng),
    }
    return {
        "name": "Signals",
        "base_month": month_text(BASE_MONTH),
        "lag_months": rng.randint(0, 3),
        "average_months": rng.choice([1, 3, 6]),
        "products": [product],
    }


def figures(pattern, text):
    """The numbers at each # of the pattern."""
    found = re.search(pattern.replace("#", r"([-+]?[\d.]+)"), text)
    assert found, f"no line matches {pattern}"
    return [Fraction(number) for number in found.groups()]


def audit_links(section, index, tables):
    """Returns the factor that takes each base year to the contract's."""
    factors = {2015: Fraction(1)}
    pattern = r"Link (.+?)  +([\d.]+) \((\d+)=100\) = ([\d.]+) \((\d+)=100\)"
    for period, old, old_year, new, new_year in re.findall(pattern, section):
        old, new, old_year, new_year = exact(old), exact(new), int(old_year), int(new_year)
        if period == f"sum of {new_year}":
            year = [month_text(new_year * 12 + month) for month in range(12)]
            assert old == sum(exact(tables[index, old_year, month]) for month in year)
            assert new == 1200
        else:
            assert old == exact(tables[index, old_year, period])
            assert new == exact(tables[index, new_year, period])
        factors[new_year] = factors[old_year] * old / new
    return factors


def audit_mean(section, label, months, index, tables):
    factors = audit_links(section, index, tables)
    readings = re.findall(label + r" (\d+-\d+) +([\d.]+)(?: \((\d+)=100\).* ≈ ([\d.]+))?", section)
    assert [reading[0] for reading in readings] == months
    levels = []
    for month, value, year, shown in readings:
        base_year = int(year or 2015)
        assert exact(value) == exact(tables[index, base_year, month])
        levels.append(exact(value) * factors[base_year])
        assert exact(shown or value) == rounded(levels[-1], 4)
    return sum(levels) / len(levels)


def audit_change(section, ratio, limits):
    """Returns the factor that's left after the limits."""
    change, factor = figures(r"Change +#% \(.* = #\)", section)
    assert factor == rounded(ratio, 6) == 1 + change / 100
    if "threshold" in limits:
        threshold = exact(limits["threshold"]["percent"])
        if abs(change) <= threshold:
            change = Fraction(0)
        elif limits["threshold"]["counts"] == "excess":
            change -= threshold if change > 0 else -threshold
        assert figures(r"After threshold +#% \(#%", section) == [change, threshold]
    if "max_rise" in limits:
        assert figures("#% up", section) == [exact(limits["max_rise"])]
        change = min(change, exact(limits["max_rise"]))
    if "max_fall" in limits:
        assert figures("#% down", section) == [exact(limits["max_fall"])]
        change = max(change, -exact(limits["max_fall"]))
    if "max_rise" in limits or "max_fall" in limits:
        assert figures("After cap +#%", section) == [change]
    return 1 + change / 100


def audit_quote(text, month, contract, tables):
    """Returns the unit price."""
    def ending(last):
        return [month_text(last - back) for back in reversed(range(contract["average_months"]))]

    [product] = contract["products"]
    *index_sections, shares_section, price_section = text.split("\n\n")[1 : len(INDEXES) + 3]
    current_months = ending(max(month - contract["lag_months"], BASE_MONTH))
    total = exact(product["fixed_percent"])
    assert figures("fixed +#% +# +#%", shares_section) == [total, 1, total]
    for share, section in zip(product["shares"], index_sections):
        index, percent = share["index"], exact(share["percent"])
        base = audit_mean(section, "Base", ending(BASE_MONTH), index, tables)
        current = audit_mean(section, "Current", current_months, index, tables)
        factor = audit_change(section, current / base, share["limits"])
        assert figures(index + " +#% +# +#%", shares_section) == [percent, factor, percent * factor]
        total += percent * factor

    assert figures("Total +100% +#%", shares_section) == [total]
    factor = audit_change(price_section, total / 100, product["limits"])
    original = exact(product["price"])
    price = rounded(original * factor, 2)
    assert figures("Unit price +EUR # × # = EUR #", price_section) == [original, factor, price]
    return price


def audit(rng):
    contract, tables = random_contract(rng), random_tables(rng)
    with open("contract.json", "w") as file:
        json.dump(contract, file)
    with open("indexes.csv", "w") as file:
        print("index,base_year,month,value", file=file)
        for key, value in tables.items():
            print(*key, value, sep=",", file=file)

    due, delivered = rng.randint(BASE_MONTH, LAST_MONTH), rng.randint(BASE_MONTH, LAST_MONTH)
    quantity = rng.randint(1, 500)
    text = subprocess.check_output(
        [os.environ["PROGRAM"], "contract.json", "indexes.csv", "head", f"{month_text(delivered)}-15"]
        + ["--due", f"{month_text(due)}-15", "--quantity", str(quantity)],
        encoding="utf-8",
    )
    try:
        quotes = text.split("Price on the ")[1:]
        months = [delivered, due] if delivered > due else [delivered]
        assert len(quotes) == len(months)
        price = min(audit_quote(*each, contract, tables) for each in zip(quotes, months))
        assert figures("Invoice: # × EUR # = EUR #", text) == [quantity, price, quantity * price]
    except AssertionError:
        print(text)
        raise


for seed in range(500):
    audit(random.Random(seed))
