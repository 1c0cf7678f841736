"""Writes the tables of a made-up country, from 2019-01 to a cut-off of 2024-02.

    python3 demo/make_country.py FOLDER [--clean] [--more-districts N] [--seed N]

Every birth, death and move is drawn at random, with seasons and reporting delays. Unless it's
--clean, one fault of each kind is then planted: see `misreport` and `misprint`.
"""
import argparse
import csv
import math
import os
import random
from collections import Counter

FIRST_YEAR, MONTHS = 2019, 62
MERGER_MONTH = 30  # Dale and Ely become Daleby in 2021-07.

# The chance of registering after 0, 1, 2 ... months. A few events come years late as well.
FAST, SLOW = [85, 12, 3], [10, 25, 30, 20, 10, 5]

# name, people, delay, months between returns
DISTRICTS = [
    ("Ash", 200_000, FAST, 1),
    ("Birch", 150_000, SLOW, 1),
    ("Cliff", 120_000, FAST, 3),
    ("Dale", 90_000, FAST, 1),
    ("Ely", 40_000, SLOW, 1),
    ("Fen", 110_000, FAST, 1),
    ("Glen", 900, SLOW, 1),
]


def month_text(month):
    return f"{FIRST_YEAR + month // 12}-{month % 12 + 1:02}"


def age_text(age):
    return "100+" if age >= 100 else str(age)


def draw(trials, chance):
    """How many of the trials succeed, found by jumping from one success to the next."""
    count, at = 0, 0
    while True:
        at += int(math.log(1 - random.random()) / math.log(1 - chance)) + 1
        if at > trials:
            return count
        count += 1


def death_rate(age):
    return min(0.0003 + 0.00004 * math.exp(0.092 * age), 0.6)


def name_in(month, district):
    return "Daleby" if district in ("Dale", "Ely") and month >= MERGER_MONTH else district


def misreport(event, district, age, occurred, registered):
    """What a careless office sends in for one event, or None if it's lost."""
    if district == "Ash" and event == "death" and occurred // 12 == 2 and random.random() < 0.3:
        age = 5 * round(age / 5) if 23 <= age <= 97 else age
    if district == "Birch" and event == "birth" and registered == 39:
        return None
    if district == "Fen" and event == "birth" and occurred // 12 == 1 and random.random() < 0.1:
        occurred = 12
    return event, district, age, occurred, registered


def misprint(tables):
    tables["population"]["Glen", 2024, "41"] += 60
    tables["totals"]["Cliff", 2020, "death"] += 9
    tables["events"]["death", "Daleby", "unknown", "1900-01", "2023-05"] += 3


def simulate(district, size, delay, batch, tables, is_clean):
    def register(event, age, occurred):
        lag = random.choices(range(len(delay)), delay)[0]
        if random.random() < 0.003:
            lag += random.randrange(36)
        registered = (occurred + lag) // batch * batch + batch - 1
        row = (event, district, age, occurred, registered)
        row = row if is_clean else misreport(*row)
        if row is None or registered >= MONTHS:
            return
        _, _, age, occurred, _ = row
        name = name_in(registered, district)
        tables["events"][event, name, age_text(age), month_text(occurred), month_text(registered)] += 1
        for place in (name_in(MONTHS, district), "*"):
            tables["totals"][place, FIRST_YEAR + occurred // 12, event] += 1

    by_birth_year, survival = Counter(), 1.0
    for age in range(105):
        by_birth_year[FIRST_YEAR - 1 - age] = round(size / 76 * survival * random.uniform(0.96, 1.04))
        survival *= 1 - death_rate(age)

    for month in range(MONTHS):
        year, name = FIRST_YEAR + month // 12, name_in(month, district)
        if month % 12 == 0:
            for born, count in by_birth_year.items():
                tables["population"][name, year, age_text(year - 1 - born)] += count

        for _ in range(draw(size, 0.012 / 12)):
            by_birth_year[year] += 1
            register("birth", min(max(round(random.gauss(30, 5.5)), 15), 50), month)

        winter = 1 + 0.15 * math.cos(month * math.pi / 6)
        for born in list(by_birth_year):
            def age():
                return max(year - born - (random.random() > (month % 12 + 0.5) / 12), 0)

            for _ in range(draw(by_birth_year[born], death_rate(year - born) * winter / 12)):
                by_birth_year[born] -= 1
                register("death", age(), month)
            for direction, change in (("arrivals", 1), ("departures", -1)):
                for _ in range(draw(by_birth_year[born], 0.005 / 12)):
                    by_birth_year[born] += change
                    tables[direction][name, year, age_text(age())] += 1


def write(folder, name, header, rows):
    with open(os.path.join(folder, name), "w", newline="") as file:
        writer = csv.writer(file, lineterminator="\n")
        writer.writerow(header.split(","))
        writer.writerows(rows)


def main():
    parser = argparse.ArgumentParser(description="Writes the tables of a made-up country.")
    parser.add_argument("folder")
    parser.add_argument("--clean", action="store_true", help="plant no faults")
    parser.add_argument("--more-districts", type=int, default=0, help="add sound districts")
    parser.add_argument("--seed", type=int, default=1)
    options = parser.parse_args()
    random.seed(options.seed)

    more = [
        (f"District {n}", int(300 * 1000 ** random.random()), random.choice([FAST, SLOW]),
         random.choice([1, 1, 1, 2, 3, 12]))
        for n in range(options.more_districts)
    ]
    tables = {name: Counter() for name in ("events", "population", "arrivals", "departures", "totals")}
    for district in DISTRICTS + more:
        simulate(*district, tables, options.clean)
    if not options.clean:
        misprint(tables)

    os.makedirs(options.folder, exist_ok=True)
    for name, header in (
        ("events", "event,district,age,occurred,registered,count"),
        ("population", "district,year,age,count"),
        ("totals", "district,year,measure,total"),
    ):
        write(options.folder, f"{name}.csv", header, (key + (n,) for key, n in tables[name].items()))
    arrivals, departures = tables["arrivals"], tables["departures"]
    write(options.folder, "migration.csv", "district,year,age,arrivals,departures",
          (key + (arrivals[key], departures[key]) for key in arrivals + departures))
    write(options.folder, "boundaries.csv", "month,from,to",
          ((month_text(MERGER_MONTH), old, "Daleby") for old in ("Dale", "Ely")))


main()
