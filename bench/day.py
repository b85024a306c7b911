#!/usr/bin/env python3
"""Times a marketplace's working day: python3 bench/day.py FOLDER PROGRAM...

The first run writes the day's input to FOLDER. Each program then plays the day on a new store
there, and they all have to find the same winners.
"""
import math
import os
import random
import shutil
import sys
import time

MEASURES = ["rating", "freshness", "discount", "price", "in_stock"]
USUAL_RANGES = [400, 1000, 80, 20000, 1]
PRICE = MEASURES.index("price")

rng = random.Random(1)


def any_discount(freshness):
    if rng.random() < 0.5:
        return 0
    return 5 * max(1, min(16, round(rng.gauss(9 - 6 * freshness / 1000, 3.5))))


def any_product():
    rating = max(100, min(500, round(rng.gauss(420, 45))))
    freshness = int(1001 * rng.random() ** 3)
    discount = any_discount(freshness)
    price = max(49, int(math.exp(rng.gauss(7.8 + (rating - 420) / 120, 1.0))))
    return rating, freshness, discount, price, int(rng.random() < 0.8)


def any_weights():
    chosen = sorted(rng.sample(range(5), rng.randint(2, 5)))
    is_scaled = rng.random() < 0.85
    unit = 100000 if PRICE in chosen else 1000
    for at in chosen:
        if is_scaled:
            weight = max(1, round(unit / USUAL_RANGES[at] * rng.uniform(0.5, 2)))
        else:
            weight = rng.randint(1, 10)
        yield f"{MEASURES[at]}={-weight if at == PRICE else weight}"


def any_put(ids):
    known, values = rng.randrange(len(ids)), any_product()
    if rng.random() < 0.3:
        return f"{rng.randrange(10**12)} " + " ".join(map("{}={}".format, MEASURES, values))
    at = rng.randrange(5)
    return f"{ids[known]} {MEASURES[at]}={values[at]}"


def aged(freshness):
    return max(0, freshness - rng.randint(1, 10)) if rng.random() < 0.97 else 1000 - rng.randrange(50)


def write_csv(name, measures, rows):
    with open(name, "w") as file:
        file.writelines(",".join(map(str, row)) + "\n" for row in [["id", *measures], *rows])


def write_day():
    ids = rng.sample(range(1, 10**12), 1000000)
    products = [(id, *any_product()) for id in ids]
    write_csv("products.csv", MEASURES, products)
    for sale in range(10):
        rows = [(row[0], any_discount(row[2])) for row in rng.sample(products, 5000)]
        write_csv(f"sale{sale}.csv", ["discount"], rows)
    write_csv("fresh.csv", ["freshness"], [(row[0], aged(row[2])) for row in products])

    with open("day.txt", "w") as day:
        print("create create", *MEASURES, file=day)
        print("load load products.csv", file=day)
        for turn in range(200):
            count = 1000 if turn % 10 == 7 else 20
            print(f"top-{count} top", *any_weights(), "-n", count, file=day)
            print("put put", any_put(ids), file=day)
            if turn % 20 == 10:
                print(f"discounts load sale{turn // 20}.csv", file=day)
            if turn == 100:
                print("freshness load fresh.csv", file=day)


def play_day(program):
    """Prints the time that each kind of command took, and returns the winners."""
    shutil.rmtree("shop", ignore_errors=True)
    times = {}
    with open("output.txt", "w") as output:
        to_output = [(os.POSIX_SPAWN_DUP2, output.fileno(), 1)]
        for kind, *words in map(str.split, open("day.txt")):
            start = time.perf_counter()
            child = os.posix_spawn(program, [program, "shop", *words], {}, file_actions=to_output)
            assert os.waitpid(child, 0)[1] == 0, words
            times.setdefault(kind, []).append(1000 * (time.perf_counter() - start))

    print(f"{program}: {sum(map(sum, times.values())):.0f} ms")
    for kind, each in times.items():
        print(f"  {kind:10} {len(each):4} x {sum(each) / len(each):8.2f} ms")
    return [line for line in open("output.txt") if line.startswith("winner")]


programs = [os.path.abspath(program) for program in sys.argv[2:]]
os.makedirs(sys.argv[1], exist_ok=True)
os.chdir(sys.argv[1])
if not os.path.exists("day.txt"):
    write_day()
winners = [play_day(program) for program in programs]
assert all(found == winners[0] for found in winners), "the winners differ"
