"""Prints made-up ridership as CSV: python3 make_trips.py DAYS [STATIONS [TRIPS_PER_WEEKDAY]]

It simulates riders, and knows nothing of how the packer models them. Commuters have a home, a
workplace and usual hours, and ride back in the evening. Other riders prefer nearby stations, and
some travel in groups. Every day has its own weather, and some have a crowd at the stadium.
"""
import collections
import datetime
import itertools
import math
import random
import sys

CASUAL_BY_HOUR = [1, 0.1, 0, 0, 0.2, 1, 2, 3, 4, 5, 6, 7, 8, 8, 8, 8, 8, 8, 8, 6, 5, 4, 3, 2]

PLACES = """Ash Bank Bay Broadway Canal Castle Central Church Dock Elm Fulton Grand Harbor Jefferson Lake
Lexington Market Mill Museum Oak Park Pennsylvania Queens River Union University Washington""".split()
KINDS = ["", "", " St", " Ave", " Sq", " Road", " Heights", " Junction", " Boulevard"]


def station_names(size):
    """Returns different names of 4 to 25 bytes. As in a real city, many begin or end alike."""
    rng = random.Random(2)
    names = {}
    while len(names) < size:
        corner = rng.choice(["", "", f" & {rng.randint(1, 99)} St", f" & {rng.choice(PLACES)}"])
        name = rng.choice(PLACES) + rng.choice(KINDS) + corner
        if 4 <= len(name) <= 25:
            names[name] = None

    return list(names)


def main(days, size=50, volume=400_000):
    rng = random.Random(1)
    names = station_names(size)
    places = [(rng.gauss(0, 10), rng.gauss(0, 10)) for _ in names]
    homes = [rng.lognormvariate(0, 0.5) for _ in names]
    jobs = [rng.lognormvariate(0, 0.9) * math.exp(-math.hypot(*place) / 8) for place in places]
    sights = [math.sqrt(home * job) for home, job in zip(homes, jobs)]
    pairs = list(itertools.product(range(size), repeat=2))
    ties = [rng.lognormvariate(0, 0.5) for _ in pairs]

    def pair_weights(origins, destinations, reach):
        return list(itertools.accumulate(
            origins[a] * destinations[b] * ties[min(a, b) * size + max(a, b)]
            * (0.03 if a == b else math.exp(-math.dist(places[a], places[b]) / reach))
            for a, b in pairs))

    casual = pair_weights(sights, sights, 8)
    commuters = [
        (home, work, rng.gauss(8.4, 1.2) - math.dist(places[home], places[work]) / 40)
        for home, work in rng.choices(
            pairs, cum_weights=pair_weights(homes, jobs, 15), k=int(volume * 0.38))]

    for offset in range(days):
        date = datetime.date(2024, 1, 1) + datetime.timedelta(offset)
        is_off = date.weekday() >= 5 or rng.random() < 0.03
        weather = rng.uniform(0.85, 1.1)
        trips = collections.Counter()
        working = int(len(commuters) * weather * (0.06 if is_off else 0.8))
        for home, work, usual in rng.sample(commuters, working):
            trips[int(usual + rng.random() - 0.5) % 24, home, work] += 1
            trips[int(usual + 8 + 2 * rng.random()) % 24, work, home] += 1

        for hour, level in enumerate(CASUAL_BY_HOUR):
            parties = int(volume * 0.3 * weather * level / sum(CASUAL_BY_HOUR))
            sizes = rng.choices([1, 2, 3, 4], [80, 15, 3, 2], k=parties)
            for (a, b), riders in zip(rng.choices(pairs, cum_weights=casual, k=parties), sizes):
                trips[hour, a, b] += riders

        if rng.random() < 0.2:
            for home in rng.choices(range(size), homes, k=volume // 150):
                trips[18, home, 0] += 2
                trips[22, 0, home] += 2

        prefix = date.isoformat()
        rows = sorted((hour, names[a], names[b], count) for (hour, a, b), count in trips.items())
        sys.stdout.write("".join(f"{prefix},{hour},{a},{b},{n}\n" for hour, a, b, n in rows))


main(*map(int, sys.argv[1:]))
