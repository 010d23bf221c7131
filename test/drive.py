"""Simulates a drive whose true herds are known, for the scripts in this folder."""
import csv
import math
import random

METRES_PER_DEGREE = 111_195
LATITUDE, LONGITUDE = -19.2, 15.9
TYPICAL_SIZES = {"springbok": 22, "zebra": 9, "wildebeest": 12, "gemsbok": 4, "kudu": 4, "giraffe": 3}
SHEET_COLUMNS = ["odometer_km", "species", "size", "distance_m", "bearing"]
STEP = 100  # Metres between waypoints, which is also what the odometer resolves.


def winding_road(km, rng):
    """Returns (east, north, heading) for each waypoint."""
    road, east, north, heading = [], 0.0, 0.0, 1.0
    for step in range(km * 1000 // STEP + 1):
        heading += 0.2 * (1.4 + 1.3 * math.sin(step / 22) - heading) + rng.gauss(0, 0.1)
        road.append((east, north, heading))
        east += STEP * math.sin(heading)
        north += STEP * math.cos(heading)
    return road


def note(rng, road, at, east, north, species, size):
    """One row of a sheet, with a ranger's errors of distance, bearing and count."""
    across, along = east - road[at][0], north - road[at][1]
    distance = round(math.hypot(across, along) * rng.lognormvariate(0, 0.12), -1)
    bearing = 5 * round((math.degrees(math.atan2(across, along)) + rng.gauss(0, 4)) / 5) % 360
    return [at * STEP / 1000, species, max(1, round(size * rng.uniform(0.85, 1))), int(distance), bearing]


def save(name, header, rows):
    with open(name, "w", newline="") as file:
        csv.writer(file, lineterminator="\n").writerows([header, *rows])


def simulate(km, herd_count, seed, names=tuple(TYPICAL_SIZES)):
    """Writes route.csv, ann.csv and ben.csv. Returns (size, ann's lines, ben's lines) for each herd."""
    rng = random.Random(seed)
    road = winding_road(km, rng)
    sheets, truth = ([], []), []
    for at in sorted(rng.randrange(5, len(road) - 5) for _ in range(herd_count)):
        species = rng.choice(names)
        size = max(1, round(TYPICAL_SIZES[species] * rng.lognormvariate(0, 0.6)))
        offset = rng.triangular(0, 600, 0) * rng.choice([-1, 1])
        east = road[at][0] + offset * math.cos(road[at][2])
        north = road[at][1] - offset * math.sin(road[at][2])
        lines = ([], [])
        for ranger, skill in enumerate([0.9, 0.75]):
            if rng.random() > skill * math.exp(-abs(offset) / 800):
                continue
            seen_at = at + rng.choice([-2, -1, -1, 0, 0, 0, 0, 3])
            label = "unknown" if abs(offset) > 300 and rng.random() < 0.15 else species
            is_split = ranger == 1 and size >= 8 and lines[0] and rng.random() < 0.2
            parts = [(size // 3, -25), (size - size // 3, 25)] if is_split else [(size, 0)]
            for part, shift in parts:
                sheets[ranger].append(note(rng, road, seen_at, east + shift, north, label, part))
                lines[ranger].append(len(sheets[ranger]) + 1)
        truth.append((size, tuple(lines[0]), tuple(lines[1])))

    waypoints = []
    for step, (east, north, _) in enumerate(road):
        latitude = LATITUDE + north / METRES_PER_DEGREE
        longitude = LONGITUDE + east / METRES_PER_DEGREE / math.cos(math.radians(LATITUDE))
        waypoints.append([step * STEP / 1000, f"{latitude:.5f}", f"{(longitude + 180) % 360 - 180:.5f}"])
    save("route.csv", ["odometer_km", "latitude", "longitude"], waypoints)
    for name, sheet in zip(["ann.csv", "ben.csv"], sheets):
        save(name, SHEET_COLUMNS, sheet)
    return truth
