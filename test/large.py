#!/usr/bin/env python3
# Plays the officials of a large weekend against the built program, $PROGRAM, through its outbox.
# Some matches change on the way. Then checks the accepted offers against the rules.
# Usage: large.py [MATCHES OFFICIALS]
import collections, datetime, itertools, json, math, os, pathlib, random, subprocess, sys, time

MATCH_COUNT, OFFICIAL_COUNT = map(int, sys.argv[1:] or (600, 350))
REST, KMH, REGIONS = 20, 40, ["north", "east", "south", "west"]
rng = random.Random(1)


def clock(minute):
    at = datetime.datetime(2027, 1, 9) + datetime.timedelta(minutes=minute)
    return at.strftime("%Y-%m-%d %H:%M")


def minute_of(text):
    return datetime.datetime.fromisoformat(text + "+00:00").timestamp() / 60


def somewhere():
    return {"lat": rng.uniform(53.5, 54), "lon": rng.uniform(-2, -1.2)}


def new_match(number):
    start = rng.choice([0, 1440]) + rng.randrange(8 * 60, 17 * 60, 15)
    is_adult = rng.random() < 0.4
    home, away = rng.sample(sorted(club_of), 2)
    return {
        "name": f"M{number}", "start": clock(start), "end": clock(start + (105 if is_adult else 60)),
        "venue": rng.choice(sorted(venues)), "home": home, "away": away,
        "referee_grade": rng.randint(3, 5) if is_adult else rng.randint(1, 2),
        "assistant_grades": [2, 1] if is_adult else rng.choice([[], [1, 1]]),
    }


def new_official(number):
    days = rng.choice([[0], [1440], [0, 1440]])
    return {
        "name": f"O{number}", "region": rng.choice(REGIONS), "home": somewhere(),
        "grade": rng.randint(1, 5),
        "available": [
            {"from": clock(day + rng.choice([480, 720])), "to": clock(day + rng.choice([900, 1200]))}
            for day in days
        ],
        "conflicts": rng.sample([*clubs, *club_of], rng.randint(0, 4)),
    }


def trip_minutes(a, b):
    def point(match):
        lat, lon = (math.radians(venues[match["venue"]][axis]) for axis in ("lat", "lon"))
        return math.cos(lat) * math.cos(lon), math.cos(lat) * math.sin(lon), math.sin(lat)

    return 2 * 6371 * math.asin(math.dist(point(a), point(b)) / 2) * 60 / KMH


def answer(offer):
    roll = rng.random()
    if roll < 0.01:
        gone.add(offer["to"])
        return f"withdraw {offer['to']}"
    if roll < 0.03:
        newcomer = new_official(len(officials))
        officials[newcomer["name"]] = newcomer
        return f"signup {json.dumps(newcomer)}"  # The offer itself goes unanswered.
    return f"{'decline' if roll < 0.15 else 'accept'} {offer['offer']} {offer['to']}"


def change_a_match():
    roll, fresh = rng.random(), new_match(len(matches) + len(called_off))
    if roll < 0.25:
        matches[fresh["name"]] = fresh
        return f"add {json.dumps(fresh)}"
    match = matches[rng.choice(sorted(matches))]
    if roll < 0.5:
        called_off.append(matches.pop(match["name"]))
        return f"cancel {match['name']}"
    length = minute_of(match["end"]) - minute_of(match["start"])
    end = clock(minute_of(fresh["start"]) - minute_of(clock(0)) + length)
    match.update(start=fresh["start"], end=end, venue=fresh["venue"])
    return "move " + json.dumps({key: match[key] for key in ("name", "start", "venue")})


# Half the time it brings in a team that the official who has just answered has a conflict with.
def change_teams(offer):
    name = offer["text"].split(" for ")[1].split(",")[0]
    match = matches.get(name) or matches[rng.choice(sorted(matches))]
    conflicts = officials[offer["to"]]["conflicts"]
    spare = sorted(set(club_of) - {match["home"], match["away"]})
    awkward = [team for team in spare if team in conflicts or club_of[team] in conflicts]
    side = rng.choice(["home", "away"])
    match[side] = rng.choice(rng.choice([awkward or spare, spare]))
    brought_in[match["name"]] |= {match[side], club_of[match[side]]}
    return "teams " + json.dumps({key: match[key] for key in ("name", side)})


def collect_mail():
    messages = []
    for path in sorted(pathlib.Path("w/outbox").glob("*/[0-9]*.jsonl")):
        messages += map(json.loads, path.read_text().splitlines())
        path.unlink()
    mail.extend(messages)
    return messages


# Signs up someone with no hours. Once the log has them, every earlier line has been applied.
def wait_until_caught_up(name):
    marker = {"name": name, "region": "north", "home": {"lat": 0, "lon": 0}, "grade": 0,
              "available": [], "conflicts": []}
    print("signup", json.dumps(marker), file=program.stdin, flush=True)
    log = pathlib.Path("w/offers.json")
    while not (log.exists() and f'"{name}"' in (text := log.read_text()) and '"unsent":[]' in text):
        assert program.poll() is None, pathlib.Path("err").read_text()
        time.sleep(0.05)


venues = {f"V{n}": somewhere() for n in range(60)}
clubs = {f"C{n}": [f"C{n} T{t}" for t in range(10)] for n in range(40)}
club_of = {team: club for club, teams in clubs.items() for team in teams}
matches = {m["name"]: m for m in map(new_match, range(MATCH_COUNT))}
officials = {o["name"]: o for o in map(new_official, range(OFFICIAL_COUNT))}
gone, mail, called_off = set(), [], []
brought_in = collections.defaultdict(set)
pathlib.Path("weekend.json").write_text(json.dumps({
    "rest_minutes": REST, "travel_kmh": KMH, "regions": REGIONS,
    "venues": [{"name": name, "location": at} for name, at in venues.items()],
    "clubs": [{"name": name, "teams": teams} for name, teams in clubs.items()],
    "matches": list(matches.values()), "officials": list(officials.values()),
}))

started = time.monotonic()
with open("out", "w") as out, open("err", "w") as err:
    program = subprocess.Popen(
        [os.environ["PROGRAM"], "weekend.json", "w"],
        stdin=subprocess.PIPE, stdout=out, stderr=err, text=True,
    )

# Answer the mail in rounds, until one brings no new offers.
for round_number in itertools.count():
    wait_until_caught_up(f"Marker {round_number}")
    offers = [message for message in collect_mail() if message["kind"] == "offer"]
    if not offers:
        break
    rng.shuffle(offers)
    for offer in offers:
        print(answer(offer), file=program.stdin)
        if rng.random() < 0.05:
            print(change_a_match(), file=program.stdin)
        if rng.random() < 0.05:
            print(change_teams(offer), file=program.stdin)
program.stdin.close()
assert program.wait() == 0, pathlib.Path("err").read_text()
assert "can't" not in pathlib.Path("err").read_text()
collect_mail()

log = json.loads(pathlib.Path("w/offers.json").read_text())["history"]["offers"]
outcomes = {offer["number"]: offer["ending"]["outcome"] for offer in log}
withdrawn = {n for n, outcome in outcomes.items() if outcome not in ("accepted", "declined")}
accepted = [o for o in log if outcomes[o["number"]] == "accepted" and not o["is_given_up"]]
released = {offer["number"] for offer in accepted if "voided_by" in offer}
asked = {m["offer"]: m["text"] for m in mail if m["kind"] == "offer"}
assert set(asked) == set(outcomes)
assert {m["offer"] for m in mail if m["kind"] == "withdrawal"} == withdrawn | released

conflicted = [offer for offer in accepted if offer.get("voided_by") == "new_conflict"]
assert conflicted
assert all(brought_in[o["match"]] & set(officials[o["official"]]["conflicts"]) for o in conflicted)

booked, crews = collections.defaultdict(list), collections.defaultdict(list)
for offer in accepted:
    if offer["number"] in released:
        continue
    match, official = matches[offer["match"]], officials[offer["official"]]
    assert f"{match['start']} to {match['end'][-5:]}, {match['venue']}?" in asked[offer["number"]]
    sides = {match["home"], match["away"], club_of[match["home"]], club_of[match["away"]]}
    assert official["name"] not in gone and not sides & set(official["conflicts"]), offer
    assert official["grade"] >= [match["referee_grade"], *match["assistant_grades"]][offer["role"]]
    assert any(h["from"] <= match["start"] and match["end"] <= h["to"] for h in official["available"])
    booked[official["name"]].append(match)
    crews[match["name"]].append(offer["role"])

for name, theirs in booked.items():
    for a, b in itertools.combinations(sorted(theirs, key=lambda match: match["start"]), 2):
        assert minute_of(b["start"]) - minute_of(a["end"]) >= trip_minutes(a, b) + REST, (name, a, b)

assert all(len(roles) == len(set(roles)) for roles in crews.values())
staffed = sum(len(crews[name]) == 1 + len(m["assistant_grades"]) for name, m in matches.items())
assert staffed > MATCH_COUNT / 2
assert pathlib.Path("out").read_text().startswith(f"SLATE ({staffed:,} of {len(matches):,} matches)")
print(f"{staffed} of {len(matches)} staffed, {len(log)} offers, {time.monotonic() - started:.1f} s")
