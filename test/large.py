#!/usr/bin/env python3
"""Runs the built program on large logs from a simulated game, whose true waits are known."""
import collections
import json
import os
import random
import resource
import subprocess
import sys
import time

PARTIES = int(sys.argv[1]) if len(sys.argv) > 1 else 30_000
PHASES = ("searching", "confirming", "startup")
REGIONS = ("eu", "us", "asia")
DAY = 86_400


def line(second, event, **fields):
    at = time.strftime("%Y-%m-%dT%H:%M:%SZ", time.gmtime(second))
    return json.dumps({"at": at, "event": event, **fields}) + "\n"


def run(log, *options):
    with open("log.jsonl", "w") as file:
        file.writelines(log)
    warnings = subprocess.DEVNULL if "--skip-invalid" in options else None
    command = [os.environ["PROGRAM"], "log.jsonl", *options]
    return subprocess.check_output(command, stderr=warnings, timeout=60)


def simulate_party(name, log):
    """Logs one party's tickets, and returns its outcome, last region and members' phases."""
    now, region = random.randrange(DAY), random.choice(REGIONS)
    members = {f"{name}-0": collections.Counter()}

    def spend(phase, most):
        nonlocal now
        seconds = random.randint(1, most)
        now += seconds
        for phases in members.values():
            phases[phase] += seconds * 1000

    while True:
        ticket = f"t{len(log)}"
        reason = random.choice(["party_changed", "match_declined", "server_failed", None, None])
        log.append(line(now, "queued", ticket=ticket, region=region, players=list(members)))
        spend("searching", 60)
        if reason != "party_changed":
            log.append(line(now, "matched", ticket=ticket))
            spend("confirming", 20)
        if reason in ("server_failed", None):
            log.append(line(now, "confirmed", ticket=ticket))
            spend("startup", 90)
        if reason is None:
            log.extend(line(now, "entered", player=player) for player in members)
            return "played", region, members
        log.append(line(now, "canceled", ticket=ticket, reason=reason))
        if random.random() < 0.1:
            return "gave_up", region, members
        spend("searching", 10)
        if random.random() < 0.1:
            region = random.choice(REGIONS)
        if reason == "party_changed":
            members[f"{name}-{len(members)}"] = collections.Counter()


def check_a_day():
    log, truth, groups = [line(2 * DAY, "entered", player="late")], {}, {}
    for party in range(PARTIES):
        outcome, region, members = simulate_party(f"p{party}", log)
        for player, phases in members.items():
            truth[player] = (outcome, [phases[phase] for phase in PHASES])
            groups.setdefault((region, len(members), outcome), []).append(sum(phases.values()))
    random.shuffle(log)

    waits = [json.loads(row) for row in run(log, "--list", "--json").splitlines()]
    for wait in waits:
        phases = [wait["time"][f"{phase}_ms"] for phase in PHASES]
        assert (wait["outcome"], phases) == truth.pop(wait["player"]), wait
    assert not truth, f"{len(truth)} waits are missing"

    for group in json.loads(run(log, "--json"))["groups"]:
        for outcome in ("played", "gave_up"):
            if figures := group["tally"][outcome]:
                lengths = sorted(groups.pop((group["region"], group["party_size"], outcome)))
                assert figures["waits"] == len(lengths), group
                assert figures["median_ms"] == lengths[(len(lengths) - 1) // 2], group
                assert figures["p90_ms"] == lengths[(9 * len(lengths) - 1) // 10], group
                assert figures["longest_ms"] == lengths[-1], group
                assert figures["mean"]["total_ms"] == sum(lengths) // len(lengths), group
    assert not groups, f"{len(groups)} groups are missing"
    check_periods(log, waits)
    check_regions(log, waits)


def check_periods(log, waits):
    """A window and its minutes have just the waits and restarts that the full list puts there."""
    first, end = "1970-01-01T06:00:00.000Z", "1970-01-01T18:00:30.000Z"
    window = ("--from", first, "--until", end)
    listed = [json.loads(row) for row in run(log, "--list", "--json", *window).splitlines()]
    assert listed == [wait for wait in waits if first <= wait["start"] < end]

    expected = collections.defaultdict(lambda: [0, 0])

    def count(column, region, at):
        if first <= at < end:
            for row in (region, None):
                expected[row, f"{at[:16]}:00.000Z"][column] += 1

    for wait in waits:
        tickets = wait["tickets"]
        count(0, tickets[-1]["region"], wait["start"])
        for old, new in zip(tickets, tickets[1:]):
            count(1, old["region"], new["start"])

    for period in json.loads(run(log, "--json", "--every", "1m", *window))["periods"]:
        tally = period["tally"]
        counts = [tally["waits"], sum(cause["restarts"] for cause in tally["causes"])]
        assert counts == expected.pop((period["region"], period["start"])), period
    assert not expected, f"{len(expected)} periods are missing"


def check_regions(log, waits):
    """A region has just its own part of the full report, and all of them together have it all."""
    listed = [json.loads(row) for row in run(log, "--list", "--json", "--region=eu").splitlines()]
    assert listed == [wait for wait in waits if wait["tickets"][-1]["region"] == "eu"]

    timeline = ("--json", "--every", "1h")
    whole, own = (json.loads(run(log, *timeline, *options)) for options in ([], ["--region=eu"]))
    assert own["groups"] == [group for group in whole["groups"] if group["region"] == "eu"]
    periods = [period for period in whole["periods"] if period["region"] == "eu"]
    assert own["periods"] == periods + [{**period, "region": None} for period in periods]
    assert json.loads(run(log, *timeline, *(f"--region={name}" for name in REGIONS))) == whole


def check_extremes(size):
    """One very long wait and one very large party would each expose work that's quadratic."""
    log = [line(n, "queued", ticket=f"t{n}", region="eu", players=["ann"]) for n in range(size)]
    log.append(line(size, "entered", player="ann"))
    crowd = [f"p{n}" for n in range(size)]
    log.append(line(size, "queued", ticket="crowd", region="eu", players=crowd))
    log.append(line(size, "queued", ticket="crowd", region="eu", players=crowd[::-1]))
    overall = json.loads(run(log, "--json"))["overall"]
    assert overall["played"]["restarts"] == size - 1 and overall["unfinished"] == size, overall

    # Each second has a restart or the crowd, and so a row for its region and one for everyone.
    assert run(log, "--every", "1s").count(b" 1970-") == 2 * (size + 1)


def check_repeats(size):
    """No short line, kept or refused, may cost as much as the large ticket that it's about."""
    long = "a" * 100 * size  # As a reason, it's first by name, so it stays on its ticket.
    small = {
        "queued": {"region": "eu", "players": ["ann"]},
        "matched": {},
        "confirmed": {},
        "canceled": {"reason": "left"},
    }
    for event, fields in (
        ("queued", {"region": "eu", "players": [f"p{n}" for n in range(size)]}),
        ("queued", {"region": long, "players": ["ann"]}),
        ("canceled", {"reason": long}),
    ):
        log = [line(0, event, ticket="t", **fields)]
        log += [line(0, kind, ticket="t", **small[kind]) for kind in small] * size
        waits = json.loads(run(log, "--json", "--skip-invalid"))["overall"]["waits"]
        assert waits == len(fields.get("players", ["ann"])), event


def timed(log, *options):
    """Returns the output, and the processor time that it took, which other load hardly changes."""
    before = resource.getrusage(resource.RUSAGE_CHILDREN)
    output = run(log, *options)
    after = resource.getrusage(resource.RUSAGE_CHILDREN)
    return output, after.ru_utime + after.ru_stime - before.ru_utime - before.ru_stime


def check_many_names(size, named):
    """Naming many players or regions, some not in the log, is about as fast as naming none."""
    ids = [f"n{n:07}" for n in range(2 * size)]
    log = [line(0, "queued", ticket=id, region=id, players=[id]) for id in ids[:size]]
    everyone, usual = timed(log, "--list", "--json")
    names = set(random.sample(ids, named))
    chosen = [row for row in everyone.splitlines() if json.loads(row)["player"] in names]
    for option in ("--region", "--player"):
        listed, seconds = timed(log, "--list", "--json", *(f"{option}={name}" for name in names))
        assert listed.splitlines() == chosen, option
        assert seconds < 2 * usual, f"{option} took {seconds:.1f} s, and everyone {usual:.1f} s"


random.seed(1)
check_extremes(100_000)
check_repeats(100_000)
check_a_day()
check_many_names(200_000, 25_000)
