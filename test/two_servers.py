#!/usr/bin/env python3
"""Runs two copies of the built server on one database, with the largest batches and racing requests."""
import csv
import io
import itertools
import json
import os
import random
import subprocess
import time
import urllib.error
import urllib.request
from concurrent.futures import ThreadPoolExecutor
from contextlib import contextmanager
from datetime import datetime, timedelta, timezone

PORTS = [int(os.environ["PORT"]), int(os.environ["PORT"]) + 1]
LOGIN = {"name": "olga", "password": "a password for this script"}
START = datetime(2024, 2, 1, tzinfo=timezone.utc)
MAX_SAMPLES = 10_000
HIGH, LOW = 5000, 0


def call(method, path, token=None, body=None, copy=0):
    request = urllib.request.Request(f"http://127.0.0.1:{PORTS[copy]}{path}", method=method)
    if token:
        request.add_header("authorization", f"Bearer {token}")
    if body is not None:
        request.add_header("content-type", "application/json")
        request.data = json.dumps(body).encode()
    try:
        with urllib.request.urlopen(request, timeout=60) as reply:
            return reply.status, reply.read().decode("utf-8-sig")
    except urllib.error.HTTPError as refusal:
        return refusal.code, refusal.read().decode()


def json_of(*args, **options):
    status, text = call(*args, **options)
    assert status in (200, 201), (args[:2], status, text)
    return json.loads(text)


def wait_until_ready(copy):
    for _ in range(300):
        try:
            if call("GET", "/healthz", copy=copy)[0] == 200:
                return
        except OSError:
            pass
        time.sleep(0.1)
    raise AssertionError("the server didn't start")


def add_dock(operator, name, hold_ms, max_gap_ms):
    """Adds a station with one dock, and returns the dock's id and the station's key."""
    station = json_of("POST", "/stations", operator, {"name": name})["id"]
    rule = {"high_mv": 3000, "low_mv": 1000, "hold_ms": hold_ms, "max_gap_ms": max_gap_ms}
    dock = json_of("POST", f"/stations/{station}/docks", operator, {"name": "A", "rule": rule})
    key = json_of("POST", f"/stations/{station}/key", operator, {"password": LOGIN["password"]})
    return dock["id"], key["key"]


def batch_of(seconds, voltage_at):
    times = [(second, START + timedelta(seconds=second)) for second in seconds]
    return {"samples": [{"at": at.isoformat(), "mv": voltage_at(second)} for second, at in times]}


def kinds_of(operator, dock):
    events, has_more = [], True
    while has_more:
        page = json_of("GET", f"/docks/{dock}/events?after={len(events)}", operator)
        events += page["items"]
        has_more = page["has_more"]
    assert [event["number"] for event in events] == list(range(1, len(events) + 1))
    return [event["kind"] for event in events]


def seconds_of(operator, dock, month):
    """Returns the dock's docked and empty seconds."""
    sheet = csv.DictReader(io.StringIO(call("GET", f"/dock-time/{month}", operator)[1]))
    row = next(row for row in sheet if int(row["dock_id"]) == dock)
    return row["docked_seconds"], row["empty_seconds"]


def check_largest_batch(operator):
    # Every sample follows a gap and needs no hold, which gives the most events that a batch can.
    dock, key = add_dock(operator, "largest", hold_ms=0, max_gap_ms=1)
    path = f"/docks/{dock}/samples"
    assert call("POST", path, key, batch_of(range(MAX_SAMPLES + 1), lambda _: HIGH))[0] == 400

    # There are several, since a lookup that slows as events pile up once made the fourth time out.
    for n in range(5):
        batch = batch_of(range(n * MAX_SAMPLES, (n + 1) * MAX_SAMPLES), lambda _: HIGH)
        began = time.monotonic()
        assert json_of("POST", path, key, batch)["accepted"] == MAX_SAMPLES
        print(f"the largest batch took {time.monotonic() - began:.2f} s")

    assert json_of("POST", path, key, batch, copy=1)["new_events"] == 0

    # These run backward through all of the gaps, and every other one is a sample that was taken.
    late = batch_of([n * 4.5 for n in reversed(range(MAX_SAMPLES))], lambda _: LOW)
    began = time.monotonic()
    receipt = json_of("POST", path, key, late, copy=1)
    print(f"the late batch in the most gaps took {time.monotonic() - began:.2f} s")
    half = MAX_SAMPLES // 2
    assert receipt == {"accepted": half, "late": half, "ignored": half, "lost": 0, "new_events": MAX_SAMPLES}

    expected = []
    for second in range(5 * MAX_SAMPLES):
        expected += ["attach", "unknown"]
        if second % 9 == 4 and second < 4.5 * MAX_SAMPLES:
            expected += ["detach", "unknown"]
    assert kinds_of(operator, dock) == expected[:-1]


def check_largest_backlog(operator):
    # Every sample is an event, so the backlog renumbers 50,000 later ones.
    dock, key = add_dock(operator, "backlog", hold_ms=0, max_gap_ms=1000)
    for n in (0, 2, 3, 4, 5, 6, 1):
        batch = batch_of(range(n * MAX_SAMPLES, (n + 1) * MAX_SAMPLES), lambda s: LOW if s % 2 else HIGH)
        began = time.monotonic()
        receipt = json_of("POST", f"/docks/{dock}/samples", key, batch)
    print(f"the largest backlog took {time.monotonic() - began:.2f} s")

    assert (receipt["late"], receipt["new_events"]) == (MAX_SAMPLES, MAX_SAMPLES - 1)
    assert kinds_of(operator, dock) == ["attach", "detach"] * (7 * MAX_SAMPLES // 2)
    assert seconds_of(operator, dock, "2024-02") == ("35000", "34999")


@contextmanager
def backup_running():
    """Holds a snapshot open, so that Postgres has to keep every row that's deleted meanwhile."""
    command = ["psql", "-XqAt", "-v", "ON_ERROR_STOP=1", os.environ["DATABASE_URL"]]
    with subprocess.Popen(command, stdin=subprocess.PIPE, stdout=subprocess.PIPE, text=True) as psql:
        print("begin isolation level repeatable read read only; select count(*) from dock;", file=psql.stdin, flush=True)
        assert int(psql.stdout.readline()) > 0
        yield
        assert psql.poll() is None


def send_with_deadline(dock, key, seconds):
    """Sends the samples in the largest batches, which each have 10 s, and returns the receipts."""
    receipts = []
    for first in range(0, len(seconds), MAX_SAMPLES):
        batch = batch_of(seconds[first : first + MAX_SAMPLES], lambda _: HIGH)
        began = time.monotonic()
        receipts.append(tuple(json_of("POST", f"/docks/{dock}/samples", key, batch).values()))
        took = time.monotonic() - began
        assert took < 10, f"the batch from {seconds[first]} for dock {dock} took {took:.1f} s"
    return receipts


def check_closing_most_gaps(operator):
    for later_events in (0, 50_000):
        dock, key = add_dock(operator, f"patchy before {later_events}", hold_ms=0, max_gap_ms=1000)
        send_with_deadline(dock, key, range(0, 20_001 + later_events, 2))
        assert json_of("GET", f"/docks/{dock}", operator)["event_count"] == 20_001 + later_events

        assert send_with_deadline(dock, key, range(1, 20_000, 2)) == [(10_000, 10_000, 0, 0, -20_000)]
        assert kinds_of(operator, dock) == ["attach"] + ["unknown", "attach"] * (later_events // 2)
        assert json_of("GET", f"/docks/{dock}/events", operator)["items"][0]["at"] == "2024-02-01T00:00:00.000Z"
        assert seconds_of(operator, dock, "2024-02") == ("20000", "0")


def check_backlog_during_backup(operator):
    dock, key = add_dock(operator, "backed up", hold_ms=2000, max_gap_ms=5000)
    send_with_deadline(dock, key, [second for second in range(80_003) if second % 8 < 3])
    assert json_of("GET", f"/docks/{dock}", operator)["event_count"] == 20_001

    with backup_running():
        receipts = send_with_deadline(dock, key, [second for second in range(80_000) if second % 8 >= 3])
    assert receipts == [(10_000, 10_000, 0, 0, -4000)] * 5

    page = json_of("GET", f"/docks/{dock}/events", operator)
    assert page["items"] == [{"number": 1, "kind": "attach", "at": "2024-02-01T00:00:02.000Z"}]
    assert page["revision"] == 5 and seconds_of(operator, dock, "2024-02") == ("80000", "0")


def check_any_backlog_during_backup(operator):
    """No batch may be slow for the rows that earlier ones deleted, wherever it lies among them.

    The dock has one gap of 10,000 missing samples, and then 10,000 gaps of one. Those two backlogs
    come in either order, and after each, every batch so far is resent.
    """
    live = [-10_001, *range(0, 20_001, 2)]
    for n, backlogs in enumerate(itertools.permutations([range(-10_000, 0), range(1, 20_000, 2)])):
        dock, key = add_dock(operator, f"any backlog {n}", hold_ms=0, max_gap_ms=1000)
        send_with_deadline(dock, key, live)
        sent = list(live)
        with backup_running():
            for backlog in backlogs:
                assert send_with_deadline(dock, key, backlog)[0][:4] == (10_000, 10_000, 0, 0)
                sent += backlog
                for accepted, _, _, lost, new_events in send_with_deadline(dock, key, sent):
                    assert (accepted, lost, new_events) == (0, 0, 0)

        assert kinds_of(operator, dock) == ["attach"]
        assert [seconds_of(operator, dock, month)[0] for month in ("2024-01", "2024-02")] == ["10001", "20000"]


def check_racing_backlogs(operator):
    for n in range(5):
        dock, key = add_dock(operator, f"backlog {n}", hold_ms=2000, max_gap_ms=5000)

        def send(first, last, copy=0):
            batch = batch_of(range(first, last + 1), lambda _: HIGH)
            return tuple(json_of("POST", f"/docks/{dock}/samples", key, batch, copy=copy).values())

        send(-20, -11)
        send(10, 19)
        with ThreadPoolExecutor(2) as pool:
            receipts = sorted(pool.map(lambda copy: send(-10, 9, copy), (0, 1)))
        assert receipts == [(0, 0, 20, 0, 0), (20, 20, 0, 0, -2)], receipts
        assert [seconds_of(operator, dock, month)[0] for month in ("2024-01", "2024-02")] == ["18", "19"]
        assert json_of("GET", f"/docks/{dock}", operator)["revision"] == 1


def check_following(operator):
    """Has a dashboard follow a dock while its minutes arrive in any order, on both copies."""
    dock, key = add_dock(operator, "followed", hold_ms=2000, max_gap_ms=1000)
    minutes = random.Random(1).sample(range(60), 60)

    def send(minute):
        batch = batch_of(range(60 * minute, 60 * minute + 60), lambda s: HIGH if s % 60 < 40 else LOW)
        return json_of("POST", f"/docks/{dock}/samples", key, batch, copy=minute % 2)["accepted"]

    shown, revision, is_done = [], 0, False
    with ThreadPoolExecutor(4) as pool:
        uploads = [pool.submit(send, minute) for minute in minutes]
        while not is_done:
            are_sent = all(upload.done() for upload in uploads)
            page = json_of("GET", f"/docks/{dock}/events?after={len(shown)}&revision={revision}&limit=7", operator)
            shown, revision = shown[: page["kept"]] + page["items"], page["revision"]
            is_done = are_sent and not page["has_more"]

    assert [upload.result() for upload in uploads] == [60] * 60
    assert shown == json_of("GET", f"/docks/{dock}/events", operator)["items"]
    assert [event["kind"] for event in shown] == ["attach", "detach"] * 60
    assert seconds_of(operator, dock, "2024-02") == ("2400", "1197")


def check_racing_resends(operator):
    docks = [add_dock(operator, f"racing {n}", hold_ms=2000, max_gap_ms=1000) for n in range(8)]

    # Each minute, the scanner is in for 40 seconds and out for 20.
    def send_all(dock, key, copy):
        batches = [
            batch_of(range(60 * minute, 60 * minute + 60), lambda s: HIGH if s % 60 < 40 else LOW)
            for minute in range(50)
        ]
        receipts = [json_of("POST", f"/docks/{dock}/samples", key, b, copy=copy) for b in batches]
        return sum(receipt["accepted"] for receipt in receipts)

    senders = [(dock, key, copy) for dock, key in docks for copy in (0, 1, 0)]
    began = time.monotonic()
    with ThreadPoolExecutor(len(senders)) as pool:
        assert sum(pool.map(lambda sender: send_all(*sender), senders)) == len(docks) * 3000
    print(f"{len(senders) * 50} racing batches took {time.monotonic() - began:.2f} s")

    for dock, _ in docks:
        assert kinds_of(operator, dock) == ["attach", "detach"] * 50
        assert seconds_of(operator, dock, "2024-02") == ("2000", "997")


def check_drifting_clock(operator):
    """Raises an offset on one copy before each batch on the other, and then resends them all at once."""
    dock, key = add_dock(operator, "drifting", hold_ms=0, max_gap_ms=60_000)
    station = json_of("GET", f"/docks/{dock}", operator)["station_id"]
    path, changes = f"/docks/{dock}/samples", 500
    step = MAX_SAMPLES // changes

    def set_offset(offset_ms, copy):
        json_of("PUT", f"/stations/{station}/clock", operator, {"offset_ms": offset_ms}, copy=copy)

    for n in range(changes):
        set_offset(1000 * n, copy=n % 2)
        batch = batch_of(range(n * step, (n + 1) * step), lambda _: HIGH)
        assert json_of("POST", path, key, batch, copy=1 - n % 2)["accepted"] == step

    began = time.monotonic()
    receipt = json_of("POST", path, key, batch_of(range(MAX_SAMPLES), lambda _: HIGH))
    print(f"the largest resend across {changes} offsets took {time.monotonic() - began:.2f} s")
    assert receipt == {"accepted": 0, "late": 0, "ignored": MAX_SAMPLES, "lost": 0, "new_events": 0}
    assert seconds_of(operator, dock, "2024-02") == (str(MAX_SAMPLES - 1 + changes - 1), "0")


def check_racing_offsets(operator):
    """Has three senders race through the same batches, while the offset keeps going up."""
    dock, key = add_dock(operator, "racing offsets", hold_ms=0, max_gap_ms=1000)
    station = json_of("GET", f"/docks/{dock}", operator)["station_id"]

    def send_all(copy):
        batches = [batch_of(range(10 * n, 10 * n + 10), lambda _: HIGH) for n in range(100)]
        return sum(json_of("POST", f"/docks/{dock}/samples", key, b, copy=copy)["accepted"] for b in batches)

    with ThreadPoolExecutor(3) as pool:
        senders, n = [pool.submit(send_all, copy) for copy in (0, 1, 0)], 0
        while not all(sender.done() for sender in senders):
            n += 1
            json_of("PUT", f"/stations/{station}/clock", operator, {"offset_ms": 1000 * n}, copy=n % 2)
    assert sum(sender.result() for sender in senders) == 1000


def start_copy(copy, admin_name):
    """Starts a copy of the server, in place of any that has its port."""
    if copy in servers:
        servers[copy].terminate()
        servers[copy].wait()
    settings = {"PORT": str(PORTS[copy]), "ADMIN_NAME": admin_name, "ADMIN_PASSWORD": LOGIN["password"]}
    with open(f"server{copy}.log", "a") as log:
        servers[copy] = subprocess.Popen([os.environ["PROGRAM"]], env=os.environ | settings, stderr=log)
    wait_until_ready(copy)


def check_mutual_removal(survivor, newcomer):
    """Has two operators remove each other on different copies, and returns the one who remains."""
    start_copy(1, newcomer)
    logins = [LOGIN | {"name": name} for name in (survivor, newcomer)]
    tokens = [json_of("POST", "/login", body=login)["token"] for login in logins]

    def remove_other(copy):
        return call("POST", "/operators/remove", tokens[copy], logins[1 - copy], copy=copy)[0]

    with ThreadPoolExecutor(2) as pool:
        statuses = list(pool.map(remove_other, (0, 1)))
    assert statuses.count(204) == 1, statuses

    winner = statuses.index(204)
    for copy in (0, 1):
        assert call("POST", "/login", body=logins[winner], copy=copy)[0] == 200
        assert call("POST", "/login", body=logins[1 - winner], copy=copy)[0] == 403
        assert call("GET", "/docks", tokens[1 - winner], copy=copy)[0] == 401
    return logins[winner]["name"]


servers = {}
try:
    for copy in (0, 1):
        start_copy(copy, "olga")

    token = json_of("POST", "/login", body=LOGIN)["token"]
    check_largest_batch(token)
    check_largest_backlog(token)
    check_closing_most_gaps(token)
    check_backlog_during_backup(token)
    check_any_backlog_during_backup(token)
    check_racing_resends(token)
    check_racing_backlogs(token)
    check_following(token)
    check_drifting_clock(token)
    check_racing_offsets(token)

    survivor = "olga"
    for newcomer in ("pia", "rut", "sam"):
        survivor = check_mutual_removal(survivor, newcomer)
finally:
    for server in servers.values():
        server.terminate()
    for server in servers.values():
        server.wait()
