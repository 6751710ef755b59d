#!/usr/bin/env python3
"""Gives the built server its largest group, with ten years of weekly visits, and restarts it.
Then one person fills that group's log, which mustn't take down anyone's screens. Its longest report
is read after many moves and changes. A child leaves a full list of plans, and a visit and a child
are corrected. Last, ten full groups with the same caregivers put all of their plans on one day."""
import contextlib
import datetime
import itertools
import json
import os
import subprocess
import time
import urllib.error
import urllib.request
import uuid

URL = os.environ["URL"].rstrip("/")
ADMIN = {"email": "admin@example.com", "password": "a-long-test-password"}
VISITS = 520
cookies = {}


class Refusal(Exception):
    pass


def call(export, /, **arguments):
    headers = {
        "Content-Type": "application/json",
        "Origin": URL,
        "Idempotency-Key": str(uuid.uuid4()),
        "Cookie": "; ".join(f"{name}={value}" for name, value in cookies.items()),
    }
    body = json.dumps(arguments).encode()
    try:
        reply = urllib.request.urlopen(urllib.request.Request(f"{URL}/_calls/{export}", body, headers))
    except urllib.error.HTTPError as refusal:
        raise Refusal(f"{export}: {refusal.code} {refusal.read()}")
    for cookie in reply.headers.get_all("Set-Cookie", []):
        name, value = cookie.split(";")[0].split("=", 1)
        cookies[name] = value
    return json.loads(reply.read() or "null")


def wait_until_serving():
    for _ in range(200):
        with contextlib.suppress(OSError):
            return urllib.request.urlopen(f"{URL}/healthz", timeout=5).close()
        time.sleep(0.1)
    raise TimeoutError("the server didn't start")


@contextlib.contextmanager
def server():
    settings = os.environ | {"ADMIN_EMAIL": ADMIN["email"], "ADMIN_PASSWORD": ADMIN["password"]}
    settings["SMTP"] = "log"
    process = subprocess.Popen([os.environ["PROGRAM"]], env=settings, stderr=subprocess.DEVNULL)
    try:
        wait_until_serving()
        call("account/sign_in", **ADMIN)
        yield
    finally:
        process.kill()
        process.wait()


def add_group():
    group = call("groups/add", details={"name": "Large", "interval": 7, "zone": "UTC"})
    children = []
    for number in range(20):
        home = call("homes/add", group_id=group, details={"name": f"Home {number}"})
        child = {"home_id": home, "name": f"Child {number}", "since": "2010-01-01"}
        children.append(call("children/add", group_id=group, **child))
    for week in range(VISITS):
        day = datetime.date(2010, 1, 2) + datetime.timedelta(weeks=week)
        visit = {"date": str(day), "child_ids": children[week % 2 :], "note": "n" * 500}
        call("visits/log", group_id=group, details=visit)
    return group


def flood(group):
    """Logs the largest visits until one is refused, and returns why."""
    children = [child["id"] for child in call("children/list", group_id=group)]
    for came in itertools.islice(itertools.combinations(children, 16), 50):
        for offset in range(100):
            day = datetime.date(2010, 1, 1) + datetime.timedelta(days=offset)
            visit = {"date": str(day), "child_ids": came, "note": "\N{FOX FACE}" * 500}
            try:
                call("visits/log", group_id=group, details=visit)
            except Refusal as refusal:
                return str(refusal)


def unsettle(group):
    """Moves each child 20 times, and changes both of every pair's settings and changes them back."""
    homes = [home["id"] for home in call("homes/list", group_id=group)]
    for month in range(1, 21):
        day = datetime.date(2010, 1, 1) + datetime.timedelta(days=30 * month)
        for at, child in enumerate(call("children/list", group_id=group)):
            home = homes[(at + month) % 20]
            call("children/move", group_id=group, seen=child, home_id=home, since=str(day))
    for terms, day in [
        ({"is_apart": True, "interval": 1}, "2011-12-01"),
        ({"is_apart": False, "interval": None}, "2011-12-11"),
    ]:
        for listed in call("pairs/list", group_id=group):
            change = {"was": listed["terms"], "now": terms}
            call("pairs/change", group_id=group, pair=listed["pair"], terms=change, since=day)


def fill_plans(group, children):
    """Plans the most that may stand, each with every child."""
    today = datetime.date.fromisoformat(call("groups/heading", id=group)["today"])
    for offset in range(60):
        day = today + datetime.timedelta(days=offset + 2)
        call("plans/add", group_id=group, details={"date": str(day), "child_ids": children})
    return today


def invite_caregivers():
    for number in range(40):
        person = {"name": f"Carer {number}", "email": f"carer{number}@example.com"}
        call("people/invite", role="caregiver", **person)
    return [it["id"] for it in call("people/list") if it["role"] == "caregiver"]


def add_crowded_group(name, caregivers, day):
    """Each home has two of the caregivers, and each of 60 plans has all but two of 20 children."""
    group = call("groups/add", details={"name": name, "interval": 7, "zone": "UTC"})
    children = []
    for number in range(20):
        details = {"name": f"Home {number}", "caregiver_ids": caregivers[2 * number :][:2]}
        home = call("homes/add", group_id=group, details=details)
        child = {"home_id": home, "name": f"Child {number}", "since": "2010-01-01"}
        children.append(call("children/add", group_id=group, **child))
    for coming in itertools.islice(itertools.combinations(children, 18), 60):
        plan = {"date": str(day), "child_ids": coming, "place": "\N{FOX FACE}" * 120}
        call("plans/add", group_id=group, details=plan)
    return group, children


def timed(export, /, **arguments):
    start = time.monotonic()
    result = call(export, **arguments)
    print(f"{export}: {time.monotonic() - start:.3f} s")
    return result


with server():
    group = add_group()

with server():
    overview = timed("overview/of_group", id=group)
    assert len(overview["clocks"]) == 190
    left_out = [(it["name"], it["missed"]) for it in overview["children"] if it["is_most_left_out"]]
    assert left_out == [("Child 0", VISITS // 2)]
    assert len(timed("gatherings/proposed", group_id=group)["children"]) == 20
    assert len(timed("visits/list", group_id=group)) == VISITS

    assert "as many visits for this group as one person can" in flood(group)
    assert len(timed("caseload/list")) == 1
    assert timed("gatherings/proposed", group_id=group)
    assert len(timed("visits/list", group_id=group)) == 5000

    unsettle(group)
    assert len(timed("changes/list", group_id=group)) == 760
    assert len(timed("overview/of_group", id=group)["clocks"]) == 190
    longest = {"first": "2010-01-01", "last": "2012-01-01"}
    pairs = timed("report/of_group", group_id=group, chosen=longest)["pairs"]
    counts = [(sum(it["counts"].values()), it["counts"]["kept_apart"]) for it in pairs]
    assert counts == [(731, 10)] * 190
    assert [[it["interval"] for it in pair["intervals"]] for pair in pairs] == [[7, 1, 7]] * 190

    children = call("children/list", group_id=group)
    today = fill_plans(group, [child["id"] for child in children])
    timed("children/move", group_id=group, seen=children[0], home_id=None, since=str(today))
    assert [len(plan["children"]) for plan in timed("plans/list", group_id=group)] == [19] * 60

    visit = call("visits/list", group_id=group)[0]
    change = {"was": visit["details"], "now": visit["details"] | {"date": str(today)}}
    timed("visits/correct", group_id=group, id=visit["id"], details=change)
    child = children[1]
    change = {"was": child["details"], "now": child["details"] | {"since": str(today)}}
    timed("children/correct", group_id=group, id=child["id"], details=change)

    caregivers, day = invite_caregivers(), today + datetime.timedelta(days=2)
    for number in range(10):
        crowded, children = add_crowded_group(f"Crowded {number}", caregivers, day)
    assert [len(it["warnings"]["shown"]) for it in timed("plans/list", group_id=crowded)] == [5] * 60
    found = timed("plans/warnings", group_id=crowded, date=str(day), child_ids=children)
    assert (len(found["shown"]), found["more"]) == (5, 10 * 60 * 36 - 5)
