#!/usr/bin/env python3
"""Gives the built server a year of the largest talks that it takes, and reads the plan back.

src/full_year.tests checks the figures. This checks that the real server's limits on a request's
size and time leave room for such a plan, even after one member has proposed all that they can.
Lengths are set a call at a time, so only three talks get them here. slow/every_length.sh does all.
"""
import datetime
import http.client
import json
import os
import subprocess
import sys
import time
import uuid

PORT = int(os.environ["PORT"])
TALKS, WEEKS, MEMBERS, IDEAS, LENGTHS = 80, 52, 25, 40, 100
HAS_EVERY_LENGTH = "--every-length" in sys.argv
cookie = ""


def post(route, **arguments):
    global cookie
    connection = http.client.HTTPConnection("127.0.0.1", PORT, timeout=30)
    headers = {
        "Content-Type": "application/json",
        "Idempotency-Key": str(uuid.uuid4()),
        "Origin": f"http://127.0.0.1:{PORT}",
        "Cookie": cookie,
    }
    connection.request("POST", f"/_calls/{route}", json.dumps(arguments), headers)
    reply = connection.getresponse()
    cookie = reply.getheader("Set-Cookie", cookie).split(";")[0]
    return reply.status, reply.read()


def call(route, **arguments):
    status, body = post(route, **arguments)
    assert status == 200, (route, status, body)
    return json.loads(body)


def sign_in():
    for _ in range(300):
        try:
            return call("account/sign_in", email="olga@example.com", password="a-password")
        except ConnectionRefusedError:
            time.sleep(0.1)
    raise TimeoutError("the server didn't start")


def idea(talk, number, letter):
    return f"{talk}.{number} ".ljust(80, letter)


def set_lengths(talk_id, number, letter):
    for k in range(LENGTHS):
        call("recap_time/set_length", id=talk_id, idea=idea(number, k, letter), length=1)


def fill():
    for n in range(1, MEMBERS):
        call("people/invite", name=f"Member {n}", email=f"member{n}@example.com")

    ids = []
    for n in range(TALKS):
        outline = {
            "title": "ñ" * 120,
            "summary": "ñ" * 2000,
            "explains": [idea(n, k, "ó") for k in range(IDEAS)],
            "assumes": [idea(n - 1, k, "O") for k in range(IDEAS)],
        }
        ids.append(call("talks/propose", typed=outline))
        if n < 3 or HAS_EVERY_LENGTH:
            set_lengths(ids[n], n - 1, "o")

    for k in range(IDEAS):
        call("talks/set_recap", id=ids[1], idea=idea(0, k, "Ó"), is_recapped=True)

    call("recap_time/set_minutes", id=ids[2], minutes=30)
    call("recap_time/take_suggestion", id=ids[2], shown=[idea(1, k, "Ó") for k in range(30)])

    first = datetime.date.today() + datetime.timedelta(days=7)
    call("schedule/add_weeks", first=str(first), count=WEEKS)
    seen = [{"date": week["date"], "talk_id": None} for week in call("overview/plan")["weeks"]]
    slots = [{**slot, "talk_id": talk_id} for slot, talk_id in zip(seen, ids)]
    call("schedule/arrange", seen=seen, slots=slots)
    return ids


def move_to_the_end_and_back(weeks):
    first, talk_id = weeks[0]["date"], weeks[0]["talk"]["id"]
    last = str(datetime.date.fromisoformat(weeks[-1]["date"]) + datetime.timedelta(days=1))
    began = time.monotonic()
    call("schedule/change_date", seen={"date": first, "talk_id": talk_id}, date=last)
    print(f"Changing a date took {time.monotonic() - began:.3f} s.")
    assert call("overview/plan")["weeks"] == weeks[1:] + [{**weeks[0], "date": last}]
    call("schedule/change_date", seen={"date": last, "talk_id": talk_id}, date=first)
    assert call("overview/plan")["weeks"] == weeks


def flood():
    """Proposes the largest talks until one is refused, or there are far more than a plan can hold."""
    for n in range(4000):
        outline = {
            "title": "𝔭" * 120,
            "summary": "𝔭" * 2000,
            "explains": [idea(n, k, "𝔭") for k in range(IDEAS)],
            "assumes": [idea(n, k, "𝔮") for k in range(IDEAS)],
        }
        status, body = post("talks/propose", typed=outline)
        if status != 200:
            assert json.loads(body)["kind"] == "invalid", (status, body)
            return
        if HAS_EVERY_LENGTH:
            set_lengths(json.loads(body), n, "𝔯")


# Nothing listens for mail, since someone who is invited counts as a member at once.
settings = {
    "ADMIN_EMAIL": "olga@example.com",
    "ADMIN_PASSWORD": "a-password",
    "SMTP": f"127.0.0.1:{PORT + 1}",
    "MAIL_FROM": "app@example.com",
    "SITE_URL": "https://app.example",
}
server = subprocess.Popen([os.environ["PROGRAM"]], env={**os.environ, **settings})
try:
    sign_in()
    ids = fill()
    began = time.monotonic()
    plan = call("overview/plan")
    print(f"The plan took {time.monotonic() - began:.3f} s.")
    talks = [week["talk"] for week in plan["weeks"]] + plan["unscheduled"]
    assert len(plan["members"]) == MEMBERS and len(plan["weeks"]) == WEEKS
    assert [talk["id"] for talk in talks] == ids
    assert all(later["assumes"] == talk["explains"] for talk, later in zip(talks, talks[1:]))
    assert talks[1]["recaps"] == talks[0]["explains"]
    assert talks[2]["recaps"] == talks[1]["explains"][:30]
    assert all(len(talk["preferences"]) == LENGTHS for talk in talks[:3])
    assert [it["idea"] for it in talks[2]["preferences"][:IDEAS]] == talks[1]["explains"]

    flood()
    began = time.monotonic()
    assert [week["talk"] for week in call("overview/plan")["weeks"]] == talks[:WEEKS]
    print(f"After the flood it took {time.monotonic() - began:.3f} s.")
    move_to_the_end_and_back(plan["weeks"])
finally:
    server.terminate()
    server.wait()
