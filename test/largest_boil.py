#!/usr/bin/env python3
# Builds the largest boil that the server allows, books every guest it can have, and checks that the
# built server still shows the board, before and after a restart. Each time, it also disables
# someone who has as many turns as one person can.
import datetime
import json
import os
import subprocess
import tempfile
import time
import urllib.request
import uuid

URL = os.environ["URL"]
ADMIN = {"email": "admin@example.com", "password": "a long password"}
browser = urllib.request.build_opener(urllib.request.HTTPCookieProcessor())


def call(route, **arguments):
    headers = {"content-type": "application/json", "origin": URL, "idempotency-key": uuid.uuid4().hex}
    request = urllib.request.Request(f"{URL}/_calls/{route}", json.dumps(arguments).encode(), headers)
    return json.load(browser.open(request, timeout=30))


def start(data):
    settings = {"DATA": data, "SMTP": "log", "ADMIN_EMAIL": ADMIN["email"], "ADMIN_PASSWORD": ADMIN["password"]}
    server = subprocess.Popen([os.environ["PROGRAM"]], env=os.environ | settings, stderr=subprocess.DEVNULL)
    for _ in range(300):
        try:
            browser.open(f"{URL}/healthz", timeout=5)
            return server
        except OSError:
            time.sleep(0.1)
    server.kill()
    raise SystemExit("The server didn't start.")


def build_boil():
    day = datetime.date.today() + datetime.timedelta(days=2)
    call("boils/plan", zone="UTC", title="Largest boil", day=day.isoformat())
    plan = {"hours": 12, "turn_minutes": 15, "fire_cap": 8, "filling_minutes": 180, "filling_cap": 8}
    for number in range(8):
        call("kettles/add", starts="03:00", plan=plan | {"name": f"Kettle {number}"})

    # One turn at a time makes the most shifts, since each extension adds a fire shift.
    for kettle in call("board/today")["kettles"]:
        ends = datetime.datetime.fromisoformat(kettle["ends"].replace("Z", "+00:00"))
        for _ in range(24):
            call("kettles/extend", id=kettle["id"], seen_end=ends.isoformat(), turns=1)
            ends += datetime.timedelta(minutes=15)

    for number, slot in enumerate(slots()[:200]):
        call("helpers/book_new_guest", shift=slot["shift"], name=f"Guest {number}")


def slots():
    return [slot for kettle in call("board/today")["kettles"] for slot in kettle["slots"]]


def check_board():
    began = time.monotonic()
    shown = slots()
    print(f"The board took {time.monotonic() - began:.3f} s.")
    assert len(shown) == 8 * (72 + 12 + 24 + 1), len(shown)
    assert sum(len(slot["holders"]) for slot in shown) == 200


def check_leaving():
    call("people/invite", name="Leaver", email="leaver@example.com", role="member")
    leaver = next(person["id"] for person in call("people/list") if person["name"] == "Leaver")
    turns = [slot["shift"] for slot in slots() if slot["shift"]["job"] == "stirring"][-72::2]
    for turn in turns:
        call("places/book", person=leaver, shift=turn)

    began = time.monotonic()
    assert call("people/places_at_stake", id=leaver) == 36
    call("people/set_disabled", id=leaver, is_disabled=True, confirmed_places=36)
    print(f"Disabling took {time.monotonic() - began:.3f} s.")
    call("people/withdraw", id=leaver, confirmed_places=0)


with tempfile.TemporaryDirectory() as folder:
    for is_first_run in [True, False]:
        server = start(f"{folder}/data")
        try:
            call("account/sign_in", **ADMIN)
            if is_first_run:
                build_boil()
            check_leaving()
            check_board()
        finally:
            server.terminate()
            server.wait()
