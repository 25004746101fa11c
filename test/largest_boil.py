#!/usr/bin/env python3
# Builds the largest boil that the server allows, books every guest it can have, and checks that the
# built server still shows the board, before and after a restart. Each time, it also disables
# someone who has as many turns as one person can. Every kettle needs relief at first, and some get it.
# The others are put back together.
import datetime
import json
import os
import subprocess
import tempfile
import time
import urllib.request
import uuid

URL = os.environ["URL"]
ADMIN = {"email": "admin@example.com", "password": "a long password"}
browser = urllib.request.build_opener(urllib.request.HTTPCookieProcessor())


def call(route, **arguments):
    headers = {"content-type": "application/json", "origin": URL, "idempotency-key": uuid.uuid4().hex}
    request = urllib.request.Request(f"{URL}/_calls/{route}", json.dumps(arguments).encode(), headers)
    return json.load(browser.open(request, timeout=30))


def start(data):
    settings = {"DATA": data, "SMTP": "log", "ADMIN_EMAIL": ADMIN["email"], "ADMIN_PASSWORD": ADMIN["password"]}
    server = subprocess.Popen([os.environ["PROGRAM"]], env=os.environ | settings, stderr=subprocess.DEVNULL)
    for _ in range(300):
        try:
            browser.open(f"{URL}/healthz", timeout=5)
            return server
        except OSError:
            time.sleep(0.1)
    server.kill()
    raise SystemExit("The server didn't start.")


def build_boil():
    # The kettles started 6 minutes ago, in a zone where it's about noon, so that was today.
    now = datetime.datetime.now(datetime.timezone.utc)
    hours_ahead = 12 - now.hour
    began = now + datetime.timedelta(hours=hours_ahead, minutes=-6)
    call("boils/plan", zone=f"Etc/GMT{-hours_ahead:+}", title="Largest boil", day=began.date().isoformat())
    plan = {"hours": 12, "turn_minutes": 15, "fire_cap": 8, "filling_minutes": 180, "filling_cap": 8}
    for number in range(8):
        call("kettles/add", starts=f"{began:%H:%M}", plan=plan | {"name": f"Kettle {number}"})

    # One turn at a time makes the most shifts, since each extension adds a fire shift.
    for kettle in call("board/today")["kettles"]:
        ends = datetime.datetime.fromisoformat(kettle["ends"].replace("Z", "+00:00"))
        for _ in range(24):
            call("kettles/extend", id=kettle["id"], seen_end=ends.isoformat(), turns=1)
            ends += datetime.timedelta(minutes=15)

    # The last guest steps in later.
    for number, slot in enumerate(slots()[:199]):
        call("helpers/book_new_guest", shift=slot["shift"], name=f"Guest {number}")


def slots():
    return [slot for kettle in call("board/today")["kettles"] for slot in kettle["slots"]]


def check_board():
    began = time.monotonic()
    shown = slots()
    print(f"The board took {time.monotonic() - began:.3f} s.")
    assert len(shown) == 8 * (72 + 12 + 24 + 1), len(shown)
    assert sum(len(slot["holders"]) for slot in shown) == 200


def timed(route, **arguments):
    began = time.monotonic()
    reply = call(route, **arguments)
    print(f"{route} took {time.monotonic() - began:.3f} s.")
    return reply


def check_relief():
    turns = [kettle["relief"]["turn"] for kettle in timed("board/today")["kettles"]]
    first, second = [timed("helpers/relievers_for", turn=turn) for turn in turns[:2]]
    assert first["late"]["name"] == "Guest 0" and len(first["free"]) > 180, first
    timed("duty/took_paddle_on_time", person=first["late"]["id"], turn=turns[0])
    timed("people/release_late", id=second["late"]["id"], turn=turns[1], confirmed_places=1)
    timed("duty/step_in", person=second["late"]["id"], turn=turns[2])
    timed("helpers/step_in_new_guest", turn=turns[3], name="Guest 199")
    is_stirred = [kettle.get("on_duty") is not None for kettle in call("board/today")["kettles"]]
    assert is_stirred == [True, False, True, True] + [False] * 4, is_stirred


def check_putting_back():
    def waiting(board):
        return [kettle for kettle in board["kettles"] if kettle["may_put_back"]]

    def names(kettle):
        return [[it["name"] for it in slot["holders"]] for slot in kettle["slots"]]

    before = waiting(call("board/today"))
    chosen = [{field: was[field] for field in ["id", "name", "ends"]} for was in before]
    timed("kettles/put_back", chosen=chosen, minutes=60)
    board = timed("board/today")
    after = waiting(board)
    assert len(before) == len(after) == 5
    for was, kettle in zip(before, after):
        assert names(was) == names(kettle) and kettle["starts"] > was["starts"] and kettle.get("relief") is None
    told = [message for message in board["messages"] if "has been put back" in message["title"]]
    assert len(told) == sum(len(crew) for kettle in after for crew in names(kettle)) == 89, len(told)


def check_leaving():
    call("people/invite", name="Leaver", email="leaver@example.com", role="member")
    leaver = next(person["id"] for person in call("people/list") if person["name"] == "Leaver")
    turns = [slot["shift"] for slot in slots() if slot["shift"]["job"] == "stirring"][-72::2]
    for turn in turns:
        call("places/book", person=leaver, shift=turn)

    began = time.monotonic()
    assert call("people/places_at_stake", id=leaver) == 36
    call("people/set_disabled", id=leaver, is_disabled=True, confirmed_places=36)
    print(f"Disabling took {time.monotonic() - began:.3f} s.")
    call("people/withdraw", id=leaver, confirmed_places=0)


with tempfile.TemporaryDirectory() as folder:
    for is_first_run in [True, False]:
        server = start(f"{folder}/data")
        try:
            call("account/sign_in", **ADMIN)
            if is_first_run:
                build_boil()
                check_relief()
                check_putting_back()
            check_leaving()
            check_board()
        finally:
            server.terminate()
            server.wait()
