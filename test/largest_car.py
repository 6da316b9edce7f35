#!/usr/bin/env python3
"""Strips and rebuilds the largest car that's allowed on the built server, with a crash halfway."""
import http.cookiejar, json, os, subprocess, time, urllib.error, urllib.request

PIECES = 400
URL = os.environ["URL"].rstrip("/")
LOGIN = {"email": "master@example.com", "password": "a-long-password"}
browser = urllib.request.build_opener(
    urllib.request.ProxyHandler({}), urllib.request.HTTPCookieProcessor(http.cookiejar.CookieJar())
)


def start():
    settings = {"DATA": "data", "ADMIN_EMAIL": LOGIN["email"], "ADMIN_PASSWORD": LOGIN["password"]}
    server = subprocess.Popen([os.environ["PROGRAM"]], env=os.environ | settings, stderr=subprocess.DEVNULL)
    for _ in range(300):
        try:
            browser.open(f"{URL}/healthz")
            return server
        except OSError:
            time.sleep(0.1)
    server.kill()
    raise SystemExit("the server didn't start")


def call(path, **arguments):
    headers = {"content-type": "application/json", "origin": URL}
    request = urllib.request.Request(f"{URL}/_calls/{path}", json.dumps(arguments).encode(), headers)
    return json.load(browser.open(request))


def record(car_id, number):
    covers = list(range(max(1, number - 8), number))
    details = {"name": f"Piece {number}".ljust(60, "."), "tray": "A", "bolts": 99, "covered_by": covers, "note": "n" * 300}
    call("pieces/record", car_id=car_id, details=details)


def strip():
    car_id = call("cars/book_in", details={"plate": "GT 1-20", "vehicle": "DAF tipper", "job": "Everything"})
    for number in range(1, PIECES + 1):
        record(car_id, number)
    try:
        record(car_id, PIECES + 1)
        raise SystemExit("a piece over the limit was recorded")
    except urllib.error.HTTPError as refusal:
        assert b"400 pieces at most" in refusal.read()
    call("cars/finish_teardown", seen=call("worksheet/of_car", id=car_id)["ref"])
    return car_id


def rebuild(car_id):
    pieces = sorted(call("worksheet/of_car", id=car_id)["pieces"], key=lambda piece: piece["turn"])
    assert [piece["number"] for piece in pieces] == list(range(PIECES, 0, -1))
    for piece in pieces:
        call("reassembly/refit", seen=piece["ref"], bolts_in=99)
    car = call("worksheet/of_car", id=car_id)
    assert car["tally"]["bolts_in"] == PIECES * 99 and car["is_ready_to_sign_off"]


server = start()
try:
    call("account/sign_in", **LOGIN)
    car_id = strip()
    server.kill()
    server.wait()
    server = start()
    rebuild(car_id)
finally:
    server.kill()
    server.wait()
