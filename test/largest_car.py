#!/usr/bin/env python3
"""Strips, checks and rebuilds the largest car that's allowed on the built server, with a crash halfway."""
from built_server import refusal, signed_in, start

PIECES = 400


def record(car_id, number):
    covers = list(range(max(1, number - 8), number))
    details = {"name": f"Piece {number}".ljust(60, "."), "tray": "A", "bolts": 99, "covered_by": covers, "note": "n" * 300}
    call("pieces/record", car_id=car_id, details=details)


def strip():
    car_id = call("cars/book_in", details={"plate": "GT 1-20", "vehicle": "DAF tipper", "job": "Everything"})
    for number in range(1, PIECES + 1):
        record(car_id, number)
    assert "400 pieces at most" in refusal(lambda: record(car_id, PIECES + 1))
    call("cars/finish_teardown", seen=call("worksheet/of_car", id=car_id)["ref"])
    return car_id


def lose_everything(car_id):
    tray = call("storeroom/shelves")[0]["trays"][0]["tray"]
    findings = [{"number": piece["number"], "bolts": 0, "is_there": False} for piece in tray["pieces"]]
    assert call("trays/check", seen=tray["ref"], findings=findings) == 0
    call("trays/set_place", car_id=car_id, tray="A", change={"was": "", "now": "p" * 40})


def settle_everything(car_id):
    car = call("worksheet/of_car", id=car_id)
    assert (car["tally"]["pieces_missing"], car["tally"]["bolts_missing"]) == (PIECES, PIECES * 99)
    assert car["trays"][0]["place"] == "p" * 40 and call("round/size") == PIECES
    for piece in car["pieces"]:
        call("settling/settle", seen=piece["missing_ref"], settled=piece["missing"], remark="r" * 200)


def rebuild(car_id):
    pieces = sorted(call("worksheet/of_car", id=car_id)["pieces"], key=lambda piece: piece["turn"])
    assert [piece["number"] for piece in pieces] == list(range(PIECES, 0, -1))
    for piece in pieces:
        call("reassembly/refit", seen=piece["ref"], bolts_in=99)
    car = call("worksheet/of_car", id=car_id)
    assert car["tally"]["bolts_in"] == PIECES * 99 and car["is_ready_to_sign_off"]


server = start()
try:
    call = signed_in("master")
    car_id = strip()
    lose_everything(car_id)
    server.kill()
    server.wait()
    server = start()
    settle_everything(car_id)
    rebuild(car_id)
finally:
    server.kill()
    server.wait()
