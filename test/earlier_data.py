#!/usr/bin/env python3
"""Starts the built server on jobs that an earlier release saved, and that this one wouldn't.

earlier_data.tar.xz is the DATA folder as the build of commit 6dc4d3c left it, with the master, the
apprentice Kofi and these jobs:

    GT 1-20  in its teardown, with two pieces called "Injector", each in tray A with 2 bolts
    GT 2-20  closed during its teardown
    GT 3-20  signed off with no pieces
    ./       closed unfinished
"""
import pathlib, tarfile
from built_server import refusal, signed_in, start


def sheet(car_id):
    return kofi("worksheet/of_car", id=car_id)


def edit(was, **changes):
    return {"was": was, "now": was | changes}


def work_on_twins(car_id):
    for piece, tray in zip(sheet(car_id)["pieces"], "BC"):
        kofi("pieces/correct", car_id=car_id, number=piece["number"], change=edit(piece["details"], tray=tray))
    third = {"name": "Injector", "tray": "A", "bolts": 2}
    assert "tray B" in refusal(lambda: kofi("pieces/record", car_id=car_id, details=third))

    kofi("cars/finish_teardown", seen=sheet(car_id)["ref"])
    for piece in sheet(car_id)["pieces"]:
        kofi("reassembly/refit", seen=piece["ref"], bolts_in=2)
    shown = [(it["details"]["name"], it["details"]["tray"], it["status"]) for it in sheet(car_id)["pieces"]]
    assert shown == [("Injector", "B", "done"), ("Injector", "C", "done")], shown


def check_tray(car_id):
    car = sheet(car_id)
    assert [(it["name"], it["place"], it.get("last_check")) for it in car["trays"]] == [("A", "", None)]
    assert car["tally"]["pieces_missing"] == car["tally"]["bolts_missing"] == 0
    findings = [{"number": piece["number"], "bolts": 2, "is_there": True} for piece in car["pieces"]]
    assert kofi("trays/check", seen=car["trays"][0]["ref"], findings=findings) == 0


def reopen(car_id):
    master("closing/reopen", seen=sheet(car_id)["ref"])
    assert sheet(car_id)["stage"] == "reassembly"


def keep_plate(car_id):
    reopen(car_id)
    details = kofi("cars/update", id=car_id, change=edit(sheet(car_id)["details"], job="Clutch"))
    assert (details["plate"], details["job"]) == ("./", "Clutch")
    assert "a letter or a digit" in refusal(lambda: kofi("cars/update", id=car_id, change=edit(details, plate="-")))


with tarfile.open(pathlib.Path(__file__).with_name("earlier_data.tar.xz")) as saved:
    saved.extractall()
server = start()
try:
    master, kofi = signed_in("master"), signed_in("kofi")
    closed = {job["plate"]: job["id"] for job in kofi("closing/list")}
    twins_id = kofi("cars/in_yard")[0]["id"]
    check_tray(twins_id)
    work_on_twins(twins_id)
    reopen(closed["GT 2-20"])
    assert sheet(closed["GT 3-20"])["stage"] == "signed_off"
    keep_plate(closed["./"])
finally:
    server.kill()
    server.wait()
