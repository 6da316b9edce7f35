#!/usr/bin/env python3
"""Removes a master whose invitations were sent before senders were recorded, and finds that they stay.

earlier_invitation.tar.xz is the DATA folder as the build of commit 318705e left it. The master had
invited Yaw as a master, who had joined, and Yaw had invited Esi and Ama, who hadn't.
"""
import pathlib, tarfile
from built_server import signed_in, start

with tarfile.open(pathlib.Path(__file__).with_name("earlier_invitation.tar.xz")) as saved:
    saved.extractall()
server = start()
try:
    master, yaw = signed_in("master"), signed_in("yaw")
    yaw("people/invite", name="Ama", email="ama@example.com", role="apprentice")  # Hers now has a sender.
    yaw_id = next(person["id"] for person in master("people/list") if person["name"] == "Yaw")
    master("people/set_disabled", id=yaw_id, is_disabled=True)
    invited = [person["name"] for person in master("people/list") if person["is_invited"]]
    assert invited == ["Esi"], invited
finally:
    server.kill()
    server.wait()
