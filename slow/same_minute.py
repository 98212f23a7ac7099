#!/usr/bin/env python3
"""Schedules 2,000 notices for one minute, by the real clock, to come down at the next.

It takes three or four minutes. Run it in an empty folder, with PROGRAM naming the built server.
"""
import datetime, pathlib, sys, time, zoneinfo

sys.dont_write_bytecode = True
sys.path.insert(0, str(pathlib.Path(__file__).resolve().parent.parent / "test"))
from large import NOTICES, Client, agree, run


def in_uk(seconds):
    return f"{datetime.datetime.fromtimestamp(seconds, zoneinfo.ZoneInfo('Europe/London')):%Y-%m-%dT%H:%M}"


def signed_in(port):
    admin = Client(port)
    admin.call("account/sign_in", email="admin@example.com", password="a-password")
    return admin


def seconds_until(is_done, since):
    while not is_done():
        assert time.time() < since + 60, "it took over a minute"
        time.sleep(0.1)
    return time.time() - since


def check(port):
    def public():
        return Client(port).call("noticeboard/list", search="", page=1)["total"]

    admin, largest = signed_in(port), {"title": "🐉" * 150, "body": "🐉" * 4000}
    ids = [agree(admin, largest, largest) for _ in range(NOTICES)]
    decisions = [admin.call("detail/get", id=id)["decision"] for id in ids]
    up = (time.time() + 90) // 60 * 60
    for seen in decisions:
        admin.call("publishing/schedule", seen=seen, up=in_uk(up), down=in_uk(up + 60))
    assert len(admin.timed("board/open_work")) == NOTICES

    time.sleep(up - 1 - time.time())
    assert public() == 0
    print(f"all were up after {seconds_until(lambda: public() == NOTICES, up):.1f} s")

    time.sleep(up + 60 - time.time())
    assert public() == 0
    admin = signed_in(port)
    ended = lambda: admin.call("board/search", query={"filter": "stage:ended"})["total"]
    print(f"all were Ended after {seconds_until(lambda: ended() == NOTICES, up + 60):.1f} s")


run(check)
