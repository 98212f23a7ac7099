#!/usr/bin/env python3
"""Reads screens as the built server draws them, which is what people get until the script has come."""
import sys, urllib.request

sys.dont_write_bytecode = True
from large import run


def check(port):
    def drawn(path):
        return urllib.request.urlopen(f"http://127.0.0.1:{port}{path}").read().decode()

    assert ">Cymraeg</a>" in drawn("/forgot-password")

    # The server never sees a mailed link's code, so a link of its own would lose that.
    for path, button, link in [("/reset", "Set password", "Cymraeg"), ("/reset?lang=cy", "Gosod y cyfrinair", "English")]:
        page = drawn(path)
        assert f">{button}</button>" in page and f">{link}</a>" not in page, path


run(check)
