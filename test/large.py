#!/usr/bin/env python3
"""Fills the built server with years of notices and one of the largest size, and reads them back."""
import http.client, json, os, re, socket, subprocess, time, uuid

NOTICES = 2000
INVITATIONS = 2000


def start(port):
    settings = {"PORT": str(port), "ADMIN_EMAIL": "admin@example.com", "ADMIN_PASSWORD": "a-password"}
    settings |= {"SMTP": "log", "SITE_URL": "https://app.example"}
    server = subprocess.Popen([os.environ["PROGRAM"]], env=os.environ | settings, stderr=open("log", "a"))
    for _ in range(300):
        try:
            socket.create_connection(("127.0.0.1", port)).close()
            return server
        except OSError:
            time.sleep(0.1)
    server.kill()
    raise SystemExit("the server didn't start")


class Client:
    def __init__(self, port):
        self.connection = http.client.HTTPConnection("127.0.0.1", port, timeout=60)
        self.headers = {"Content-Type": "application/json", "Origin": f"http://127.0.0.1:{port}"}

    def call(self, path, **arguments):
        headers = self.headers | {"Idempotency-Key": str(uuid.uuid4())}
        self.connection.request("POST", f"/_calls/{path}", json.dumps(arguments), headers)
        reply = self.connection.getresponse()
        body = reply.read()
        assert reply.status < 300, (path, reply.status, body)
        if cookie := reply.getheader("Set-Cookie"):
            self.headers["Cookie"] = cookie.split(";")[0]
        return json.loads(body) if body else None

    def timed(self, path, **arguments):
        began = time.monotonic()
        result = self.call(path, **arguments)
        print(f"{path} took {(time.monotonic() - began) * 1000:.0f} ms")
        return result


def agree(admin, welsh, english):
    id = admin.call("drafting/draft", new={"language": "welsh", "wording": welsh})
    confirmation = {"opened": {"welsh": 1, "english": 0}, "pair": {"welsh": welsh, "english": english}}
    admin.call("translating/confirm", id=id, confirmation=confirmation)
    return id


def publish(admin, welsh, english):
    id = agree(admin, welsh, english)
    admin.call("publishing/publish", seen=admin.call("detail/get", id=id)["decision"])
    return id


def check(port):
    admin = Client(port)
    admin.call("account/sign_in", email="admin@example.com", password="a-password")
    for number in range(NOTICES):
        welsh = {"title": f"Hysbysiad {number}", "body": "Bydd y dŵr i ffwrdd heddiw. " * 20}
        english = {"title": f"Notice {number}", "body": "The water will be off today. " * 20}
        publish(admin, welsh, english)

    # Each of these characters takes four bytes, and twelve in JSON.
    largest, edited = ({"title": sign * 150, "body": sign * 4000} for sign in "🐉🌼")
    id = publish(admin, largest, largest)
    admin.call("drafting/revise", id=id, language="welsh", change={"was": largest, "now": edited})
    assert [card["id"] for card in admin.timed("board/open_work")] == [id]
    assert admin.timed("board/search", query={"search": "dwr", "sort": "welsh_title"})["total"] == NOTICES

    # The check for blank text has to read all of this before it finds the last character.
    faint = {"title": "\U000e0041" * 149 + "a", "body": "\U000e0041" * 3999 + "a"}
    faint_id = admin.timed("drafting/draft", new={"language": "welsh", "wording": faint})
    admin.timed("drafting/revise", id=faint_id, language="english", change={"was": None, "now": faint})
    note, pair = faint["body"][-1000:], {"welsh": faint, "english": faint}
    confirmation = {"opened": {"welsh": 1, "english": 1}, "pair": pair, "reconciliation": note}
    admin.timed("translating/confirm", id=faint_id, confirmation=confirmation)
    admin.timed("drafting/comment", id=faint_id, note=note)
    admin.timed("glossary/add", welsh=note[-80:], english=note[-80:])
    details = {"was": {"topic": "council"}, "now": {"topic": "roads", "needed_by": "9999-12-31"}}
    admin.timed("drafting/set_details", id=faint_id, change=details)
    shown = admin.call("detail/get", id=faint_id)
    assert shown["agreed"] == pair and shown["history"]["items"][0]["details"]["after"] == details["now"]

    visitor = Client(port)
    newest = visitor.timed("noticeboard/list", search="", page=1)["notices"][0]
    assert newest["pair"] == {"welsh": largest, "english": largest}
    assert visitor.timed("noticeboard/list", search="dwr 1999", page=1)["total"] == 1

    # A history is never cut, so if opening a notice cost more with each edit, it would end up stuck.
    sizes = []
    for _ in range(2):
        for was, now in [(edited, largest), (largest, edited)] * 50:
            admin.call("drafting/revise", id=id, language="welsh", change={"was": was, "now": now})
        opened = admin.timed("detail/get", id=id)
        sizes.append(len(json.dumps(opened)))
    assert sizes[1] < sizes[0] * 1.01, sizes
    admin.timed("publishing/set_down_time", seen=opened["decision"], down="9999-12-31T23:59")
    admin.call("publishing/take_down", seen=admin.call("detail/get", id=id)["decision"])

    times = {"up": "9999-12-31T23:58", "down": "9999-12-31T23:59"}
    admin.timed("publishing/schedule", seen=shown["decision"], **times)
    scheduled = admin.timed("board/search", query={"filter": "stage:scheduled"})["rows"]
    assert [card["times"]["up"]["at"] for card in scheduled] == ["9999-12-31T23:58:00.000Z"]
    admin.timed("publishing/cancel_schedule", seen=admin.call("detail/get", id=faint_id)["decision"])
    admin.timed("publishing/publish", seen=admin.call("detail/get", id=faint_id)["decision"], down=times["down"])
    assert visitor.timed("noticeboard/get", id=faint_id)["pair"] == pair

    # One has the longest history and a job, and the other is the slowest to check for blank text.
    for original, stage in [(id, "into_english"), (faint_id, "ready")]:
        was = admin.call("detail/get", id=original)
        seen = {"id": original, "versions": was["versions"], "topic": was["details"]["topic"]}
        made = admin.timed("detail/get", id=admin.timed("drafting/make_copy", seen=seen))
        assert (made["stage"], made["texts"]) == (stage, was["texts"])
        assert [item["original_id"] for item in made["history"]["items"]] == [original]
        assert admin.call("detail/get", id=original) == was

    check_invitations(port, admin)


def first_mailed_code():
    for _ in range(300):
        if link := re.search(r"/reset#(\w+)", open("log").read()):
            return link[1]
        time.sleep(0.1)
    raise SystemExit("no link was mailed")


def check_invitations(port, admin):
    ann = Client(port)
    admin.call("people/invite", name="Ann", email="ann@example.com", role="admin")
    ann.call("reset/set_password", code=first_mailed_code(), password="a-password")
    ann.call("account/sign_in", email="ann@example.com", password="a-password")
    for number in range(INVITATIONS):
        ann.call("people/invite", name="🐉" * 100, email=f"{number}@example.com", role="admin")
    admin.timed("people/set_disabled", id=ann.call("account/me")["id"], is_disabled=True)
    assert [person["name"] for person in admin.call("people/list")] == ["Admin", "Ann"]


def run(scene):
    with socket.socket() as probe:
        probe.bind(("127.0.0.1", 0))
        free_port = probe.getsockname()[1]

    running = start(free_port)
    try:
        scene(free_port)
    finally:
        running.terminate()
        running.wait()


if __name__ == "__main__":
    run(check)
