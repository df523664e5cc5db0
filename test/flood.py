#!/usr/bin/env python3
# A member sends a hint's author more text than one request may hold in memory. The author's screens
# have to keep working. Only the built server has that limit, so a scene can't show this.
import http.client
import json
import os
import re
import subprocess
import time
from concurrent.futures import ThreadPoolExecutor

PASSWORD = "a-long-password"
SENDERS, MESSAGES_EACH = 32, 300
LONGEST_MESSAGE = "😀" * 2_000


class Client:
    def __init__(self, cookies=()):
        self.cookies = list(cookies)
        self.connection = http.client.HTTPConnection("127.0.0.1", int(os.environ["PORT"]), timeout=60)

    def call(self, export, **arguments):
        headers = {"content-type": "application/json", "cookie": "; ".join(self.cookies)}
        body = json.dumps(arguments, ensure_ascii=False).encode()
        self.connection.request("POST", f"/_calls/{export}", body, headers)
        reply = self.connection.getresponse()
        text = reply.read()
        assert reply.status == 200, (export, reply.status, text)
        self.cookies += [cookie.split(";")[0] for cookie in reply.headers.get_all("set-cookie", [])]
        return json.loads(text)


def from_log(pattern):
    for _ in range(600):
        with open("log") as log:
            if found := re.search(pattern, log.read()):
                return found[1]
        time.sleep(0.05)
    raise AssertionError(f"the server never printed {pattern}")


def check():
    from_log(r"ready (\d+)")
    leader, bo = Client(), Client()
    leader.call("account/sign_in", email="admin@example.com", password=PASSWORD)
    details = {"name": "Bo", "email": "bo@example.com", "password": PASSWORD}
    bo.call("account/join", **details, code=None)
    bo.call("account/join", **details, code=from_log(r"mail: +(\w{4}-\w{4}-\w{4})"))
    bo_id = bo.call("account/me")["id"]

    wording = {"title": "Stairs", "statement": "How many ways?", "heat": "mild", "answer_key": "89"}
    puzzle_id = leader.call("posting/post", typed=wording)
    hint_id = leader.call("hints/write", puzzle_id=puzzle_id, text="Start small.")
    bo.call("opening/open_next", puzzle_id=puzzle_id, shown_count=0, was_warned=True)

    def flood(_):
        sender = Client(bo.cookies)
        for _ in range(MESSAGES_EACH):
            sender.call("questions/send", hint_id=hint_id, asker_id=bo_id, text=LONGEST_MESSAGE)

    with ThreadPoolExecutor(SENDERS) as pool:
        list(pool.map(flood, range(SENDERS)))

    # Every screen awaits the first of these, even the one where a leader disables a member.
    leader = Client(leader.cookies)
    assert leader.call("questions/unread_count") == SENDERS * MESSAGES_EACH
    assert [row["unread"] for row in leader.call("questions/list")] == [SENDERS * MESSAGES_EACH]


settings = {
    "ADMIN_EMAIL": "admin@example.com",
    "ADMIN_PASSWORD": PASSWORD,
    "DATA": "data",
    "SMTP": "log",
    "STET_MEMORY": "200M",  # A small server, so that a small flood will do.
}
with open("log", "w") as log:
    server = subprocess.Popen([os.environ["PROGRAM"]], env={**os.environ, **settings}, stdout=log, stderr=log)
    try:
        check()
    finally:
        server.kill()
        server.wait()
