# Starts the built server, and calls it as its members would.
import http.client
import json
import os
import re
import subprocess
import time
from contextlib import contextmanager

PASSWORD = "a-long-password"


class Client:
    def __init__(self, cookies=()):
        self.cookies = list(cookies)
        self.connection = http.client.HTTPConnection("127.0.0.1", int(os.environ["PORT"]), timeout=60)

    def post(self, export, **arguments):
        headers = {"content-type": "application/json", "cookie": "; ".join(self.cookies)}
        body = json.dumps(arguments, ensure_ascii=False).encode()
        self.connection.request("POST", f"/_calls/{export}", body, headers)
        reply = self.connection.getresponse()
        self.cookies += [cookie.split(";")[0] for cookie in reply.headers.get_all("set-cookie", [])]
        return reply.status, reply.read()

    def call(self, export, **arguments):
        status, text = self.post(export, **arguments)
        assert status == 200, (export, status, text)
        return json.loads(text)


def from_log(pattern, since=0):
    for _ in range(600):
        with open("log") as log:
            log.seek(since)
            if found := re.search(pattern, log.read()):
                return found[1]
        time.sleep(0.05)
    raise AssertionError(f"the server never printed {pattern}")


def joined(name):
    member = Client()
    details = {"name": name, "email": f"{name}@example.com", "password": PASSWORD}
    since = os.path.getsize("log")
    member.call("account/join", **details, code=None)
    member.call("account/join", **details, code=from_log(r"mail: +(\w{4}-\w{4}-\w{4})", since))
    return member


def signed_in_leader():
    leader = Client()
    leader.call("account/sign_in", email="admin@example.com", password=PASSWORD)
    return leader


# Returns the new puzzle's id.
def posted(leader, statement="How many ways?", title="Stairs"):
    return leader.call("posting/post", typed={"title": title, "statement": statement, "heat": "mild", "answer_key": "89"})


@contextmanager
def server():
    settings = {
        "ADMIN_EMAIL": "admin@example.com",
        "ADMIN_PASSWORD": PASSWORD,
        "DATA": "data",
        "SMTP": "log",
        "STET_MEMORY": "200M",  # A small server, so that a small flood will do.
    }
    with open("log", "w") as log:
        process = subprocess.Popen([os.environ["PROGRAM"]], env={**os.environ, **settings}, stdout=log, stderr=log)
        try:
            from_log(r"ready (\d+)")
            yield
        finally:
            process.kill()
            process.wait()
