"""Starts and calls the built server, for the scripts beside this file.

They're run in an empty folder, with the program's path in PROGRAM and a free port in PORT.
"""
import contextlib
import http.client
import json
import os
import subprocess
import time

PASSWORD = "a long password"
ADMIN = {"name": "admin", "password": PASSWORD}

# The longest that each route has taken, in seconds.
slowest = {}


@contextlib.contextmanager
def running():
    """Runs the server on the folder data/, and kills it afterwards."""
    admin = {"ADMIN_NAME": ADMIN["name"], "ADMIN_PASSWORD": ADMIN["password"]}
    with open("server.log", "a") as log:
        server = subprocess.Popen(
            [os.environ["PROGRAM"]], env=os.environ | admin, stdout=subprocess.PIPE, stderr=log
        )
    try:
        assert server.stdout.readline(), "the server didn't start"
        yield
    finally:
        server.kill()
        server.wait()


def call(who, method, route, body=None, at="", status=(200, 201)):
    """Returns the reply's JSON. `who` is a login's reply or None, and `at` fills the route's {}."""
    headers = {"Content-Type": "application/json"}
    if who:
        headers["Authorization"] = f"Bearer {who['token']}"
    sent = None if body is None else json.dumps(body)
    connection = http.client.HTTPConnection("127.0.0.1", int(os.environ["PORT"]), timeout=60)
    began = time.monotonic()
    connection.request(method, route.format(at), sent, headers)
    reply = connection.getresponse()
    text = reply.read()
    name = f"{method} {route}"
    slowest[name] = max(slowest.get(name, 0), time.monotonic() - began)
    connection.close()
    assert reply.status in status, f"{name}: {reply.status} {text[:300]}"
    return json.loads(text)


def appoint(admin, name, role):
    person = call(None, "POST", "/join", {"name": name, "password": PASSWORD})
    call(admin, "PUT", "/people/{}/role", {"role": role}, at=person["id"])
    return person
