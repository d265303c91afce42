#!/usr/bin/env python3
"""Opens data that was saved before previews had labels, and publishes a story that waits in it.

before_labels.tar.gz is the data folder of the server as it was at d15fdbb. Both companies have the
industries "insurance" and "finance". Two stories with the body "{industry}" were approved, and the
first was published.
"""
import json
import os
import pathlib
import subprocess
import urllib.request


def call(token, path, body=None):
    headers = {"Content-Type": "application/json"}
    if token:
        headers["Authorization"] = f"Bearer {token}"
    sent = None if body is None else json.dumps(body).encode()
    request = urllib.request.Request(os.environ["URL"] + path, sent, headers)
    with urllib.request.build_opener(urllib.request.ProxyHandler({})).open(request) as reply:
        return json.load(reply)


def listed(query):
    return sorted(story["title"] for story in call(None, f"/published?{query}")["stories"])


def in_order(labels):
    return sorted(labels["industry"]), sorted(labels["region"])


def exercise():
    editor = call(None, "/login", {"name": "edda", "password": "a long password"})["token"]
    stories = call(editor, "/customers/a/stories")["stories"]
    paths = {story["title"]: f"/stories/{story['id']}" for story in stories}
    implied, described = (["finance", "insurance"], ["Nordic"]), (["insurance"], [])

    waiting = call(editor, paths["Second"])["preview"]
    assert in_order(waiting["labels"]) == described
    published = call(editor, paths["Second"] + "/publication", {"preview": waiting["id"]})
    assert in_order(published["preview"]["labels"]) == described
    assert in_order(call(editor, paths["First"])["preview"]["labels"]) == implied
    assert in_order(call(editor, "/customers/a")["known_labels"]) == implied

    assert listed("industry=insurance") == ["First", "Second"]
    assert listed("industry=finance") == listed("region=Nordic") == ["First"]


archive = pathlib.Path(__file__).with_name("before_labels.tar.gz")
subprocess.run(["tar", "-xzf", archive], check=True)
server = subprocess.Popen([os.environ["PROGRAM"]], stdout=subprocess.PIPE)
try:
    assert server.stdout.readline(), "the server didn't start"
    exercise()
finally:
    server.kill()
    server.wait()
