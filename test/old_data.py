#!/usr/bin/env python3
"""Opens data that was saved before previews had labels, and publishes a story that waits in it.

before_labels.tar.gz is the data folder of the server as it was at d15fdbb. Both companies have the
industries "insurance" and "finance". Two stories with the body "{industry}" were approved, and the
first was published.
"""
import pathlib
import subprocess

from server import PASSWORD, call, running


def listed(query):
    return sorted(story["title"] for story in call(None, "GET", f"/published?{query}")["stories"])


def in_order(labels):
    return sorted(labels["industry"]), sorted(labels["region"])


def exercise():
    editor = call(None, "POST", "/login", {"name": "edda", "password": PASSWORD})
    stories = call(editor, "GET", "/customers/a/stories")["stories"]
    paths = {story["title"]: f"/stories/{story['id']}" for story in stories}
    implied, described = (["finance", "insurance"], ["Nordic"]), (["insurance"], [])

    waiting = call(editor, "GET", paths["Second"])["preview"]
    assert in_order(waiting["labels"]) == described
    published = call(editor, "POST", paths["Second"] + "/publication", {"preview": waiting["id"]})
    assert in_order(published["preview"]["labels"]) == described
    assert in_order(call(editor, "GET", paths["First"])["preview"]["labels"]) == implied
    assert in_order(call(editor, "GET", "/customers/a")["known_labels"]) == implied

    assert listed("industry=insurance") == ["First", "Second"]
    assert listed("industry=finance") == listed("region=Nordic") == ["First"]


archive = pathlib.Path(__file__).with_name("before_labels.tar.gz")
subprocess.run(["tar", "-xzf", archive], check=True)
with running():
    exercise()
