#!/usr/bin/env python3
"""Opens data folders that earlier versions saved, and publishes the story that waits in each."""
import pathlib
import shutil
import subprocess

from server import PASSWORD, call, running


def unpack(name):
    shutil.rmtree("data", ignore_errors=True)
    subprocess.run(["tar", "-xzf", pathlib.Path(__file__).with_name(name)], check=True)


def log_in():
    return call(None, "POST", "/login", {"name": "edda", "password": PASSWORD})


def previews(editor, customer):
    """Each of a customer's previews by its title, with its story's id."""
    found = {}
    for story in call(editor, "GET", "/customers/{}/stories", at=customer)["stories"]:
        preview = call(editor, "GET", "/stories/{}", at=story["id"])["preview"]
        found[story["title"]] = preview | {"story": story["id"]}
    return found


def publish(editor, preview):
    seen = {"preview": preview["id"]}
    return call(editor, "POST", "/stories/{}/publication", seen, at=preview["story"])["preview"]


def known_labels(editor, customer):
    return call(editor, "GET", "/customers/{}", at=customer)["known_labels"]


def listed(query):
    page = call(None, "GET", "/published?{}", at=query)
    return sorted(story["title"] for story in page["stories"])


def labels(industries, regions):
    return {"industry": industries, "region": regions}


def before_previews_had_labels():
    """The server at d15fdbb saved this. Both companies have the industries "insurance" and
    "finance". Two stories with the body "{industry}" were approved, and the first was published.
    """
    unpack("before_labels.tar.gz")
    shared, printed = labels(["insurance", "finance"], ["Nordic"]), labels(["insurance"], [])
    with running():
        editor = log_in()
        waiting = previews(editor, "a")["Second"]
        assert waiting["labels"] == publish(editor, waiting)["labels"] == printed
        assert previews(editor, "a")["First"]["labels"] == known_labels(editor, "a") == shared
        assert listed("industry=insurance") == ["First", "Second"]
        assert listed("industry=finance") == listed("region=Nordic") == ["First"]


def when_labels_were_implied():
    """Both companies are in "insurance" and "finance", and in "Norway" and "the Nordics".

    The server at 0e71e61, which had no filters, published a story about `a` that said "finance".
    The one at be8b102 then saved three about `b`. "Published" said "the Nordics", and the others
    "finance". The table also had a Swedish company when "Waiting" was previewed.
    """
    unpack("implied_labels.tar.gz")
    finance, insurance = ["finance", "insurance"], ["insurance", "finance"]
    nordics, norway = ["the Nordics", "Norway"], ["Norway", "the Nordics"]
    expected = {
        "Before filters": labels(["finance"], []),
        "Published": labels(insurance, nordics),
        "Withdrawn": labels(finance, norway),
        "Waiting": labels(finance, ["the Nordics"]),
    }

    def check(editor):
        saved = previews(editor, "a") | previews(editor, "b")
        assert {title: preview["labels"] for title, preview in saved.items()} == expected
        assert known_labels(editor, "a") == labels(["finance"], [])
        assert known_labels(editor, "b") == labels(finance, nordics)

    with running():
        editor = log_in()
        check(editor)
        publish(editor, previews(editor, "b")["Waiting"])

    # The folder now has old rows and new ones.
    with running():
        check(editor)
        assert listed("industry=finance") == ["Before filters", "Published", "Waiting"]
        assert listed("industry=insurance&region=the+Nordics") == ["Published", "Waiting"]
        assert listed("region=Norway") == ["Published"]


before_previews_had_labels()
when_labels_were_implied()
