#!/usr/bin/env python3
"""Takes the largest table, draft and history that the limits allow through the built server."""
import collections
import itertools
import urllib.parse

from server import ADMIN, appoint, call, running, slowest

COMPANIES, CUSTOMERS, STORIES = 20_000, 10_000, 500
RUNGS = [1, 10, 50, 100, 250, 500, 1_000, 2_500, 5_000, 10_000, 25_000, 50_000, 100_000]

# The longest labels, which differ only at their ends, are the slowest to compare.
INDUSTRIES = [f"industry {i}".rjust(80, "x") for i in range(6)]
REGIONS = [f"region {i}".rjust(80, "x") for i in range(6)]


def company(number, industry=INDUSTRIES, region=REGIONS, staff=1_500, name="Company"):
    name = f"{name} {number}".rjust(200, "y")
    return {"id": f"c{number}", "name": name, "industry": industry, "region": region, "staff": staff}


def expected_options(rows, minimum):
    """For a customer with every label and 1,500 staff, where each slot can be filled safely."""
    kinds = collections.Counter((len(c["industry"]), len(c["region"]), c["staff"]) for c in rows)
    ends = RUNGS + [float("inf")]
    safe = []
    for i, r, low, high in itertools.product(range(6), range(6), range(7), range(7, 14)):
        matches = sum(
            count
            for (industries, regions, staff), count in kinds.items()
            if i < industries and r < regions and ends[low] <= staff < ends[high]
        )
        if matches >= minimum and high - low < len(RUNGS):
            safe.append((matches, i, r, high - low, low, high))
    options, earlier = [], []
    for matches, i, r, _, low, high in sorted(safe):
        if not any(a <= i and b <= r and c >= low and d <= high for a, b, c, d in earlier):
            size = {"min": ends[low]} | ({"max": ends[high] - 1} if high < len(RUNGS) else {})
            description = {"industry": INDUSTRIES[i], "region": REGIONS[r], "size": size}
            options.append({"description": description, "matches": matches})
        earlier.append((i, r, low, high))
    return options


def browse(**filters):
    """The ids on all of a list's pages, of which only the last may be short."""
    ids, cursor = [], ""
    while cursor is not None:
        query = urllib.parse.urlencode(filters | {"limit": 200, "from": cursor})
        page = call(None, "GET", "/published?{}", at=query)
        cursor = page["next"]
        assert len(page["stories"]) == 200 or cursor is None
        ids += [story["id"] for story in page["stories"]]
    return ids


def search_for_names(marketer, editor, representative):
    """The longest wording, in which 100 of c1's names could begin at every letter and never end."""
    call(representative, "PUT", "/customers/{}/minimum", {"minimum_matches": 2}, at="c1")
    rows = [company(i, region=["a." * 40]) for i in [1, 2]]
    for number in range(100):
        rows[0]["name"] = "a." * 98 + f"b{number}"
        call(marketer, "PUT", "/companies", {"companies": rows})

    def preview(body, status):
        draft = {"title": "Names", "body": body}
        story = call(marketer, "POST", "/customers/{}/stories", draft, at="c1")["id"]
        return call(marketer, "POST", "/stories/{}/preview", at=story, status=[status])

    assert preview("{region}" * 6_249 + "b7", 409)["error"] == "names_customer"
    story = preview("{region}" * 6_250, 200)
    seen = {"preview": story["preview"]["id"]}
    call(representative, "POST", "/stories/{}/approval", seen, at=story["id"])
    call(editor, "POST", "/stories/{}/publication", seen, at=story["id"])
    call(editor, "DELETE", "/stories/{}/publication", at=story["id"])


def exercise():
    admin = call(None, "POST", "/login", ADMIN)
    marketer, editor = appoint(admin, "mia", "marketer"), appoint(admin, "edda", "editor")
    call(marketer, "PUT", "/companies", {"companies": [company(0)]})
    call(marketer, "POST", "/customers", {"id": "c0", "minimum_matches": 3})
    representative = appoint(admin, "rita", {"representative": "c0"})

    def release(draft):
        story = call(marketer, "POST", "/customers/{}/stories", draft, at="c0")["id"]
        options = call(marketer, "GET", "/stories/{}/options", at=story)["options"]
        for choice in [None, {"description": options[0]["description"]}]:
            preview = call(marketer, "POST", "/stories/{}/preview", choice, at=story)["preview"]
            assert options[0].items() <= preview.items()
        call(representative, "POST", "/stories/{}/approval", {"preview": preview["id"]}, at=story)
        return call(editor, "POST", "/stories/{}/publication", {"preview": preview["id"]}, at=story)

    # Ever narrower bands, each with every pair of labels, give a long list of known details that
    # all fit the last table.
    spreads = [(low, 50_000) for low in RUNGS[:7]] + [(1_000, high) for high in RUNGS[10:5:-1]]
    histories = list(itertools.product(spreads, range(6), range(6)))
    for (low, high), i, r in histories + histories[-1:] * (STORIES - 1 - len(histories)):
        labels = INDUSTRIES[i:] + INDUSTRIES[:i], REGIONS[r:] + REGIONS[:r]
        rows = [company(i, *labels, staff) for i, staff in enumerate([1_500, low, high])]
        call(marketer, "PUT", "/companies", {"companies": rows})
        release({"title": "Earlier", "body": "{industry} {region} {size}"})

    rows = [company(i) for i in range(COMPANIES)]
    call(marketer, "PUT", "/companies", {"companies": rows + [company(-1)]}, status=[400])
    call(marketer, "PUT", "/companies", {"companies": rows})
    assert call(editor, "GET", "/companies")["companies"] == rows

    call(marketer, "PUT", "/customers/{}/spare", {"spare": COMPANIES}, at="c0")
    results = {f"r{i}": {"value": 999_999_999_999.5} for i in range(100)}
    body = ("{industry}{region}{size}{result:r99}" * 1_388).ljust(50_000, "z")
    story = release({"title": "t" * 300, "body": body, "results": results})
    assert story["preview"]["matches"] == COMPANIES
    customer = call(representative, "GET", "/customers/{}", at="c0")
    assert len(customer["known"]) == len(histories)
    for labels in [story["preview"]["labels"], customer["known_labels"]]:
        assert (sorted(labels["industry"]), sorted(labels["region"])) == (INDUSTRIES, REGIONS)

    # One table renames every customer.
    for number in range(1, CUSTOMERS):
        call(marketer, "POST", "/customers", {"id": f"c{number}", "minimum_matches": COMPANIES})
    rows = [company(i, name="Renamed") for i in range(COMPANIES)]
    call(marketer, "PUT", "/companies", {"companies": rows})
    assert len(call(editor, "GET", "/customers?limit=200")["customers"]) == 200
    assert len(call(representative, "GET", "/customers")["customers"]) == 1
    assert call(editor, "GET", "/customers/{}/stories?limit=200", at="c0")["next"]
    assert call(None, "GET", "/published?limit=200")["next"]

    # The list of options is long when each narrower label fits more companies, since it's then
    # usually ranked later, and few are left out for it.
    for i, row in enumerate(rows[2:]):
        row["industry"], row["region"] = INDUSTRIES[: 1 + i % 6], REGIONS[: 1 + i // 6 % 6]
        row["staff"] = RUNGS[i % len(RUNGS)]
    call(marketer, "PUT", "/companies", {"companies": rows})
    other = appoint(admin, "rolf", {"representative": "c1"})
    call(other, "PUT", "/customers/{}/minimum", {"minimum_matches": 300}, at="c1")
    varied = call(marketer, "POST", "/customers/{}/stories", story["draft"], at="c1")["id"]
    options = call(marketer, "GET", "/stories/{}/options", at=varied)["options"]
    assert options == expected_options(rows, 300)
    search_for_names(marketer, editor, other)
    return story


def read_back(story):
    article = call(None, "GET", "/published/{}", at=story["id"])
    assert article["body"] == story["preview"]["body"] and len(article["linked"]) == STORIES - 1

    # Every story comes under every pair of labels, though few companies now have them all.
    whole = browse()
    assert len(set(whole)) == STORIES and whole[0] == story["id"]
    for industry, region in itertools.product(INDUSTRIES, REGIONS):
        assert browse(industry=industry, region=region) == whole
    assert browse(industry=INDUSTRIES[5]) == browse(region=REGIONS[5]) == whole
    assert browse(industry=REGIONS[0]) == []


try:
    with running():
        story = exercise()
    with running():
        read_back(story)
finally:
    for name, seconds in slowest.items():
        print(f"{seconds * 1000:6.0f} ms  {name}")
