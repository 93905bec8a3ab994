#!/usr/bin/env python3
"""Runs the built server through its heaviest requests and a kill. It also checks two retries: of a
write made just after losing a role, and of an acceptance whose reply may be too large to keep.

The program's path is in PROGRAM, and a free port in PORT. POSTS sets how many posts there are.
"""
import http.client
import json
import os
import random
import subprocess
import time
from concurrent.futures import ThreadPoolExecutor

MAX_POSTS, SEARCHES, CLIENTS = 50_000, 100, 32
MAX_KEPT_REPLY = 1 << 20
POSTS = int(os.environ.get("POSTS", 2_000))
PASSWORD = "a long password"
ZONINGS = "residential multifamily mixed_use agricultural commercial industrial unzoned".split()


def start():
    settings = dict(os.environ, ADMIN_NAME="admin", ADMIN_PASSWORD=PASSWORD)
    process = subprocess.Popen([os.environ["PROGRAM"]], env=settings, stdout=subprocess.PIPE,
                               stderr=open("server.log", "a"))
    assert process.stdout.readline(), "the server didn't start"
    return process


def send_all(token, calls, status):
    connection = http.client.HTTPConnection("127.0.0.1", int(os.environ["PORT"]), timeout=60)
    headers = {"content-type": "application/json"}
    if token:
        headers["authorization"] = f"Bearer {token}"
    for method, path, body, *key in calls:
        keyed = {"idempotency-key": key[0]} if any(key) else {}
        connection.request(method, path, body and json.dumps(body).encode(), headers | keyed)
        response = connection.getresponse()
        reply = response.read()
        assert response.status == status, (method, path, response.status, reply[:300])
    connection.close()
    return reply


def call(token, method, path, body=None, status=200, key=None):
    began = time.monotonic()
    reply = send_all(token, [(method, path, body, key)], status)
    print(f"{time.monotonic() - began:6.3f} s {len(reply):9} bytes  {method} {path}")
    return json.loads(reply or "null")


def call_at_once(token, calls, status):
    with ThreadPoolExecutor(CLIENTS) as pool:
        list(pool.map(lambda i: send_all(token, calls[i::CLIENTS], status), range(CLIENTS)))


def hire(admin, name, scout=False, buyer=False):
    joined = call(None, "POST", "/join", {"name": name, "password": PASSWORD})
    call(admin, "PUT", f"/people/{name}/roles", {"scout": scout, "buyer": buyer})
    return joined["token"]


def random_post(number):
    return {
        "region": "north",
        "parcel": f"{number:060}",
        "acres": random.randint(6_000, 9_999) / 100,
        "price": random.randint(100_000, 9_000_000),
        "zoning": random.choice(ZONINGS),
        "utilities": random.sample(["water", "sewer", "power", "gas"], 3),
        "note": "n" * 2_000,
    }


def search(*requirements):
    conditions = [{"requires": requirement} for requirement in requirements]
    return {"name": "Lots", "region": "north", "conditions": conditions}


def whole_inbox(buyer):
    ids, cursor = [], ""
    while cursor is not None:
        page = json.loads(send_all(buyer, [("GET", f"/inbox?limit=200&from={cursor}", None)], 200))
        ids += [post["id"] for post in page["items"]]
        cursor = page["next"]
    return ids


def loosen_a_silent_search(buyer):
    """One useful near miss, the smallest parcel of all, leads to gaining every post."""
    call_at_once(buyer, [("POST", "/searches", search({"max_price": 1}))] * (SEARCHES - 2), 201)
    small = "/searches/" + call(buyer, "POST", "/searches", search({"max_acres": 50}), 201)["id"]
    large = "/searches/" + call(buyer, "POST", "/searches", search({"min_acres": 100}), 201)["id"]
    call(buyer, "POST", "/searches", search(), 409)
    smallest = call(buyer, "POST", f"{small}/near-misses")["items"][0]
    call(buyer, "PUT", f"/marks/{smallest['id']}", {"mark": "useful"})
    assert call(buyer, "GET", f"{large}/matches")["items"] == []

    [best] = call(buyer, "GET", f"{large}/suggestions")["suggestions"]
    assert len(best["gained"]) == POSTS and best["conditions"][0]["requires"] == {"min_acres": 55}
    accept = f"{large}/suggestions/{best['id']}/accept"
    accepted = call(buyer, "POST", accept, key="k")
    assert len(accepted["delivered"]) == POSTS - 3
    if len(json.dumps(accepted, separators=",:")) <= MAX_KEPT_REPLY:
        assert call(buyer, "POST", accept, key="k") == accepted
    else:
        assert call(buyer, "POST", accept, status=409, key="k")["error"] == "already_done"


def tighten_a_search_for_everything(buyer):
    """With nothing marked useful, every tightening has to be tried, and the best lose the most."""
    path = "/searches/" + call(buyer, "POST", "/searches", search(), 201)["id"]
    marked = whole_inbox(buyer)
    call_at_once(buyer, [("PUT", f"/marks/{id}", {"mark": "not_useful"}) for id in marked], 200)
    suggestions = call(buyer, "GET", f"{path}/suggestions")["suggestions"]
    assert len(suggestions) == 5
    assert call(buyer, "POST", f"{path}/suggestions/{suggestions[0]['id']}/accept")["delivered"] == []
    call(buyer, "DELETE", path, status=204)


def set_standing(id, standing):
    return "PUT", f"/posts/{id}/standing", {"standing": standing}


def sell_every_parcel(scout, buyer, ids):
    """A list of current posts then has to pass over the whole region."""
    call_at_once(scout, [set_standing(id, "sold") for id in ids], 200)
    path = "/searches/" + call(buyer, "POST", "/searches", search(), 201)["id"]
    assert call(buyer, "POST", f"{path}/near-misses")["items"] == []
    assert whole_inbox(buyer) == []

    call(scout, *set_standing(ids[-1], "current"))
    for list_path in ["/posts", f"{path}/matches", "/inbox"]:
        page = call(buyer, "GET", f"{list_path}?standing=current")
        assert [post["id"] for post in page["items"]] == [ids[-1]] and page["next"] is None


def fill_a_region_with_one_parcel(scout, buyer):
    """All but its last post are replaced, and a suggestion still lists them. Its figure stays
    exact, since 530,000 would loosen the limit by more than half."""
    post = dict(random_post(0), region="south", price=524_000)
    call_at_once(scout, [("POST", "/posts", post)] * (POSTS - 1), 201)
    latest = call(scout, "POST", "/posts", post, 201)["id"]
    cheap = dict(search({"max_price": 350_000}), region="south")
    path = "/searches/" + call(buyer, "POST", "/searches", cheap, 201)["id"]
    [near_miss] = call(buyer, "POST", f"{path}/near-misses")["items"]
    assert near_miss["id"] == latest
    call(buyer, "PUT", f"/marks/{latest}", {"mark": "useful"})
    call(scout, *set_standing(latest, "withdrawn"))

    [best] = call(buyer, "GET", f"{path}/suggestions")["suggestions"]
    assert best["conditions"][0]["requires"] == {"max_price": 524_000}
    assert [post["standing"] for post in best["gained"]] == ["replaced"] * (POSTS - 1) + ["withdrawn"]
    assert call(buyer, "POST", f"{path}/suggestions/{best['id']}/accept")["delivered"] == []
    call(buyer, "POST", "/searches", dict(search(), region="south"), 201)
    assert call(buyer, "GET", f"{path}/matches?standing=current")["items"] == []
    replaced = call(buyer, "GET", f"{path}/matches?standing=replaced&limit=200")["items"]
    assert [post["latest"] for post in replaced] == [latest] * 200


def retry_just_after_losing_a_role(admin):
    """A write that follows the loss keeps its reply, even within a millisecond of an earlier one.
    A scene's requests are never that close together."""
    gain = ("PUT", "/people/admin/roles", {"scout": True, "buyer": False})
    lose = ("PUT", "/people/admin/roles", {"scout": False, "buyer": False})
    calls = []
    for i in range(500):
        calls += [(*gain, f"before-{i}"), lose, (*lose, f"after-{i}"), (*lose, f"after-{i}")]
    send_all(admin, calls, 200)


random.seed(1)
server = start()
try:
    admin = call(None, "POST", "/login", {"name": "admin", "password": PASSWORD})["token"]
    sam, sue = (hire(admin, name, scout=True) for name in ["sam", "sue"])
    ann, bo, cy = (hire(admin, name, buyer=True) for name in ["ann", "bo", "cy"])
    retry_just_after_losing_a_role(admin)
    call_at_once(sam, [("POST", "/posts", random_post(i)) for i in range(1, POSTS)], 201)
    call(sam, "POST", "/posts", dict(random_post(0), acres=55.55), 201)
    if POSTS == MAX_POSTS:
        call(sam, "POST", "/posts", random_post(POSTS), 409)
    call(sam, "GET", "/posts?limit=200")
    loosen_a_silent_search(ann)
    tighten_a_search_for_everything(bo)
    sell_every_parcel(sue, cy, whole_inbox(bo))
    fill_a_region_with_one_parcel(sue, cy)

    server.kill()
    server.wait()
    server = start()
    inbox = whole_inbox(ann)
    assert len(inbox) == len(set(inbox)) == POSTS - 3
    assert len(call(ann, "GET", "/near-misses")["items"]) == 3
    assert len(call(bo, "GET", "/inbox?standing=current")["items"]) == 1
    server.terminate()
    assert server.wait(30) == 0, "the server didn't stop cleanly"
finally:
    server.kill()
