#!/usr/bin/env python3
"""Runs the built server at a city's size: its largest batch, its largest file, its worst packs
and all the holds and breaks that it allows. Part way through, it kills the server and restarts it,
and it ends by stopping it with SIGTERM. It also races downloads against uploads of the same file.

The checks share one store, so that the later ones run on a large one. Each takes what it needs of
an earlier one's records as an argument, and `main` passes those along."""
import concurrent.futures
import hashlib
import http.client
import json
import os
import subprocess
import time
import urllib.error
import urllib.parse
import urllib.request

SIZE = int(os.environ.get("ASSETS", 200_000))
BATCH = 5_000
VALVES_AT_ONCE = 500
MAX_HOLDS = 100_000
MAX_BREAKS = 100_000
MIB = 1 << 20
token = ""


def start():
    settings = dict(os.environ, ADMIN_NAME="admin", ADMIN_PASSWORD="a long password")
    server = subprocess.Popen([os.environ["PROGRAM"]], env=settings, stdout=subprocess.PIPE)
    assert server.stdout.readline(), "the server didn't start"
    return server


def call(method, path, body=None, headers={}):
    headers = {"authorization": f"Bearer {token}", **headers} if token else dict(headers)
    if isinstance(body, dict):
        body, headers["content-type"] = json.dumps(body).encode(), "application/json"
    request = urllib.request.Request(os.environ["URL"] + path, body, headers, method=method)
    return urllib.request.build_opener(urllib.request.ProxyHandler({})).open(request, timeout=120)


def label(prefix, number):
    return f"{prefix}{number}".ljust(64, "_")


def save_assets(assets):
    for at in range(0, len(assets), BATCH):
        call("POST", "/assets", {"assets": assets[at:at + BATCH]})


def refusal(method, path, body):
    try:
        call(method, path, body)
    except urllib.error.HTTPError as reply:
        return reply.status, json.load(reply)["error"]


def report(asset):
    return "/breaks/" + json.load(call("POST", "/breaks", {"asset": asset}))["id"]


def timed_get(name, path, limit=None):
    began = time.monotonic()
    body = call("GET", path).read()
    seconds = time.monotonic() - began
    print(f"{name} of {len(body):,} bytes took {seconds:.2f} s")
    assert limit is None or seconds <= limit
    return json.loads(body)


def pack_for(asset, allowance):
    return timed_get("a pack", f"{report(asset)}/pack?allowance={allowance}")


def check_long_main():
    """With no valves, a long main is one section. Returns its junctions in order, and the bytes
    that its drawings take."""
    junctions = [label("J", n) for n in range(SIZE + 1)]
    save_assets([
        {"id": label("M", n), "kind": "main", "ends": junctions[n:n + 2]} for n in range(SIZE)
    ])
    drawing_bytes = 500 * 100
    for n in range(500):
        links = "".join(f"&asset={label('M', m)}" for m in range(n, n + 40))
        call("POST", f"/files?name={n}.pdf&kind=pipe_drawing{links}", b"%100d" % n)

    pack = pack_for(label("M", 0), drawing_bytes - 1)
    assert len(pack["section"]) == SIZE and len(pack["files"]) == 499
    assert pack["loose_ends"] == [junctions[0], junctions[-1]]
    assert not pack["is_complete"] and [file["name"] for file in pack["omitted"]] == ["499.pdf"]
    return junctions, drawing_bytes


def check_many_valves(long_main, drawing_bytes):
    """A spur has many valves. Every other one leads to a junction of the long main, whose drawings
    are then fallback files, and each of the rest to a dead end of its own. Returns the spur."""
    spur, count = "SPUR", SIZE // 10
    valves = [
        {"id": f"V{n}", "kind": "valve", "ends": ["HUB", long_main[n] if n % 2 else f"END{n}"]}
        for n in range(count)
    ]
    save_assets(valves + [{"id": spur, "kind": "main", "ends": ["HUB", "TIP"]}])
    pack = pack_for(spur, drawing_bytes)
    assert len(pack["valves"]) == count and len(pack["fallbacks"]) == count // 2 + 1
    assert pack["valves_without_card"] == [valve["id"] for valve in pack["valves"]]
    assert pack["loose_ends"] == ["TIP"]
    loose_ends = {end for fallback in pack["fallbacks"] for end in fallback["loose_ends"]}
    assert loose_ends == {long_main[0], long_main[-1]} | {f"END{n}" for n in range(0, count, 2)}
    assert pack["used_bytes"] == drawing_bytes and pack["omitted"] == []
    return spur


def scattered(prefix, number):
    """A name of the greatest length, whose order says nothing of where it is."""
    return hashlib.sha256(f"{prefix}{number}".encode()).hexdigest()


def check_holds():
    """A chain has a valve before each main, and its holds fill the quota, so there mustn't be any
    yet. Returns the valves that it leaves held."""
    valves = [scattered("V", n) for n in range(MAX_HOLDS)]
    mains = [scattered("M", n) for n in range(MAX_HOLDS)]
    assets = [{"id": "TANK", "kind": "supply", "ends": [scattered("A", 0)]}]
    for n in range(MAX_HOLDS):
        near, middle, far = scattered("A", n), scattered("B", n), scattered("A", n + 1)
        assets.append({"id": valves[n], "kind": "valve", "ends": [near, middle]})
        assets.append({"id": mains[n], "kind": "main", "ends": [middle, far]})
    save_assets(assets)

    first, last = report(mains[0]), report(mains[-1])
    pack = timed_get("a pack", f"{first}/pack?allowance=0", limit=2)
    assert pack["goes_dry"] == sorted(mains[1:]) and pack["fed_valves"] == [valves[0]]

    for at in range(0, MAX_HOLDS, VALVES_AT_ONCE):
        call("POST", f"{last}/shut", {"valves": valves[at:at + VALVES_AT_ONCE]})
    assert timed_get("an outage", "/outage", limit=2) == {"shut": sorted(valves), "dry": sorted(mains)}
    pack = timed_get("a pack", f"{last}/pack?allowance=0", limit=2)
    assert pack["reported"]["holds"] == sorted(valves) and pack["goes_dry"] == sorted(mains[:-1])

    corrected = json.load(call("POST", f"{last}/correct", {"asset": mains[1], "note": "n" * 2_000}))
    assert corrected == {**pack["reported"], "asset": mains[1], "note": "n" * 2_000}

    # A repeat adds no hold, so it works when the quota is full. One too many saves none.
    batch = valves[:VALVES_AT_ONCE]
    call("POST", f"{last}/shut", {"valves": batch})
    assert json.load(call("POST", f"{last}/release", {"valves": valves[:1]}))["open"] == valves[:1]
    assert refusal("POST", f"{first}/shut", {"valves": valves[:2]}) == (409, "conflict")
    call("POST", f"{first}/shut", {"valves": valves[1:2]})
    released = json.load(call("POST", f"{last}/release", {"valves": batch}))
    instructions = {"open": sorted(valves[:1] + batch[2:]), "leave_shut": valves[1:2]}
    assert released == {**instructions, "not_held": valves[:1]}

    # This is the largest reply that a release can store for its repeat.
    for _ in range(2):
        again = call("POST", f"{last}/release", {"valves": batch}, {"idempotency-key": "k"})
        assert json.load(again) == {**instructions, "not_held": sorted(batch)}

    # The last break has released one batch, and the first still holds one valve of that.
    return valves[1:2] + valves[VALVES_AT_ONCE:]


def all_breaks(cursor=""):
    page = json.load(call("GET", f"/breaks?from={cursor}"))
    return page["breaks"] + (all_breaks(page["next"]) if "next" in page else [])


def report_many(asset, count):
    """Many connections send at once, so that their reports share the waits for the disk."""
    address = urllib.parse.urlsplit(os.environ["URL"]).netloc
    crews = [http.client.HTTPConnection(address, timeout=120) for _ in range(100)]
    headers = {"authorization": f"Bearer {token}", "content-type": "application/json"}
    body = json.dumps({"asset": asset}).encode()
    for done in range(0, count, len(crews)):
        for crew in crews[:count - done]:
            crew.request("POST", "/breaks", body, headers)
        for crew in crews[:count - done]:
            reply = crew.getresponse()
            assert reply.read() and reply.status == 201, reply.status


def check_full_quota_of_breaks(asset):
    """A correction isn't another break, so it works when a report doesn't. This corrects the
    oldest break that an earlier check left open, and no check can report one after it."""
    earlier = all_breaks()
    report_many(asset, MAX_BREAKS - len(earlier))
    assert refusal("POST", "/breaks", {"asset": asset}) == (409, "conflict")

    correction = {"asset": asset, "note": "The quota is full"}
    corrected = json.load(call("POST", f"/breaks/{earlier[0]['id']}/correct", correction))
    assert corrected == {**earlier[0], **correction}
    assert json.load(call("GET", "/breaks?limit=1"))["breaks"] == [corrected]


def upload_largest_file(asset):
    chunks = (bytes([n % 251]) * MIB for n in range(1024))
    path = f"/files?name=survey.tif&kind=site_photo&asset={asset}"
    return json.load(call("POST", path, chunks, {"content-length": str(1024 * MIB)}))["id"]


def hash_of(head, rest):
    digest = hashlib.sha256(head)
    while chunk := rest.read(MIB):
        digest.update(chunk)
    return digest.hexdigest()


def check_resumed_download(file_id):
    path = f"/files/{file_id}/contents"
    with call("GET", path) as first:
        head, etag = first.read(MIB), first.headers["etag"]
    with call("GET", path, headers={"range": f"bytes={MIB}-", "if-range": etag}) as rest:
        assert hash_of(head, rest) == file_id


def count_stored_copies():
    return len(os.listdir(os.path.join(os.environ.get("DATA", "data"), "blobs")))


def check_uploading_again(file_id, asset):
    """One download is under way as the file is uploaded again, and another is resumed after it."""
    path, copies = f"/files/{file_id}/contents", count_stored_copies()
    with call("GET", path) as first:
        head, etag = first.read(MIB), first.headers["etag"]
        assert upload_largest_file(asset) == file_id
        deadline = time.monotonic() + 60
        while count_stored_copies() > copies:
            assert time.monotonic() < deadline, "the file takes space twice"
            time.sleep(0.1)
        assert hash_of(head, first) == file_id
    with call("GET", path, headers={"range": f"bytes={MIB}-", "if-range": etag}) as resumed:
        assert hash_of(head if resumed.status == 206 else b"", resumed) == file_id


def check_downloads_during_uploads():
    """Some of these downloads begin just as their file's stored copy is replaced."""
    card, upload = b"12 turns clockwise", "/files?name=card.txt&kind=valve_card"
    download = f"/files/{json.load(call('POST', upload, card))['id']}/contents"
    address = urllib.parse.urlsplit(os.environ["URL"]).netloc
    end = time.monotonic() + 5

    def repeat(method, path, body):
        client = http.client.HTTPConnection(address, timeout=120)
        while time.monotonic() < end:
            client.request(method, path, body, {"authorization": f"Bearer {token}"})
            reply = client.getresponse()
            received = reply.read()
            assert reply.status == 200 and (method == "POST" or received == card), received

    requests = [("POST", upload, card)] * 4 + [("GET", download, None)] * 12
    with concurrent.futures.ThreadPoolExecutor(len(requests)) as pool:
        list(pool.map(lambda request: repeat(*request), requests))


def main():
    global token
    server = start()
    try:
        login = {"name": "admin", "password": "a long password"}
        token = json.load(call("POST", "/login", login))["token"]
        held = check_holds()
        long_main, drawing_bytes = check_long_main()
        spur = check_many_valves(long_main, drawing_bytes)
        file_id = upload_largest_file(spur)

        # The session, the network, the file and the holds all have to outlast a kill.
        server.kill()
        server.wait()
        server = start()
        assert pack_for(spur, 1024 * MIB)["files"][0]["id"] == file_id
        check_resumed_download(file_id)
        check_uploading_again(file_id, spur)
        check_downloads_during_uploads()
        assert timed_get("an outage", "/outage")["shut"] == sorted(held)
        check_full_quota_of_breaks(spur)

        server.terminate()
        assert server.wait(30) == 0
    finally:
        server.kill()


main()
