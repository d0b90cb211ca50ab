#!/usr/bin/env python3
"""Runs the built server at a city's size: its largest batch, its largest file and its worst packs."""
import hashlib
import json
import os
import subprocess
import time
import urllib.request

SIZE = int(os.environ.get("ASSETS", 200_000))
BATCH = 5_000
MIB = 1 << 20
token = ""


def start():
    settings = dict(os.environ, ADMIN_NAME="admin", ADMIN_PASSWORD="a long password")
    server = subprocess.Popen([os.environ["PROGRAM"]], env=settings, stdout=subprocess.PIPE)
    assert server.stdout.readline(), "the server didn't start"
    return server


def call(method, path, body=None, headers={}):
    headers = {"authorization": f"Bearer {token}", **headers} if token else dict(headers)
    if isinstance(body, dict):
        body, headers["content-type"] = json.dumps(body).encode(), "application/json"
    request = urllib.request.Request(os.environ["URL"] + path, body, headers, method=method)
    return urllib.request.build_opener(urllib.request.ProxyHandler({})).open(request, timeout=120)


def label(prefix, number):
    return f"{prefix}{number}".ljust(64, "_")


def save_assets(assets):
    for at in range(0, len(assets), BATCH):
        call("POST", "/assets", {"assets": assets[at:at + BATCH]})


def pack_for(asset, allowance):
    reported = json.load(call("POST", "/breaks", {"asset": asset}))
    began = time.monotonic()
    body = call("GET", f"/breaks/{reported['id']}/pack?allowance={allowance}").read()
    print(f"a pack of {len(body):,} bytes took {time.monotonic() - began:.2f} s")
    return json.loads(body)


def check_long_main():
    """With no valves, the whole network is one section."""
    save_assets([
        {"id": label("M", n), "kind": "main", "ends": [label("J", n), label("J", n + 1)]}
        for n in range(SIZE)
    ])
    for n in range(500):
        links = "".join(f"&asset={label('M', m)}" for m in range(n, n + 40))
        call("POST", f"/files?name={n}.pdf&kind=pipe_drawing{links}", b"%100d" % n)

    pack = pack_for(label("M", 0), 49_999)
    assert len(pack["section"]) == SIZE and len(pack["files"]) == 499
    assert pack["loose_ends"] == [label("J", 0), label("J", SIZE)]
    assert not pack["is_complete"] and [file["name"] for file in pack["omitted"]] == ["499.pdf"]


def check_many_valves():
    """Every other valve leads to the long main, and each of the rest to a dead end of its own."""
    count = SIZE // 10
    valves = [
        {"id": f"V{n}", "kind": "valve", "ends": ["HUB", label("J", n) if n % 2 else f"END{n}"]}
        for n in range(count)
    ]
    save_assets(valves + [{"id": "SPUR", "kind": "main", "ends": ["HUB", "TIP"]}])
    pack = pack_for("SPUR", 50_000)
    assert len(pack["valves"]) == count and len(pack["fallbacks"]) == count // 2 + 1
    assert pack["valves_without_card"] == [valve["id"] for valve in pack["valves"]]
    assert pack["loose_ends"] == ["TIP"]
    loose_ends = {end for fallback in pack["fallbacks"] for end in fallback["loose_ends"]}
    assert loose_ends == {label("J", 0), label("J", SIZE)} | {f"END{n}" for n in range(0, count, 2)}
    assert pack["used_bytes"] == 50_000 and pack["omitted"] == []


def upload_largest_file():
    chunks = (bytes([n % 251]) * MIB for n in range(1024))
    path = "/files?name=survey.tif&kind=site_photo&asset=SPUR"
    return json.load(call("POST", path, chunks, {"content-length": str(1024 * MIB)}))["id"]


def check_resumed_download(file_id):
    path = f"/files/{file_id}/contents"
    with call("GET", path) as first:
        digest, etag = hashlib.sha256(first.read(MIB)), first.headers["etag"]
    with call("GET", path, headers={"range": f"bytes={MIB}-", "if-range": etag}) as rest:
        while chunk := rest.read(MIB):
            digest.update(chunk)
    assert digest.hexdigest() == file_id


server = start()
try:
    token = json.load(call("POST", "/login", {"name": "admin", "password": "a long password"}))["token"]
    check_long_main()
    check_many_valves()
    file_id = upload_largest_file()

    server.kill()
    server.wait()
    server = start()
    assert pack_for("SPUR", 1024 * MIB)["files"][0]["id"] == file_id
    check_resumed_download(file_id)

    server.terminate()
    assert server.wait(30) == 0
finally:
    server.kill()
