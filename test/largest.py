#!/usr/bin/env python3
"""Fills the built server to every limit, and sends each route its largest request.

There are 5,000 tokens in one chain of aliases, and 32 themes in one line of parents, each of which
overrides every token. 1,000 components each list 100 pairs, colors and sizes. Names are 100 long.
Each pair has a surface. Every tenth component names all 32 themes, and every sixteenth gives its
pairs a minimum. With --all-themes, every one does both, and each theme is renamed too
(slow/all_themes.sh).
"""
import json
import os
import subprocess
import sys
import threading
import time
import urllib.error
import urllib.request
from concurrent.futures import ThreadPoolExecutor

KEY = "the admin's key for this script"
TOKENS = [f"t{i}".ljust(100, "_") for i in range(5000)]
COLORS, SIZES = TOKENS[:4800], TOKENS[4800:]
THEMES = ["base"] + [f"theme{i}".ljust(100, "_") for i in range(1, 32)]
IS_ALL = "--all-themes" in sys.argv
WITH_MINIMUMS = range(0, 1000, 1 if IS_ALL else 16)


def call(method, path, body=None, status=200, label=None):
    request = urllib.request.Request(
        os.environ["URL"] + path,
        method=method,
        data=None if body is None else json.dumps(body, separators=(",", ":")).encode(),
        headers={"authorization": f"Bearer {KEY}", "content-type": "application/json"},
    )
    began = time.monotonic()
    try:
        reply = urllib.request.urlopen(request, timeout=60)
    except urllib.error.HTTPError as refusal:
        reply = refusal
    text = reply.read()
    assert reply.status == status, (method, path, reply.status, text[:300])
    if label:
        print(f"{label}: {time.monotonic() - began:.2f} s, {len(text):,} bytes", flush=True)
    return json.loads(text) if text else None


def wait_until_up():
    for _ in range(300):
        try:
            return urllib.request.urlopen(os.environ["URL"] + "/healthz", timeout=5)
        except OSError:
            time.sleep(0.1)
    raise SystemExit("the server didn't start")


def propose(edits, label=None):
    return call("POST", "/proposals", {"title": "Large", "edits": edits}, 201, label)["id"]


def release(proposal, over, status=201, label=None, **review):
    return call("POST", f"/proposals/{proposal}/release", {"over": over, **review}, status, label)


def chains(color):
    """Each token points to the next, and the last of each kind has a value."""
    for names, kind, end in [(COLORS, "color", color), (SIZES, "size", "4px")]:
        for name, value in zip(names, [f"{{{target}}}" for target in names[1:]] + [end]):
            yield name, kind, value


def component(n):
    colors = [COLORS[(n * 300 + i) % len(COLORS)] for i in range(400)]
    pairs = [{"text": colors[i], "background": colors[100 + i], "surface": colors[300 + i]} for i in range(100)]
    if n in WITH_MINIMUMS:
        pairs = [{**pair, "minimum": 20.99} for pair in pairs]
    name = f"c{n}".ljust(100, "_")
    themes = THEMES if n % 10 == 9 or IS_ALL else ["base"]
    return {"name": name, "pairs": pairs, "colors": colors[200:300], "sizes": SIZES[:100], "themes": themes}


def fill():
    added = [{"op": "add_token", "token": t, "kind": k, "value": v} for t, k, v in chains("#000")]
    added += [{"op": "add_theme", "theme": t, "parent": p} for p, t in zip(THEMES, THEMES[1:])]
    release(propose(added), over=0)
    for n in range(999):
        call("POST", "/components", component(n), 201)

    for over, theme in enumerate(THEMES[1:], start=1):
        edits = [{"op": "set_value", "token": t, "theme": theme, "value": v} for t, _, v in chains("#111")]
        release(propose(edits), over)

    call("POST", "/components", component(999), 201, "register")
    assert call("POST", "/components", {"name": "More"}, 409)["code"] == "too_many_components"


def rename_themes(over):
    """Each theme is renamed 1,100 times, which is almost 2 MB, and every component is rewritten."""
    edits, last = [], []
    for i, theme in enumerate(THEMES[1:]):
        names = [theme] + [f"{i}-{n}" for n in range(1099)] + ["r" + theme[1:]]
        edits += [{"op": "rename_theme", "theme": a, "to": b} for a, b in zip(names, names[1:])]
        last.append(names[-1])
    renaming = propose(edits, "propose renamed themes")
    report = call("GET", f"/proposals/{renaming}/report", label="report on renamed themes")
    assert len(report["theme_renames"]) == 31 and report["changes"]["total"] == 0
    assert report["is_releasable"] and report["components"] == []
    version = release(renaming, over, label="release renamed themes")["version"]
    assert call("GET", "/components/1000")["themes"] == sorted(["base"] + last)
    return version


def release_among_writes(over):
    """Releases rename a token, first alone, and then while a component that doesn't list it is PUT again and again."""
    body = call("GET", "/components/1")
    del body["id"], body["owner_id"]
    names = ["r" + SIZES[-1][1:], "first", "second", "third", "fourth"]
    done = threading.Event()

    def keep_writing():
        while not done.wait(0.3):
            call("PUT", "/components/1", body, 204)

    def time_release(n, label):
        renaming = propose([{"op": "rename_token", "token": names[n], "to": names[n + 1]}])
        began = time.monotonic()
        release(renaming, over + n, label=label)
        return time.monotonic() - began

    alone = time_release(0, "release alone")
    with ThreadPoolExecutor() as pool:
        writer = pool.submit(keep_writing)
        try:
            slowest = max(time_release(n, "release among writes") for n in [1, 2, 3])
        finally:
            done.set()
        writer.result()

    # The gate's machine may be busy, so only slow/all_themes.sh goes by the clock.
    assert not IS_ALL or slowest < 1.5 * alone + 0.5, (alone, slowest)
    return over + 4


def try_each_route():
    call("PUT", "/components/1000", component(999), 204, "replace a component")
    assert len(call("GET", "/components/1000", label="show a component")["pairs"]) == 100
    assert len(call("GET", "/releases/latest", label="definitions")["themes"]) == 32
    values = call("GET", f"/releases/latest/themes/{THEMES[-1]}", label="values")["values"]
    assert len(values) == 5000 and values[COLORS[0]] == "#111111"

    # A loop in every theme breaks every component.
    loop = propose([{"op": "set_value", "token": COLORS[-1], "theme": t, "value": f"{{{COLORS[0]}}}"} for t in THEMES])
    report = call("GET", f"/proposals/{loop}/report?limit=10000", label="report on loops")
    assert report["faults"]["total"] == 32 * 4800 and len(report["components"][999]["broken_in"]) == 32
    assert release(loop, 32, 409)["code"] == "has_faults"

    # Every color changes, every token is renamed, and every pair is of one color on itself.
    edits = [{"op": "set_value", "token": COLORS[-1], "theme": t, "value": "#fff8"} for t in THEMES]
    edits += [{"op": "rename_token", "token": t, "to": "r" + t[1:]} for t in TOKENS]
    repaint = propose(edits, "propose")
    assert len(call("GET", f"/proposals/{repaint}", label="show a proposal")["edits"]) == 5032
    report = call("GET", f"/proposals/{repaint}/report?limit=10000", label="report on changes")
    assert report["changes"]["total"] == 32 * 4800 and len(report["changes"]["items"]) == 10000
    assert report["low_contrast"]["total"] == 32 * 1000 * 100 and len(report["renames"]) == 5000
    assert report["regressions"]["total"] == 32 * len(WITH_MINIMUMS) * 100
    assert release(repaint, 32, 409, "refuse regressions")["code"] == "has_regressions"

    # With an opaque color, nothing gets worse, so the release has to look at every pair.
    edits = [{**edit, "value": "#fff"} if "value" in edit else edit for edit in edits]
    assert release(propose(edits), 32, label="release")["version"] == 33

    # In the last theme, 50 pairs of 63 components can't be measured. Their lines come to almost 2 MB.
    veil = propose([{"op": "set_value", "token": "r" + COLORS[349][1:], "theme": THEMES[-1], "value": "#0008"}])
    lines = call("GET", f"/proposals/{veil}/report?limit=10000", label="report on regressions")["regressions"]["items"]
    assert len(lines) == 50 * 63
    for label, offered in [("accept all but one", lines[:-1]), ("ignore empty lines", [{}] * 666_000)]:
        assert release(veil, 33, 409, label, accept=offered, reason="Veiled")["code"] == "has_regressions"
    release(veil, 33, label="accept regressions", accept=lines[::-1], reason="Veiled")
    assert call("GET", "/releases/34/exceptions", label="exceptions")["items"] == lines

    # Each removed theme is one fault, however many components name it.
    bare = propose([{"op": "remove_theme", "theme": t} for t in THEMES[1:]])
    report = call("GET", f"/proposals/{bare}/report", label="report on removed themes")
    assert report["faults"]["total"] == 31 and len(report["components"][999]["broken_in"]) == 31
    assert release(bare, 34, 409)["code"] == "has_faults"

    over = release_among_writes(rename_themes(34) if IS_ALL else 34)

    # With no components, every token is unused, and one proposal removes them all.
    for n in range(1000):
        call("DELETE", f"/components/{n + 1}", status=204)
    unused = call("GET", "/report", label="report on unused tokens")["unused"]
    assert len(unused) == 5000
    release(propose([{"op": "remove_token", "token": t} for t in unused]), over, label="remove them")


server = subprocess.Popen([os.environ["PROGRAM"]], env={**os.environ, "ADMIN_KEY": KEY})
try:
    wait_until_up()
    fill()
    try_each_route()
finally:
    server.terminate()
    server.wait()
