"""What the scripts share: starting the built server, and calling it."""
import datetime
import json
import os
import subprocess
import time
import urllib.error
import urllib.request

TOKEN = "a token for the test scripts"
TODAY = datetime.datetime.now(datetime.timezone.utc).date()


def call(method, path, body=None, expect=(200, 201, 204)):
    request = urllib.request.Request(
        os.environ["URL"] + path,
        method=method,
        data=None if body is None else json.dumps(body).encode(),
        headers={"authorization": f"Bearer {TOKEN}", "content-type": "application/json"},
    )
    try:
        reply = urllib.request.urlopen(request, timeout=180)
    except urllib.error.HTTPError as refusal:
        reply = refusal
    text = reply.read()
    assert reply.status in expect, (method, path, reply.status, text)
    return reply.status, json.loads(text or "null")


def every_page(path):
    after = ""
    while after is not None:
        _, page = call("GET", f"{path}{'&' if '?' in path else '?'}after={after}")
        yield from page["items"]
        after = page.get("next")


def day(offset):
    return str(TODAY + datetime.timedelta(days=offset))


def record(store, kind, quantities, offset=0, style=1):
    """Records movements, on the day that's `offset` days from today. Each key is a color and a size."""
    lines = [{"color": c, "size": s, "quantity": n} for (c, s), n in quantities.items() if n]
    body = {"kind": kind, "day": day(offset), "lines": lines}
    call("POST", f"/stores/{store}/styles/{style}/movements", body)


def count(store, counted, status=200):
    """Sends a count of style 1. Returns each item's change, or the refusal's code."""
    lines = [{"color": c, "size": s, "counted": n} for (c, s), n in counted.items()]
    _, reply = call("POST", f"/stores/{store}/styles/1/count", {"lines": lines}, (status,))
    return reply.get("code") or {(line["color"], line["size"]): line["change"] for line in reply["lines"]}


def timed(label, work, limit=float("inf")):
    began = time.monotonic()
    result = work()
    print(f"{label}: {time.monotonic() - began:.2f} s", flush=True)
    assert time.monotonic() - began < limit, f"{label} took over {limit} s"
    return result


def wait_until_up():
    for _ in range(600):
        try:
            return urllib.request.urlopen(os.environ["URL"] + "/healthz")
        except urllib.error.URLError:
            time.sleep(0.1)
    raise SystemExit("the server didn't start")


def serve(work):
    server = subprocess.Popen([os.environ["PROGRAM"]], env={**os.environ, "ADMIN_TOKEN": TOKEN})
    try:
        wait_until_up()
        work()
    finally:
        server.terminate()
        server.wait()
