"""What the scripts share: running the built server, and calling it."""
import contextlib
import json
import os
import subprocess
import time
import urllib.error
import urllib.request

TOKEN = "a token for the scripts"

slowest = {}


def call(name, method, path, body=None):
    request = urllib.request.Request(
        os.environ["URL"] + path,
        method=method,
        data=None if body is None else json.dumps(body).encode(),
        headers={"authorization": f"Bearer {TOKEN}", "content-type": "application/json"},
    )
    began = time.monotonic()
    try:
        with urllib.request.urlopen(request, timeout=90) as reply:
            answer = None if reply.status == 204 else json.load(reply)
    except urllib.error.HTTPError as refusal:
        raise AssertionError(f"{method} {path}: {refusal.code} {refusal.read()}")
    slowest[name] = max(slowest.get(name, 0), time.monotonic() - began)
    return answer


def get(path):
    return call(path, "GET", path)


def run_sql(statements):
    """Returns what they select, as text."""
    psql = ["psql", "-qAt", "-v", "ON_ERROR_STOP=1", os.environ["DATABASE_URL"]]
    return subprocess.check_output(psql, input=statements, text=True).strip()


def wait_until_up():
    for _ in range(600):
        try:
            return urllib.request.urlopen(os.environ["URL"] + "/healthz").close()
        except OSError:
            time.sleep(0.1)
    raise AssertionError("the server didn't start")


@contextlib.contextmanager
def running():
    server = subprocess.Popen([os.environ["PROGRAM"]], env={**os.environ, "ADMIN_TOKEN": TOKEN})
    try:
        wait_until_up()
        yield
    finally:
        server.terminate()
        server.wait()


def accept_whole(name):
    """Posts a plan straight back, and asks again."""
    plan = call(f"{name}'s plan", "GET", "/plan")
    ids = call(f"{name}'s acceptance", "POST", "/plan/acceptance", plan)["shipment_ids"]
    assert len(ids) == len(plan["shipments"])

    again = call(f"{name}'s plan", "GET", "/plan")
    assert not set(ids) & {blocked["shipment_id"] for blocked in again["blocked_shipments"]}
    to_pay = sum(purchase["cents"] for purchase in plan["purchases"])
    assert (len(again["unserved"]), again["total_cents"]) >= (len(plan["unserved"]), to_pay)
    return plan


def print_times():
    for name, seconds in slowest.items():
        print(f"{name}: {seconds:.2f} s at most")
