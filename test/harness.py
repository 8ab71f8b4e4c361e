"""What the scripts share: two copies of the built server on one database, and calls to them."""
import contextlib
import json
import os
import subprocess
import time
import urllib.error
import urllib.request

CURATOR = "a token for this test only"
PORTS = [int(os.environ["PORT"]), int(os.environ["PORT"]) + 1]
MOST_ITEMS = 2000


def call(method, path, body=None, token=CURATOR, copy=0):
    request = urllib.request.Request(
        f"http://127.0.0.1:{PORTS[copy]}{path}",
        data=None if body is None else json.dumps(body).encode(),
        headers={"Authorization": f"Bearer {token}", "Content-Type": "application/json"},
        method=method,
    )
    try:
        with urllib.request.urlopen(request, timeout=60) as reply:
            return reply.status, reply.read()
    except urllib.error.HTTPError as refusal:
        return refusal.code, refusal.read()


def ok(method, path, body=None, token=CURATOR):
    began = time.monotonic()
    status, reply = call(method, path, body, token)
    assert status < 300, (method, path, status, reply)
    if (seconds := time.monotonic() - began) > 0.2:
        print(f"{method} {path} took {seconds:.1f} s")
    return json.loads(reply) if reply else None


def wait_until_up(copy):
    for _ in range(600):
        try:
            if call("GET", "/healthz", copy=copy)[0] == 200:
                return
        except OSError:
            pass
        time.sleep(0.1)
    raise TimeoutError("the server didn't start")


@contextlib.contextmanager
def two_servers():
    servers = []
    try:
        for copy, port in enumerate(PORTS):
            settings = {**os.environ, "PORT": str(port), "ADMIN_TOKEN": CURATOR}
            servers.append(subprocess.Popen([os.environ["PROGRAM"]], env=settings))
            wait_until_up(copy)
        yield
    finally:
        for server in servers:
            server.terminate()
            server.wait()


def add_lab(name):
    """Returns its id and a researcher's token."""
    lab = ok("POST", "/labs", {"name": name})["id"]
    account = ok("POST", "/accounts", {"name": name, "role": "researcher", "lab_id": lab})["id"]
    return lab, ok("POST", f"/accounts/{account}/token")["token"]


def send(lab, specimens, weight_mg, promised):
    """Returns a dispatch under a new permit that allows 1000 mg."""
    permit = ok("POST", "/permits", {
        "number": specimens[0], "valid_from": "2000-01-01", "expires_on": "9999-12-31",
        "max_days_away": 90, "allowance_mg": 1000, "specimens": specimens,
    })["id"]
    lines = [{"specimen": s, "weight_mg": weight_mg, "promised_results": promised} for s in specimens]
    return ok("POST", "/dispatches", {"permit_id": permit, "lab_id": lab, "lines": lines})


def lend(name, specimens, weight_mg, promised=()):
    lab, token = add_lab(name)
    return token, send(lab, specimens, weight_mg, promised)
