"""How the scripts start the built server and call it."""
import json
import os
import subprocess
import time
import urllib.error
import urllib.request

ADMIN = "an-admin-token-for-this-script"
MAX_VALUES = 10_000
MAX_GAP = 31 * 86_400
opener = urllib.request.build_opener(urllib.request.ProxyHandler({}))


def start():
    environment = {**os.environ, "ADMIN_TOKENS": f"root:{ADMIN}"}
    server = subprocess.Popen([os.environ["PROGRAM"]], env=environment, stdout=subprocess.PIPE)
    assert server.stdout.readline(), "the server didn't start"
    return server


def call(key, method, path, body=None, status=200, indent=None):
    headers = {"authorization": f"Bearer {key}", "content-type": "application/json"}
    data = None if body is None else json.dumps(body, indent=indent).encode()
    request = urllib.request.Request(os.environ["URL"] + path, data, headers, method=method)
    began = time.monotonic()
    try:
        reply = opener.open(request, timeout=60)
    except urllib.error.HTTPError as refusal:
        reply = refusal
    text = reply.read()
    print(f"{time.monotonic() - began:6.2f} s {len(text):8} bytes  {method} {path}")
    assert reply.status == status, (reply.status, text[:300])
    return json.loads(text)


def issue_keys():
    return {
        role: call(ADMIN, "POST", "/keys", {"holder": role, "role": role}, 201)["key"]
        for role in ["manager", "technician", "scientist", "buoy"]
    }


def deploy(keys, name, recipe):
    """Defines a type, the sensor NAME-a, and its neighbor NAME-b."""
    sensor = {"type": name, "buoy": "buoy"}
    call(keys["manager"], "PUT", f"/types/{name}", recipe, 201)
    call(keys["manager"], "PUT", f"/sensors/{name}-b", sensor, 201)
    call(keys["manager"], "PUT", f"/sensors/{name}-a", {**sensor, "neighbor": f"{name}-b"}, 201)


def post_backward(keys, sensor, scans):
    size = MAX_VALUES // len(scans[0]["values"])
    for at in reversed(range(0, len(scans), size)):
        call(keys["buoy"], "POST", f"/sensors/{sensor}/readings", {"readings": scans[at:at + size]})
