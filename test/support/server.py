"""Runs the built server for a script, and calls its exports."""
import contextlib
import http.cookiejar
import json
import os
import re
import subprocess
import tempfile
import time
import urllib.request

URL = os.environ["URL"]
ADMIN = {"email": "admin@example.com", "password": "a-password"}
CASHIER = {"email": "ann@example.com", "password": "a-password"}
log = tempfile.NamedTemporaryFile()
cookies = http.cookiejar.CookieJar()
browser = urllib.request.build_opener(
    urllib.request.ProxyHandler({}),
    urllib.request.HTTPCookieProcessor(cookies),
)


def call(name, /, is_quiet=False, **arguments):
    headers = {"Content-Type": "application/json", "Origin": URL}
    body = json.dumps(arguments, ensure_ascii=False).encode()
    request = urllib.request.Request(f"{URL}/_calls/{name}", body, headers)
    started = time.monotonic()
    with browser.open(request, timeout=60) as reply:
        if not is_quiet:
            print(f"{name}: {time.monotonic() - started:.3f} s")
        return json.loads(reply.read() or "null")


def wait_for_server():
    for _ in range(300):
        try:
            return browser.open(f"{URL}/healthz", timeout=5).close()
        except OSError:
            time.sleep(0.1)
    raise SystemExit("The server didn't start.")


def sign_in_as_new_cashier():
    store_id = call("stores/add", name="Northgate")
    call("people/invite", name="Ann", email=CASHIER["email"], role="cashier", store_id=store_id)
    for _ in range(300):
        with open(log.name) as printed:
            link = re.search(r'/reset#(\w+)"', printed.read())
        if link:
            call("reset/set_password", code=link[1], password=CASHIER["password"])
            return call("account/sign_in", **CASHIER)
        time.sleep(0.1)
    raise SystemExit("The invitation wasn't mailed.")


@contextlib.contextmanager
def running_server():
    settings = {"ADMIN_EMAIL": ADMIN["email"], "ADMIN_PASSWORD": ADMIN["password"], "SMTP": "log"}
    server = subprocess.Popen(
        [os.environ["PROGRAM"]], env={**os.environ, **settings}, stdout=log, stderr=log
    )
    try:
        wait_for_server()
        yield
    finally:
        server.terminate()
        server.wait()
