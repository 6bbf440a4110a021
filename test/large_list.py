#!/usr/bin/env python3
"""Gives the built server a supermarket's whole list, in the largest imports that it allows."""
import http.cookiejar
import json
import os
import subprocess
import time
import urllib.error
import urllib.request

URL = os.environ["URL"]
ADMIN = {"email": "admin@example.com", "password": "a-password"}
MAX_ROWS = 10_000
browser = urllib.request.build_opener(
    urllib.request.ProxyHandler({}),
    urllib.request.HTTPCookieProcessor(http.cookiejar.CookieJar()),
)


def call(name, **arguments):
    headers = {"Content-Type": "application/json", "Origin": URL}
    request = urllib.request.Request(f"{URL}/_calls/{name}", json.dumps(arguments).encode(), headers)
    started = time.monotonic()
    with browser.open(request, timeout=60) as reply:
        print(f"{name}: {time.monotonic() - started:.3f} s")
        return json.loads(reply.read() or "null")


def barcode(number):
    digits = f"50{number:010}"
    total = sum(int(digit) * (3 if place % 2 else 1) for place, digit in enumerate(digits))
    return f"{digits}{-total % 10}"


def rows(first, count):
    """Each name has the most characters that are allowed."""
    return "\n".join(f"{barcode(n)},{f'Item {n:05} ':x<100},1.29" for n in range(first, first + count))


def wait_for_server():
    for _ in range(300):
        try:
            return browser.open(f"{URL}/healthz", timeout=5).close()
        except OSError:
            time.sleep(0.1)
    raise SystemExit("The server didn't start.")


def check_large_list():
    call("account/sign_in", **ADMIN)
    try:
        call("product_import/add_all", rows=rows(0, MAX_ROWS + 1))
        raise SystemExit("An import with too many rows was accepted.")
    except urllib.error.HTTPError as refusal:
        assert "10,000" in refusal.read().decode()

    for batch in range(4):
        summary = call("product_import/add_all", rows=rows(batch * MAX_ROWS, MAX_ROWS))
        assert summary["added"] == MAX_ROWS, summary

    page = call("products/list", query={"sort": "-name"})
    assert page["total"] == 4 * MAX_ROWS and page["rows"][0]["code"] == barcode(39_999)
    found = call("products/list", query={"search": barcode(31_415)})
    assert [row["name"][:10] for row in found["rows"]] == ["Item 31415"]


settings = {"ADMIN_EMAIL": ADMIN["email"], "ADMIN_PASSWORD": ADMIN["password"]}
server = subprocess.Popen([os.environ["PROGRAM"]], env={**os.environ, **settings})
try:
    wait_for_server()
    check_large_list()
finally:
    server.terminate()
    server.wait()
