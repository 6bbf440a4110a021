#!/usr/bin/env python3
"""Gives the built server a supermarket's whole list, and then its costliest searches."""
import random
import time
import urllib.error

from support.server import ADMIN, CASHIER, call, running_server, sign_in_as_new_cashier

MAX_ROWS = 10_000
PACKS = 1_000


def barcode(number):
    return with_check_digit(f"50{number:010}")


def label(item, cents):
    return with_check_digit(f"02{item:05}{cents:05}")


def with_check_digit(digits):
    total = sum(int(digit) * (3 if place % 2 else 1) for place, digit in enumerate(digits))
    return f"{digits}{-total % 10}"


def rows(first, count):
    """Each name has the most characters that are allowed."""
    return "\n".join(f"{barcode(n)},{f'Item {n:05} ':x<100},1.29" for n in range(first, first + count))


def check_large_list():
    call("account/sign_in", **ADMIN)
    try:
        call("product_import/add_all", rows=rows(0, MAX_ROWS + 1))
        raise SystemExit("An import with too many rows was accepted.")
    except urllib.error.HTTPError as refusal:
        assert "10,000" in refusal.read().decode()

    for batch in range(4):
        summary = call("product_import/add_all", rows=rows(batch * MAX_ROWS, MAX_ROWS))
        assert summary["added"] == MAX_ROWS, summary

    page = call("products/list", query={"sort": "-name"})
    assert page["total"] == 4 * MAX_ROWS and page["rows"][0]["code"] == barcode(39_999)
    found = call("products/list", query={"search": barcode(31_415)})
    assert [row["name"][:10] for row in found["rows"]] == ["Item 31415"]


def searches(text):
    """Any row with this text has all the words of the first four, so it's tested for each one."""
    pieces = {text[start:end] for end in range(len(text) + 1) for start in range(end)}
    pieces = sorted(pieces, key=lambda piece: (len(piece), piece))
    return [" ".join(pieces[:count]) for count in (10, 70, 1_000, len(pieces))] + ["é" * 900_000]


def check_is_quick(name, **arguments):
    """The call may be refused, but it mustn't keep the server busy."""
    started = time.monotonic()
    try:
        call(name, **arguments)
    except urllib.error.HTTPError as refusal:
        assert refusal.code == 400, f"{name} gave {refusal.code}"
    took = time.monotonic() - started
    assert took < 5, f"{name} took {took:.0f} s"


def check_long_searches():
    words = "".join(random.Random(1).choices("abcdefghéü", k=200))
    sign_in_as_new_cashier()
    for number in range(1_000):
        call("reports/add", is_quiet=True, digits=barcode(100_000 + number), words=words)

    for search in searches(words):
        check_is_quick("reports/list", search=search)

    call("account/sign_in", **ADMIN)
    for search in searches(words):
        check_is_quick("queues/list", queue="missing", query={"search": search})

    name = words[:100]
    rows = "\n".join(f"{barcode(200_000 + number)},{name},1.29" for number in range(MAX_ROWS))
    call("product_import/add_all", rows=rows)
    for search in searches(name):
        check_is_quick("products/list", query={"search": search})


def check_many_packs():
    """Every pack of item 61345 is one swap from item 16345, so each is tested for that match."""
    items = "\n".join(f"{label(10_000 + number, number)},Weighed,8.99" for number in range(MAX_ROWS))
    assert call("product_import/add_all", rows=items)["added"] == MAX_ROWS
    call("account/sign_in", **CASHIER)
    for cents in range(1, PACKS + 1):
        call("reports/add", is_quiet=cents < PACKS, digits=label(61_345, cents), words="Ham")

    unreported = label(61_345, 99_999)
    assert call("lookup/find", code=unreported)["earlier"]["entry"]["code"] == label(61_345, PACKS)
    assert call("reports/list", search=unreported)["page_count"] == PACKS // 10

    call("account/sign_in", **ADMIN)
    [row] = call("queues/list", queue="missing", query={"search": unreported})["rows"]
    assert row["reports"] == PACKS and row["suggested"] == ["Weighed (item 16345)"], row
    assert call("queues/list", queue="missing", query={"search": "Item 61345"})["rows"] == [row]
    evidence = call("cases/get", id=row["id"])["evidence"]
    assert len(evidence["reports"]) == PACKS
    call("products/add", code=unreported, name="Ham", price="8.99")
    assert call("products/list", query={"search": label(61_345, 1)})["total"] == 1
    assert call("products/list", query={"search": label(61_345, 1).center(250, "\u200b")})["total"] == 1
    check_is_quick("products/list", query={"search": " ".join("02" * 62)})


def check_notice():
    """The answer has the longest note, and is behind as many waiting reports as it answered."""
    def report_packs():
        call("account/sign_in", **CASHIER)
        for cents in range(1, PACKS + 1):
            call("reports/add", is_quiet=True, digits=label(77_777, cents), words="Sample")

    unreported, note = label(77_777, 99_999), "é" * 300
    report_packs()
    call("account/sign_in", **ADMIN)
    [row] = call("queues/list", queue="missing", query={"search": unreported})["rows"]
    evidence = call("cases/get", id=row["id"])["evidence"]
    call("answers/give", seen=evidence, outcome="not_sold", note=note)
    report_packs()
    found = call("lookup/find", code=unreported)
    assert found["notice"]["note"] == note and found["earlier"].get("answer") is None, found


with running_server():
    check_large_list()
    check_long_searches()
    check_many_packs()
    check_notice()
