#!/usr/bin/env python3
"""Reads price tags' bars from Chromium's own pixels, as a scanner would."""
import itertools
import json

from support.chromium import open_tab
from support.server import ADMIN, CASHIER, URL, call, cookies, running_server, sign_in_as_new_cashier

MARGIN = 11  # blank stripes on each side
CODES = ["5012345678900", "96385074", "212345016206"]  # The last is a pack's label.

# Each is a color scheme, whether colors are forced, and whether the browser darkens pages itself.
THEMES = list(itertools.product(["light", "dark"], ["none", "active"], [False, True]))
WIDTHS = [1200, 320]

# Gives the colors along the middle of a picture.
MIDDLE_ROW = """async png => {
  const picture = await createImageBitmap(new Blob([Uint8Array.from(atob(png), c => c.charCodeAt(0))]))
  const canvas = new OffscreenCanvas(picture.width, picture.height).getContext("2d")
  canvas.drawImage(picture, 0, 0)
  return [...canvas.getImageData(0, picture.height >> 1, picture.width, 1).data]
}"""

# Gives where some bars are, and which of their stripes are meant to be black.
LAYOUT = """bars => {
  bars.scrollIntoView({block: "center", behavior: "instant"})
  const {x, y, width, height} = bars.getBoundingClientRect()
  return {
    clip: {x: x + scrollX, y: y + scrollY, width, height, scale: 1},
    stripes: bars.viewBox.baseVal.width,
    black: [...bars.querySelectorAll("rect")].map(stripe => stripe.x.baseVal.value),
  }
}"""


def shade(color):
    return "#" if max(color) < 40 else "." if min(color) > 250 else "?"


def check_bars(tab, count, where):
    tab.wait_until(f"document.querySelectorAll('.bars').length == {count}")
    for index in range(count):
        layout = tab.evaluate(f"({LAYOUT})(document.querySelectorAll('.bars')[{index}])")
        png = tab.send("Page.captureScreenshot", clip=layout["clip"])["data"]
        row = tab.evaluate(f"({MIDDLE_ROW})({json.dumps(png)})")
        stripes = range(layout["stripes"])
        middles = [4 * int((stripe + 0.5) * len(row) / 4 / len(stripes)) for stripe in stripes]
        seen = "".join(shade(row[at : at + 3]) for at in middles)
        meant = "".join("#" if stripe in layout["black"] else "." for stripe in stripes)
        assert seen == meant, f"{where}, tag {index + 1}:\n seen {seen}\nmeant {meant}"
        assert seen.startswith("." * MARGIN + "#.#") and seen.endswith("#.#" + "." * MARGIN), seen


def check_in_each_theme(tab, count, screen):
    for width, (scheme, forced_colors, is_darkened) in itertools.product(WIDTHS, THEMES):
        features = {"prefers-color-scheme": scheme, "forced-colors": forced_colors}
        tab.send(
            "Emulation.setEmulatedMedia",
            features=[{"name": name, "value": value} for name, value in features.items()],
        )
        tab.send("Emulation.setAutoDarkModeOverride", enabled=is_darkened)
        tab.send(
            "Emulation.setDeviceMetricsOverride",
            width=width, height=900, deviceScaleFactor=1, mobile=False,
        )
        check_bars(tab, count, f"{screen}, {width} wide, {features}, darkened: {is_darkened}")


def visit(tab, person, path):
    # An open page reloads when its cookie changes, which could cancel the visit.
    tab.send("Page.navigate", url="about:blank")
    tab.wait_until("location.href == 'about:blank'")
    call("account/sign_in", **person)
    for cookie in cookies:
        tab.send("Network.setCookie", name=cookie.name, value=cookie.value, url=URL)
    tab.send("Page.navigate", url=URL + path)


def type_code(tab, code):
    tab.wait_until("document.querySelector('#digits') != null")
    tab.evaluate("document.querySelector('#digits').select()")
    tab.send("Input.insertText", text=code)
    tab.wait_until(f"document.querySelector('.findings .digits')?.textContent.endsWith('{code}')")


with running_server(), open_tab() as tab:
    call("account/sign_in", **ADMIN)
    sign_in_as_new_cashier()
    for code in CODES:
        call("reports/add", digits=code, words="An item")

    call("account/sign_in", **ADMIN)
    for code in CODES:
        call("products/add", code=code, name="An item", price="1.29")

    [row] = call("queues/list", queue="answered", query={"search": CODES[0]})["rows"]
    visit(tab, ADMIN, f"/cases/{row['id']}")
    check_in_each_theme(tab, 1, "a clerk's case")

    visit(tab, CASHIER, "/desk")
    check_in_each_theme(tab, len(CODES), "the reports' cards")
    visit(tab, CASHIER, "/desk?showing=waiting")
    for code in CODES:
        type_code(tab, code)
        check_in_each_theme(tab, 1, f"the desk with {code}")
