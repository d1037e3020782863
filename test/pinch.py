#!/usr/bin/env python3
"""Pinches the built page in a Chromium that behaves as a phone's does.

A page test has a desktop's window, which a pinch doesn't zoom, so this is the test of that.
"""
import concurrent.futures
import json
import sys
import time

import chromium

WIDTH, HEIGHT = 390, 800


class Phone:
    """Drives Chromium by the DevTools protocol."""

    def __init__(self, browser):
        self.browser = browser
        self.sent, self.unread, self.session = 0, b"", {}

    def send(self, method, **params):
        self.sent += 1
        message = {"id": self.sent, "method": method, "params": params, **self.session}
        self.browser.stdin.write(json.dumps(message).encode() + b"\0")
        self.browser.stdin.flush()
        while True:
            while b"\0" not in self.unread:
                more = self.browser.stdout.read1()
                assert more, "Chromium has gone"
                self.unread += more
            text, self.unread = self.unread.split(b"\0", 1)
            reply = json.loads(text)
            if reply.get("id") == self.sent:
                assert "result" in reply, reply
                return reply["result"]

    def open(self, address):
        tab = self.send("Target.createTarget", url="about:blank")["targetId"]
        self.session = self.send("Target.attachToTarget", targetId=tab, flatten=True)
        self.send("Emulation.setDeviceMetricsOverride", width=WIDTH, height=HEIGHT, deviceScaleFactor=1, mobile=True)
        self.send("Emulation.setTouchEmulationEnabled", enabled=True, maxTouchPoints=5)
        self.send("Page.navigate", url=address)
        self.wait_until("document.querySelector('.welcome button')")

    def ask(self, expression):
        answer = self.send("Runtime.evaluate", expression=expression, returnByValue=True, awaitPromise=True)
        assert "exceptionDetails" not in answer, answer
        return answer["result"].get("value")

    def wait_until(self, condition):
        deadline = time.monotonic() + 60
        while not self.ask(f"!!({condition})"):
            assert time.monotonic() < deadline, f"it never came true that {condition}"
            time.sleep(0.05)

    def pass_time(self, seconds):
        """Counts time as the page does, so that a slow machine only takes longer."""
        self.ask(f"""(async () => {{
          let last = await new Promise(requestAnimationFrame);
          for (let passed = 0; passed < {seconds * 1000}; ) {{
            const now = await new Promise(requestAnimationFrame);
            passed += Math.min(now - last, 250);
            last = now;
          }}
        }})()""")

    def touch(self, kind, *points):
        fingers = [{"id": i, "x": x, "y": y} for i, (x, y) in enumerate(points)]
        self.send("Input.dispatchTouchEvent", type=kind, touchPoints=fingers)

    def pinch(self, x, y, first_gap, last_gap):
        for step in range(9):
            half = (first_gap + (last_gap - first_gap) * step / 8) / 2
            self.touch("touchMove" if step else "touchStart", (x - half, y), (x + half, y))
        self.touch("touchEnd")
        self.pass_time(0.3)

    def middle_of(self, element):
        """Pans to an element, as she would, and says where it then is on the screen."""
        self.wait_until(element)
        self.pass_time(0.5)
        self.ask(f"{element}.scrollIntoView({{ block: 'nearest', inline: 'nearest', behavior: 'instant' }})")
        self.pass_time(0.1)
        return self.ask(f"""(() => {{
          const box = {element}.getBoundingClientRect(), seen = visualViewport;
          const middle = (from, to, start, size) => (Math.max(from - start, 0) + Math.min(to - start, size)) / 2;
          return [
            middle(box.left, box.right, seen.offsetLeft, seen.width),
            middle(box.top, box.bottom, seen.offsetTop, seen.height),
          ];
        }})()""")

    def spread_on(self, selector):
        x, y = self.middle_of(f"document.querySelector('{selector}')")
        self.pinch(min(max(x, 90), WIDTH - 90), y, 60, 170)

    def tap(self, label):
        button = f"[...document.querySelectorAll('button')].find(it => (it.ariaLabel ?? it.textContent) === '{label}')"
        self.touch("touchStart", self.middle_of(button))
        self.touch("touchEnd")

    def off_screen(self, selector):
        return self.ask(f"""[...document.querySelectorAll('{selector}')].filter(element => {{
          const box = element.getBoundingClientRect(), seen = visualViewport;
          return box.left < seen.offsetLeft - 1 || box.right > seen.offsetLeft + seen.width + 1
            || box.top < seen.offsetTop - 1 || box.bottom > seen.offsetTop + seen.height + 1;
        }}).map(element => element.ariaLabel ?? element.textContent)""")

    def is_walk_running(self):
        """Holds the up arrow for long enough to walk a few meters, and to note woodland 15's impala."""
        figures = "[...document.querySelectorAll('#walked, .count')].map(it => it.textContent)"
        before = self.ask(figures)
        self.send("Input.dispatchKeyEvent", type="keyDown", key="ArrowUp", code="ArrowUp")
        self.pass_time(1.2)
        self.send("Input.dispatchKeyEvent", type="keyUp", key="ArrowUp", code="ArrowUp")
        return self.ask(figures) != before


# Everywhere that she can be: the buttons that lead there, what there is to pinch, and the button
# that goes on to the walk.
PLACES = {
    "the welcome card": ([], ".welcome h1", "Follow the bird"),
    "the walk's buttons": (["Follow the bird"], ".tools", None),
    "the journal": (["Follow the bird", "Journal"], ".tally", "Walk on"),
    "the question": (["Follow the bird", "Head home"], "dialog[open] p", "Keep following"),
    "the report": (["Follow the bird", "Head home", "Draw the map"], ".figures", "Walk it again"),
}


def by_fingers(phone, selector):
    phone.spread_on(selector)


def by_browser(phone, _):
    """No style can refuse a trackpad's pinch, or a zoom that a reload restores."""
    phone.send("Emulation.setPageScaleFactor", pageScaleFactor=1.3)


def check_walk(phone, zoom_in, way_there, selector, way_on):
    """However the page was zoomed, the walk runs only when it's all on the screen, and can be made to."""
    for label in way_there:
        phone.tap(label)
    zoom_in(phone, selector)
    if way_on:
        phone.tap(way_on)
    phone.wait_until("document.querySelector('.tools') && !document.querySelector('dialog[open]')")
    phone.pass_time(0.3)
    if lost := phone.off_screen(".scenery, .tools button"):
        assert not phone.is_walk_running(), f"the walk ran with these off the screen: {lost}"
        assert "Pinch" in phone.ask("document.body.innerText"), "nothing said why the walk had stopped"
        assert phone.off_screen(".pinch-notice") == [], "the notice was off the screen"
        phone.pinch(WIDTH / 2, HEIGHT / 2, 340, 40)
    assert phone.off_screen(".scenery, .tools button") == [], "pinching back didn't show the whole picture"
    assert phone.is_walk_running(), "the walk didn't go on"
    phone.wait_until("document.querySelector('.count').textContent === '1'")


def check_map(phone):
    for label in PLACES["the report"][0]:
        phone.tap(label)
    phone.spread_on("#map")
    assert phone.off_screen(".map") == [], "the page was zoomed"
    assert phone.ask("document.querySelector('#map').getBoundingClientRect().width") > 2 * WIDTH, "it wasn't zoomed"


def run(name, check, *arguments):
    """Returns the fault, if there is one."""
    with chromium.running("--remote-debugging-pipe") as browser:
        phone = Phone(browser)
        try:
            phone.open(f"{site}/?woodland=15")
            check(phone, *arguments)
        except AssertionError as fault:
            return f"{name}: {fault}"


checks = [("the map's own zoom", check_map)] + [
    (f"{place}, {zoom_in.__name__}", check_walk, zoom_in, *route)
    for place, route in PLACES.items()
    for zoom_in in [by_fingers, by_browser]
]

site = chromium.serve()
with concurrent.futures.ThreadPoolExecutor(3) as pool:
    faults = [fault for fault in pool.map(lambda check: run(*check), checks) if fault]

print("\n".join(faults) or "The walk never ran zoomed in.")
sys.exit(1 if faults else 0)
