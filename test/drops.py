#!/usr/bin/env python3
"""Lets go of bunches outside the window, where a page test's pointer can't reach.

It drives the built site in Chromium, through DevTools.
"""
import fcntl
import functools
import http.server
import itertools
import json
import os
import shutil
import signal
import subprocess
import tempfile
import threading
import time

MONDAY = []
FRIDAY = ["close_up"] * 4


class Tab:
    def __init__(self, profile, address):
        (commands, self.commands), (replies, answers) = os.pipe(), os.pipe()

        # Chromium reads its commands from descriptor 3, and answers on 4.
        def connect():
            ends = [fcntl.fcntl(end, fcntl.F_DUPFD, 5) for end in (commands, answers)]
            os.dup2(ends[0], 3)
            os.dup2(ends[1], 4)

        chromium = os.environ.get("CHROME_PATH") or shutil.which("chromium") or "google-chrome"
        flags = ["--headless", "--remote-debugging-pipe", f"--user-data-dir={profile}"]
        flags += ["--hide-scrollbars", "--force-prefers-reduced-motion"]
        flags += ["--disable-background-networking"]
        if os.geteuid() == 0:
            flags.append("--no-sandbox")  # Chromium won't start as root without this.
        self.process = subprocess.Popen(
            [chromium, *flags], preexec_fn=connect, close_fds=False, stderr=subprocess.DEVNULL
        )
        os.close(answers)
        self.replies, self.unread, self.count, self.session = replies, b"", 0, {}
        target = self.call("Target.createTarget", url=address)
        self.session = self.call("Target.attachToTarget", flatten=True, **target)
        self.wait_for("document.querySelector('#cash')")

    def call(self, method, **params):
        self.count += 1
        command = {"id": self.count, "method": method, "params": params, **self.session}
        os.write(self.commands, json.dumps(command).encode() + b"\0")
        while True:
            while b"\0" not in self.unread:
                more = os.read(self.replies, 65536)
                assert more, "Chromium has stopped"
                self.unread += more
            text, self.unread = self.unread.split(b"\0", 1)
            reply = json.loads(text)
            if reply.get("id") == self.count:
                assert "error" not in reply, reply
                return reply["result"]

    def run(self, script):
        reply = self.call("Runtime.evaluate", expression=script, returnByValue=True)
        assert "exceptionDetails" not in reply, reply
        return reply["result"].get("value")

    def wait_for(self, condition):
        deadline = time.monotonic() + 30
        while not self.run(f"Boolean({condition})"):
            assert time.monotonic() < deadline, f"still waiting for {condition}"
            time.sleep(0.01)

    def open(self, moves, width, height, scroll=0, zoom=1):
        """Zooming is as by a pinch, and keeps the bottom shelf's last spot in sight."""
        size = {"width": width, "height": height, "deviceScaleFactor": 1, "mobile": False}
        self.call("Emulation.setDeviceMetricsOverride", **size)
        self.run(f"localStorage.diary = '{json.dumps({'moves': moves})}'; window.isOld = true")
        self.run("history.scrollRestoration = 'manual'")
        self.call("Page.reload")
        self.wait_for("!window.isOld && document.querySelector('#cash')")
        self.run(f"scrollTo({{top: {scroll}, behavior: 'instant'}})")
        self.call("Emulation.setPageScaleFactor", pageScaleFactor=zoom)
        if zoom != 1:
            self.run("document.querySelector('#spot-17').scrollIntoView({inline: 'center'})")

    def text(self, selector):
        found = f"[...document.querySelectorAll('{selector}')]"
        return self.run(f"{found}.map(element => element.textContent).join()")

    def moves(self):
        return json.loads(self.run("localStorage.diary"))["moves"]

    def box(self, selector):
        """An element's left, top, right and bottom, from the corner of what's in sight."""
        box = self.run(f"document.querySelector('{selector}').getBoundingClientRect().toJSON()")
        x, y = self.run("[visualViewport.offsetLeft, visualViewport.offsetTop]")
        return box["left"] - x, box["top"] - y, box["right"] - x, box["bottom"] - y

    def middle(self, selector):
        left, top, right, bottom = self.box(selector)
        return (left + right) / 2, (top + bottom) / 2

    def mouse(self, event, x, y):
        buttons = {"button": "left", "buttons": int(event != "mouseReleased"), "clickCount": 1}
        self.call("Input.dispatchMouseEvent", type=event, x=x, y=y, **buttons)

    def drag(self, bunch, point):
        """However a drag ends, it has to leave the hand empty."""
        x, y = self.middle(bunch)
        self.mouse("mousePressed", x, y)
        self.mouse("mouseMoved", x + 10, y)
        self.wait_for("document.querySelector('.carried')")
        self.mouse("mouseMoved", *point)
        self.mouse("mouseReleased", *point)
        self.wait_for("!document.querySelector('.carried, .lifted, .load [aria-pressed=true]')")


def an_order_that_has_scrolled_away_buys_nothing(tab):
    tab.open(FRIDAY, 1280, 650, scroll=300)
    tab.drag("#spot-17", (1100, -60))
    assert tab.text("#cash") == "25,000 RWF", tab.text("#cash")
    assert tab.text("#spot-17 b") == "Turning" and tab.moves() == FRIDAY


def an_arrangement_outlasts_a_drop_below_the_window(tab):
    tab.open(FRIDAY, 1280, 620)
    tab.run("document.querySelector('#spot-17').click()")
    button = '[aria-label="Set aside for Huye Night Bus on Saturday"]:enabled'
    tab.wait_for(f"document.querySelector('{button}')")
    tab.run(f"document.querySelector('{button}').click()")
    tab.drag("#spot-17", (1100, 660))
    assert tab.text(".mark") == "Bus Sat", tab.text(".mark")


def nothing_is_bought_for_a_shelf_that_has_scrolled_away(tab):
    tab.open(MONDAY, 800, 400, scroll=400)
    tab.drag("#offer-9", (130, -76))
    assert tab.text("#cash") == "25,000 RWF", tab.text("#cash")
    assert tab.moves() == MONDAY


# Each is a width, a height, how far the page is scrolled, and a zoom.
WINDOWS = [(1280, 650, 300, 1), (1280, 620, 0, 1), (800, 400, 400, 1), (1280, 800, 0, 3)]


def near_the_edges(low, high, size):
    """The middle of a stretch, and its points just each side of the window's edges."""
    return [(low + high) / 2] + [at for at in (-1, 1, size - 1, size + 1) if low < at < high]


def a_drop_counts_just_where_it_can_be_seen(tab):
    """In sight, a drop does what it would in a window that showed the whole page.

    Anywhere else it does nothing, and says nothing.
    """

    def outcome(bunch, point):
        tab.drag(bunch, point)
        return tab.moves()[len(FRIDAY) :], tab.text(".toast")

    tab.open(FRIDAY, 1280, 1400)
    slips = tab.run("[...document.querySelectorAll('article[id]')].map(slip => '#' + slip.id)")
    targets = ["#spot-0", "#spot-5", "#spot-12", "#spot-16", "#next-week", *slips]
    bunches = ["#spot-17", ".bicycle:last-child button"]
    nothing, wrong, sides = ([], ""), [], set()
    for bunch, target in itertools.product(bunches, targets):
        tab.open(FRIDAY, 1280, 1400)
        in_full_view = outcome(bunch, tab.middle(target))
        assert in_full_view != nothing, f"{bunch} does nothing at {target}"
        for window in WINDOWS:
            tab.open(FRIDAY, *window)
            width, height = tab.run("[visualViewport.width, visualViewport.height]")
            left, top, right, bottom = tab.box(target)
            across, down = near_the_edges(left, right, width), near_the_edges(top, bottom, height)
            for x, y in itertools.product(across, down):
                beyond = {"left": x < 0, "right": x > width, "top": y < 0, "bottom": y > height}
                if sum(beyond.values()) == 1:
                    sides |= {side for side in beyond if beyond[side]}
                got = outcome(bunch, (x, y))
                if got != (nothing if any(beyond.values()) else in_full_view):
                    wrong.append(f"{bunch} to {target} at {x:.0f}, {y:.0f} in {window}: {got}")
                if got != nothing:
                    tab.open(FRIDAY, *window)

    assert not wrong, "\n  ".join([f"{len(wrong)} drops went wrong", *wrong])
    assert len(sides) == 4, f"only these sides were tried: {sides}"


TESTS = [
    an_order_that_has_scrolled_away_buys_nothing,
    an_arrangement_outlasts_a_drop_below_the_window,
    nothing_is_bought_for_a_shelf_that_has_scrolled_away,
    a_drop_counts_just_where_it_can_be_seen,
]


class QuietHandler(http.server.SimpleHTTPRequestHandler):
    def log_message(self, *_):
        pass


def main():
    signal.alarm(600)
    handler = functools.partial(QuietHandler, directory=os.environ["SITE"])
    server = http.server.ThreadingHTTPServer(("127.0.0.1", 0), handler)
    threading.Thread(target=server.serve_forever, daemon=True).start()
    failures = 0
    with tempfile.TemporaryDirectory(ignore_cleanup_errors=True) as profile:
        tab = Tab(profile, f"http://127.0.0.1:{server.server_port}/")
        try:
            for test in TESTS:
                try:
                    test(tab)
                except AssertionError as failure:
                    print(f"failed: {test.__name__}: {failure}")
                    failures += 1
        finally:
            tab.process.terminate()
            tab.process.wait()
    raise SystemExit(1 if failures else 0)


main()
