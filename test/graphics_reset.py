#!/usr/bin/env python3
"""Crashes Chromium's graphics process under the built page, which a page test can't do."""
import functools
import http.server
import json
import os
import shutil
import subprocess
import tempfile
import threading
import time

# The canvases can be lost only if a GPU draws them, and SwiftShader stands in for one.
FLAGS = [
    "--headless", "--no-sandbox", "--remote-debugging-pipe", "--window-size=700,500",
    "--use-angle=swiftshader", "--ignore-gpu-blocklist", "--enable-gpu-rasterization",
    "--disable-gpu-process-crash-limit",
]


class Browser:
    """One tab of Chromium, driven by the DevTools protocol."""

    def __init__(self, program, profile):
        # Chromium reads commands from descriptor 3, and answers on 4.
        self.process = subprocess.Popen(
            ["sh", "-c", 'exec "$@" 3<&0 4>&1 >/dev/null', "sh", program, *FLAGS,
             f"--user-data-dir={profile}"],
            stdin=subprocess.PIPE, stdout=subprocess.PIPE, stderr=subprocess.DEVNULL,
        )
        self.calls, self.unread, self.tab = 0, b"", None
        target = self.call("Target.createTarget", url="about:blank")
        self.tab = self.call("Target.attachToTarget", flatten=True, **target)["sessionId"]

    def call(self, method, **params):
        self.calls += 1
        command = {"id": self.calls, "method": method, "params": params}
        if not method.startswith(("Browser.", "Target.")):
            command["sessionId"] = self.tab
        self.process.stdin.write(json.dumps(command).encode() + b"\0")
        self.process.stdin.flush()
        while True:
            while b"\0" not in self.unread:
                piece = self.process.stdout.read1()
                assert piece, "Chromium has gone"
                self.unread += piece
            message, self.unread = self.unread.split(b"\0", 1)
            reply = json.loads(message)
            if reply.get("id") == self.calls:
                assert "result" in reply, reply
                return reply["result"]

    def run(self, script):
        outcome = self.call("Runtime.evaluate", expression=script, returnByValue=True)
        assert "exceptionDetails" not in outcome, outcome
        return outcome["result"].get("value")

    def press(self, key):
        text = "\r" if key == "Enter" else key
        self.call("Input.dispatchKeyEvent", type="keyDown", key=key, text=text)
        self.call("Input.dispatchKeyEvent", type="keyUp", key=key)

    def close(self):
        self.process.terminate()
        self.process.wait()


def wait_for(what, condition, seconds=240):
    deadline = time.monotonic() + seconds
    while not condition():
        assert time.monotonic() < deadline, f"Gave up waiting for {what}."
        time.sleep(0.2)


def panel(browser):
    return browser.run("document.querySelector('#panel')?.innerText ?? ''")


def picture(browser):
    """The canvas's pixels. They're read from a copy, or Chromium might move it off the GPU."""
    return browser.run("""{
      const tray = document.querySelector('#tray');
      const pen = new OffscreenCanvas(200, 200).getContext('2d');
      pen.drawImage(tray, 0, 0, 200, 200);
      Array.from(pen.getImageData(0, 0, 200, 200).data);
    }""")


def has_tray(pixels):
    # The tray is the only thing that's both solid and large, and covers about half of the picture.
    return pixels[3::4].count(255) > 200 * 200 * 0.45


def crash_graphics(browser):
    browser.run("""
      window.was_restored = false;
      addEventListener('contextrestored', () => was_restored = true, {capture: true, once: true});
    """)
    browser.call("Browser.crashGpuProcess")
    wait_for("the browser to restore its graphics", lambda: browser.run("was_restored"))


def restore_last(browser, canvas):
    """Each canvas comes back in its own time. Until the last does, what's drawn from it is blank."""
    browser.run(f"""{{
      const late = document.querySelectorAll('canvas')[{canvas}];
      for (const it of [late, document.querySelector('#tray')]) it.getContext('2d').reset();
      late.dispatchEvent(new Event('contextrestored'));
    }}""")


def sight(browser):
    return picture(browser), panel(browser)


def expect_unharmed(browser, what):
    """Once the page is at rest, no reset may change its picture or its words."""
    def is_at_rest():
        earlier = sight(browser)
        time.sleep(1)
        return has_tray(earlier[0]) and sight(browser) == earlier

    wait_for(f"{what} to be at rest", is_at_rest)
    before = sight(browser)
    crash_graphics(browser)
    wait_for(f"{what} to look as it did", lambda: sight(browser) == before, 30)
    for canvas in range(browser.run("document.querySelectorAll('canvas').length")):
        restore_last(browser, canvas)
        wait_for(f"{what} to follow canvas {canvas}", lambda: sight(browser) == before, 30)


def play(browser, address):
    less_motion = {"name": "prefers-reduced-motion", "value": "reduce"}
    browser.call("Emulation.setEmulatedMedia", features=[less_motion])
    browser.call("Page.navigate", url=address)
    wait_for("the page", lambda: "Drop the diamonds" in panel(browser))
    expect_unharmed(browser, "the still tray")

    browser.press("Enter")
    wait_for("the swirl", lambda: "Keep your eyes on them" in panel(browser))
    crash_graphics(browser)
    wait_for("the moving tray", lambda: has_tray(picture(browser)), 30)

    wait_for("the stop", lambda: "Pick out 3 diamonds" in panel(browser))
    browser.press("a")
    wait_for("the pick", lambda: "Choose 2 more" in panel(browser))
    expect_unharmed(browser, "the tray with one pick")

    for key in ["b", "c", "Enter", "r"]:
        browser.press(key)
    wait_for("the replay", lambda: "Pause" in panel(browser))
    time.sleep(1)
    browser.press("r")
    expect_unharmed(browser, "the paused replay")

    browser.press("Enter")
    wait_for("the next round", lambda: "Stop this round" in panel(browser))
    assert has_tray(picture(browser)), "The next round has no tray."


def main():
    named = os.environ.get("CHROME") or os.environ.get("CHROME_PATH")
    program = named or shutil.which("chromium") or shutil.which("google-chrome")
    if not program:
        with open(os.environ["SKIP_FILE"], "w") as reason:
            reason.write("It needs Chromium.")
        return

    files = functools.partial(http.server.SimpleHTTPRequestHandler, directory=os.environ["SITE"])
    server = http.server.ThreadingHTTPServer(("127.0.0.1", 0), files)
    threading.Thread(target=server.serve_forever, daemon=True).start()
    with tempfile.TemporaryDirectory(ignore_cleanup_errors=True) as profile:
        browser = Browser(program, profile)
        try:
            play(browser, f"http://127.0.0.1:{server.server_port}/")
        finally:
            browser.close()


main()
