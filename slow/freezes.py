#!/usr/bin/env python3
"""Times the built page on each email in crafted.json, and fails if any step freezes it.

Each is tried as the sample layouts come, and again once they're changed to "may be given once".

Run `stet build`, and then this from the project's top. Its arguments pick emails by name.
"""
import functools
import http.server
import itertools
import json
import os
import select
import signal
import string
import subprocess
import sys
import tempfile
import threading
import time

MOST_SECONDS = 4
PATIENCE_SECONDS = 20

# A step is over once the page has drawn a few frames.
STEP = """(async () => {
  const all = query => [...document.querySelectorAll(query)]
  const frame = () => new Promise(done => requestAnimationFrame(() => setTimeout(done)))
  const press = async (...names) => {
    all("button, [role=menuitem]")
      .find(one => names.includes(one.ariaLabel || one.textContent.trim())).click()
    await frame()
  }
  const point = (element, type) => element?.dispatchEvent(new PointerEvent(type, {bubbles: true}))
  while (!all(".mail").length) await frame()
  %s
  for (let count = 0; count < 3; count++) await frame()
})()"""

PASTE = """const clipboardData = new DataTransfer()
  clipboardData.setData("text/plain", %s)
  all("h1")[0].dispatchEvent(new ClipboardEvent("paste", {clipboardData, bubbles: true}))"""

GIVEN_ONCE = """for (const load of [1002, 1003, 1007]) {
    all(`.mail[data-load="${load}"]`)[0].click()
    await frame(); await press("More"); await press("Adjust this layout")
    const choice = all(".habits select").at(-1)
    choice.value = "may_be_once"
    for (const type of ["input", "change"]) choice.dispatchEvent(new Event(type, {bubbles: true}))
    await frame(); await press("Save layout")
  }"""

LATER_STEPS = {
    "point": 'point(all(".worked")[0] ?? all(".fact")[0], "pointerenter")',
    "skip": 'all(".skip")[0]?.click()',
    "put back": 'all(".skipped .skip")[0]?.click()',
    "teach": 'await press("More"); await press("Adjust this layout", "Teach a new layout")',
    "click": """await press("Address")
      const word = all(".word").slice(0, 4).at(-1)
      point(word, "pointerdown"); point(word, "pointerup")""",
    "cancel": 'await press("Cancel")',
    "edit": 'await press("More"); await press("Correct the text")',
    "type": """const field = all("textarea")[0]
      field.value = field.value.replaceAll("1", "2") + "\\nThanks"
      field.dispatchEvent(new Event("input", {bubbles: true}))""",
    "save": 'await press("Save correction")',
    "delete": 'await press("More"); await press("Delete email")',
}


class Browser:
    """A fresh Chromium, driven over its debugging pipe."""

    def __init__(self, profile):
        command = 'exec "$0" "$@" 3<&0 4>&1 >/dev/null 2>&1'
        flags = ["--headless", "--no-sandbox", "--remote-debugging-pipe", "--window-size=1400,900"]
        self.process = subprocess.Popen(
            ["sh", "-c", command, os.environ.get("CHROME_PATH", "chromium"), *flags,
             f"--user-data-dir={profile}"],
            stdin=subprocess.PIPE, stdout=subprocess.PIPE, start_new_session=True)
        self.ids, self.unread, self.session = itertools.count(1), b"", {}
        target = self.call("Target.createTarget", url="about:blank")
        self.session = self.call("Target.attachToTarget", flatten=True, **target)

    def call(self, method, **params):
        request = {"id": next(self.ids), "method": method, "params": params, **self.session}
        self.process.stdin.write(json.dumps(request).encode() + b"\0")
        self.process.stdin.flush()
        while True:
            while b"\0" not in self.unread:
                if not select.select([self.process.stdout], [], [], PATIENCE_SECONDS)[0]:
                    raise TimeoutError
                self.unread += os.read(self.process.stdout.fileno(), 1 << 20) or sys.exit("no browser")
            message, self.unread = self.unread.split(b"\0", 1)
            reply = json.loads(message)
            if reply.get("id") == request["id"]:
                return reply["result"]

    def time(self, script="", url=None):
        start = time.monotonic()
        if url:
            self.call("Page.navigate", url=url)
        result = self.call("Runtime.evaluate", expression=STEP % script, awaitPromise=True)
        assert "exceptionDetails" not in result, result
        return time.monotonic() - start

    def close(self):
        os.killpg(self.process.pid, signal.SIGKILL)
        self.process.wait()


def text_of(email):
    text = f"From: ann@{email['sender']}\nDate: 8 Jan 2027\n\n" if email["sender"] else ""
    for part, count in email["parts"]:
        words = itertools.cycle(itertools.product(string.ascii_lowercase, repeat=3))
        text += "".join(part.replace("%", "".join(next(words))) for _ in range(count))
    return text


def is_quick(email, url, is_once):
    times = {}
    with tempfile.TemporaryDirectory(ignore_cleanup_errors=True) as profile:
        browser = Browser(profile)
        try:
            browser.time(url=url)
            if is_once:
                browser.time(GIVEN_ONCE)
            times["paste"] = browser.time(PASTE % json.dumps(text_of(email)))
            times["visit"] = browser.time(url=url)
            for name, script in LATER_STEPS.items():
                times[name] = browser.time(script)
        except TimeoutError:
            times["next"] = PATIENCE_SECONDS
        finally:
            browser.close()
    passed = max(times.values()) <= MOST_SECONDS
    shown = ", ".join(f"{name} {seconds:.1f}" for name, seconds in times.items())
    name = email["name"] + (", given once" if is_once else "")
    print("ok    " if passed else "FROZE ", f"{name}: {shown}", flush=True)
    return passed


class Files(http.server.SimpleHTTPRequestHandler):
    def log_message(self, *_):
        pass


def main():
    files = functools.partial(Files, directory=os.environ.get("SITE", "site/tmp/site"))
    server = http.server.ThreadingHTTPServer(("127.0.0.1", 0), files)
    threading.Thread(target=server.serve_forever, daemon=True).start()
    with open("site/src/rules/crafted.json", encoding="utf-8") as catalog:
        emails = [one for one in json.load(catalog) if one["name"] in sys.argv or not sys.argv[1:]]
    url = f"http://127.0.0.1:{server.server_port}/"
    results = [is_quick(email, url, is_once) for email in emails for is_once in (False, True)]
    sys.exit(0 if results and all(results) else 1)


if __name__ == "__main__":
    main()
