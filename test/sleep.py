#!/usr/bin/env python3
# A phone that sleeps from May 2 to May 8, in Chromium. The date jumps while no time passes for the
# page's timers, which a page test has no way to arrange.
import datetime, functools, http.server, json, os, shutil, signal, subprocess, sys, tempfile
import threading, time

# If Chromium hangs, this ends the script, and Chromium goes when its pipe closes.
signal.alarm(120)

chromium = os.environ.get("CHROME_PATH") or shutil.which("chromium") or shutil.which("google-chrome")
if not chromium:
    with open(os.environ["SKIP_FILE"], "w") as skip:
        skip.write("There's no Chromium.")
    sys.exit(0)


class Site(http.server.SimpleHTTPRequestHandler):
    def log_message(self, *_):
        pass


class Tab:
    """Drives one tab by the DevTools protocol, which Chromium speaks on descriptors 3 and 4."""

    def __init__(self, profile):
        # Chromium won't start with its sandbox as root, as in a container. It's safe to do without
        # here, since it opens nothing but this project's own page, on the loopback address.
        self.browser = subprocess.Popen(
            ["sh", "-c", 'exec "$@" 3<&0 4>&1 >/dev/null', "sh", chromium, "--headless",
             "--no-sandbox", "--lang=en-US", "--remote-debugging-pipe", f"--user-data-dir={profile}"],
            stdin=subprocess.PIPE, stdout=subprocess.PIPE, stderr=subprocess.DEVNULL,
            env={**os.environ, "TZ": "UTC"},
        )
        self.session = {}
        target = self.send("Target.createTarget", url="about:blank")
        self.session = self.send("Target.attachToTarget", flatten=True, **target)
        self.send("Page.enable")

    def send(self, method, **params):
        request = {"id": 1, "method": method, "params": params, **self.session}
        self.browser.stdin.write(json.dumps(request).encode() + b"\0")
        self.browser.stdin.flush()
        while True:
            letters = iter(lambda: self.browser.stdout.read(1) or sys.exit("Chromium quit."), b"\0")
            reply = json.loads(b"".join(letters))
            if "id" in reply:
                return reply["result"]

    def run(self, code):
        reply = self.send("Runtime.evaluate", expression=code, returnByValue=True)
        assert "exceptionDetails" not in reply, reply
        return reply["result"].get("value")

    def click(self, label):
        self.run(f"""[...document.querySelectorAll("button, label")]
            .find(it => it.textContent.trim() == "{label}").click()""")

    def expect(self, selector, expected, part="textContent", seconds=20):
        deadline = time.monotonic() + seconds
        while (found := self.run(f'document.querySelector("{selector}")?.{part}')) != expected:
            assert time.monotonic() < deadline, f"{selector} has {found!r}, and not {expected!r}"
            time.sleep(0.02)

    def close(self):
        self.session = {}
        self.send("Browser.close")
        self.browser.wait()


solo = {"id": 1, "name": "Solo", "governs": "all_solo", "conditions": [
    {"amount": 3, "measure": "launches", "period": {"length": 90, "unit": "days"}},
]}
february_6 = (datetime.date(2027, 2, 6) - datetime.date(1970, 1, 1)).days
flight = {"day": february_6, "minutes": 10, "launch": "winch", "role": "solo"}
saved = {
    "club": {"privileges": [solo], "next_id": 2},
    "logbook": {"logged": [{"id": id, "flight": flight} for id in range(3)], "next_id": 3},
}

server = http.server.ThreadingHTTPServer(
    ("127.0.0.1", 0), functools.partial(Site, directory=os.environ["SITE"])
)
threading.Thread(target=server.serve_forever, daemon=True).start()

with tempfile.TemporaryDirectory(ignore_cleanup_errors=True) as profile:
    tab = Tab(profile)
    try:
        tab.send("Page.addScriptToEvaluateOnNewDocument", source=f"""
            var now = Date.UTC(2027, 4, 2, 9);
            Date.now = () => now;
            for (const [key, value] of Object.entries({json.dumps(saved)}))
              localStorage.setItem("stet-account/:unsent/" + key, JSON.stringify(value));
        """)
        tab.send("Page.navigate", url=f"http://127.0.0.1:{server.server_port}/")
        tab.expect(".verdict", "Lapses May 7, in 5 days")
        tab.expect("h1", "You’re current for everything today")

        tab.run("now = Date.UTC(2027, 4, 8, 9)")
        tab.expect("h1", "You aren’t current today", seconds=2)

        tab.click("Log a flight")
        tab.expect("input[type=date]", "2027-05-08", part="value")
        tab.click("An instructor was aboard")
        for _ in range(3):
            tab.run('document.getElementById("flight-length").focus()')
            tab.send("Input.insertText", text="10")
            tab.click("Save and add another")
            tab.expect("#flight-length", "", part="value")
        tab.expect(".verdict", "Lapses Aug 6, in 90 days")
    finally:
        tab.close()
