#!/usr/bin/env python3
"""Three tabs of the built site press Keep in the same instant, over and over, and the shelf has to
end with just twelve moons. A page test can't show that, since its tabs take turns."""
import contextlib, functools, http.server, json, os, shutil, subprocess, sys, tempfile, threading, time


class QuietHandler(http.server.SimpleHTTPRequestHandler):
    def log_message(self, *_):
        pass


class Browser:
    def __init__(self, chromium, profile):
        pipes = 'exec "$@" 3<&0 4>&1 >/dev/null 2>&1'
        flags = ["--headless", "--no-sandbox", "--remote-debugging-pipe", f"--user-data-dir={profile}"]
        self.process = subprocess.Popen(
            ["sh", "-c", pipes, "sh", chromium, *flags], stdin=subprocess.PIPE, stdout=subprocess.PIPE
        )
        self.calls, self.unread = 0, b""

    def call(self, method, params, **session):
        self.calls += 1
        message = {"id": self.calls, "method": method, "params": params, **session}
        self.process.stdin.write(json.dumps(message).encode() + b"\0")
        self.process.stdin.flush()
        while True:
            while b"\0" not in self.unread:
                self.unread += self.process.stdout.read1() or sys.exit("Chromium has ended")
            reply, self.unread = self.unread.split(b"\0", 1)
            if json.loads(reply).get("id") == self.calls:
                return json.loads(reply)["result"]

    # Each tab has a window of its own, since a hidden one gets no frames.
    def open_tab(self, url):
        target = self.call("Target.createTarget", {"url": url, "newWindow": True})
        return self.call("Target.attachToTarget", {**target, "flatten": True})["sessionId"]

    def run(self, tab, script):
        options = {"expression": script, "returnByValue": True}
        return self.call("Runtime.evaluate", options, sessionId=tab)["result"].get("value")

    def wait_for(self, tab, script):
        deadline = time.monotonic() + 60
        while not (value := self.run(tab, script)):
            assert time.monotonic() < deadline, f"never true: {script}"
            time.sleep(0.02)
        return value


@contextlib.contextmanager
def browser_and_site():
    chromium = os.environ.get("CHROME_PATH") or shutil.which("chromium")
    if not chromium:
        with open(os.environ["SKIP_FILE"], "w") as skip:
            skip.write("There's no Chromium.")
        sys.exit(0)
    handler = functools.partial(QuietHandler, directory=os.environ["SITE"])
    server = http.server.ThreadingHTTPServer(("127.0.0.1", 0), handler)
    threading.Thread(target=server.serve_forever, daemon=True).start()
    with tempfile.TemporaryDirectory(ignore_cleanup_errors=True) as profile:
        browser = Browser(chromium, profile)
        try:
            yield browser, f"http://127.0.0.1:{server.server_port}/"
        finally:
            browser.process.terminate()
            browser.process.wait()


def open_shelf(browser, url):
    tab = browser.open_tab(url)
    browser.wait_for(tab, "!!document.querySelector('main')")
    browser.call("Input.dispatchKeyEvent", {"type": "keyDown", "key": "k", "code": "KeyK"}, sessionId=tab)
    browser.wait_for(tab, "!!document.querySelector('.shelf ul')")
    return tab


def keep_at_once(browser, tabs, name):
    instant = (time.time() + 0.5) * 1000
    for tab in tabs:
        browser.run(tab, f"""{{
            const field = document.querySelector('.present input');
            field.value = '{name}';
            field.dispatchEvent(new Event('input', {{ bubbles: true }}));
            setTimeout(() => field.form.requestSubmit(), {instant} - Date.now());
        }}""")
    answer = f"document.querySelector('.notice').textContent.match(/{name}|full/)?.[0]"
    return [browser.wait_for(tab, answer) for tab in tabs]


if __name__ == "__main__":
    with browser_and_site() as (browser, url):
        tabs = [open_shelf(browser, url) for _ in range(3)]
        assert keep_at_once(browser, tabs[:2], "First") == ["First"] * 2
        for name in ["Second", "Third", "Fourth"]:
            assert keep_at_once(browser, tabs, name) == [name] * 3
        answers = keep_at_once(browser, tabs, "Last")
        assert sorted(answers) == ["Last", "full", "full"], answers
        for tab in tabs:
            browser.wait_for(tab, "document.querySelectorAll('.shelf li').length == 12")
