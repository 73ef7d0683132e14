#!/usr/bin/env python3
"""Checks two things in the built site that a page test can't see: that the Print button asks the
browser to print, and that each timetable and each bus's day starts a new sheet of paper."""
import base64, contextlib, functools, http.server, json, os, re, shutil, signal, subprocess, sys
import tempfile, threading, time, urllib.parse

# Three timetables and three buses' days. Each has 7 rows, so two would fit on a sheet if they ran on.
SHORT_PLAN = {"services": [{"headway": 60}] * 3, "first_hour": 9, "last_hour": 16}
SHEETS = 6
ROWS = SHEETS * 7


class QuietHandler(http.server.SimpleHTTPRequestHandler):
    def log_message(self, *_):
        pass


def serve(folder):
    handler = functools.partial(QuietHandler, directory=folder)
    server = http.server.ThreadingHTTPServer(("127.0.0.1", 0), handler)
    threading.Thread(target=server.serve_forever, daemon=True).start()
    return f"http://127.0.0.1:{server.server_port}/"


@contextlib.contextmanager
def chromium_tab():
    """Yields a function that sends a DevTools command to a new tab, and returns its result."""
    program = os.environ.get("CHROME_PATH") or shutil.which("chromium")
    if not program:
        sys.exit("Put chromium on the PATH, or set CHROME_PATH.")

    with tempfile.TemporaryDirectory(ignore_cleanup_errors=True) as profile:
        # Chromium reads commands from file descriptor 3, and answers on 4.
        browser = subprocess.Popen(
            ["sh", "-c", 'exec "$@" 3<&0 4>&1 </dev/null >/dev/null 2>&1', "sh", program, "--headless",
             "--no-sandbox", "--disable-background-networking", "--remote-debugging-pipe",
             f"--user-data-dir={profile}"],
            stdin=subprocess.PIPE, stdout=subprocess.PIPE)

        def send(session, method, **params):
            command = {"id": 1, "method": method, "params": params, **session}
            browser.stdin.write(json.dumps(command).encode() + b"\0")
            browser.stdin.flush()
            while True:
                pieces = iter(lambda: browser.stdout.read(1) or sys.exit("Chromium quit."), b"\0")
                message = json.loads(b"".join(pieces))
                if "error" in message:
                    sys.exit(f"{method} failed: {message['error']}")
                if "result" in message:
                    return message["result"]

        try:
            target = send({}, "Target.createTarget", url="about:blank")
            yield functools.partial(send, send({}, "Target.attachToTarget", flatten=True, **target))
        finally:
            browser.terminate()
            browser.wait()


def main():
    signal.signal(signal.SIGALRM, lambda *_: sys.exit("Chromium stopped answering."))
    signal.alarm(180)
    with chromium_tab() as send:
        def evaluate(expression):
            reply = send("Runtime.evaluate", expression=expression)
            if "exceptionDetails" in reply:
                sys.exit(f"`{expression}` threw {reply['result']}")
            return reply["result"].get("value")

        def wait_for(condition):
            deadline = time.monotonic() + 60
            while not evaluate(condition):
                if time.monotonic() > deadline:
                    sys.exit(f"`{condition}` never became true.")
                time.sleep(0.1)

        link = serve(os.environ["SITE"]) + "#" + urllib.parse.quote(json.dumps(SHORT_PLAN))
        send("Page.navigate", url=link)
        wait_for(f"document.querySelectorAll('.sheet tbody tr').length == {ROWS}")

        evaluate("var timesPrinted = 0; window.print = () => { timesPrinted++ }")
        evaluate("[...document.querySelectorAll('button')].find(it => it.innerText == 'Print').click()")
        wait_for("timesPrinted == 1")

        pdf = base64.b64decode(send("Page.printToPDF")["data"])
        sheets = len(re.findall(rb"/Type\s*/Page\b", pdf))
        if sheets != SHEETS:
            sys.exit(f"The printout has {sheets} sheets of paper, and should have {SHEETS}.")


main()
