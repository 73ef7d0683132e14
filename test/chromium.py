"""Serves the built site, and drives Chromium, for the scripts beside this file."""
import contextlib, functools, http.server, json, os, shutil, signal, subprocess, sys, tempfile
import threading, time, urllib.parse


def expect(found, wanted, what):
    if found != wanted:
        sys.exit(f"{what}: found {found!r}, and wanted {wanted!r}.")


class QuietHandler(http.server.SimpleHTTPRequestHandler):
    def log_message(self, *_):
        pass


def serve(folder):
    handler = functools.partial(QuietHandler, directory=folder)
    server = http.server.ThreadingHTTPServer(("127.0.0.1", 0), handler)
    threading.Thread(target=server.serve_forever, daemon=True).start()
    return f"http://127.0.0.1:{server.server_port}/"


class Tab:
    def __init__(self, send):
        # This sends a DevTools command, and returns its result.
        self.send = send

    def evaluate(self, expression):
        reply = self.send("Runtime.evaluate", expression=expression, returnByValue=True, awaitPromise=True)
        if "exceptionDetails" in reply:
            sys.exit(f"`{expression[:200]}` threw {reply['result']}")
        return reply["result"].get("value")

    def wait_for(self, condition):
        deadline = time.monotonic() + 60
        while not self.evaluate(condition):
            if time.monotonic() > deadline:
                sys.exit(f"`{condition}` never became true.")
            time.sleep(0.1)

    def visit(self, address):
        self.send("Page.navigate", url=address)
        self.wait_for("document.querySelector('.sheet') != null")

    def reload(self):
        self.evaluate("document.body.replaceChildren()")
        self.send("Page.reload")
        self.wait_for("document.querySelector('.sheet') != null")

    def press(self, label):
        self.evaluate(f"[...document.querySelectorAll('button')].find(it => it.innerText == '{label}').click()")

    def open_plan(self, plan):
        self.evaluate(f"location.hash = '{urllib.parse.quote(json.dumps(plan))}'")

        # The page takes the plan out of the address once it has opened it.
        self.wait_for("location.hash == ''")


@contextlib.contextmanager
def new_tab():
    """Yields a Tab in a browser of its own, which has nothing saved."""
    program = os.environ.get("CHROME_PATH") or shutil.which("chromium")
    if not program:
        sys.exit("Put chromium on the PATH, or set CHROME_PATH.")

    signal.signal(signal.SIGALRM, lambda *_: sys.exit("Chromium stopped answering."))
    signal.alarm(300)
    with tempfile.TemporaryDirectory(ignore_cleanup_errors=True) as profile:
        # Chromium reads commands from file descriptor 3, and answers on 4.
        browser = subprocess.Popen(
            ["sh", "-c", 'exec "$@" 3<&0 4>&1 </dev/null >/dev/null 2>&1', "sh", program, "--headless",
             "--no-sandbox", "--disable-background-networking", "--remote-debugging-pipe",
             f"--user-data-dir={profile}"],
            stdin=subprocess.PIPE, stdout=subprocess.PIPE)

        def send(session, method, **params):
            command = {"id": 1, "method": method, "params": params, **session}
            browser.stdin.write(json.dumps(command).encode() + b"\0")
            browser.stdin.flush()
            while True:
                pieces = iter(lambda: browser.stdout.read(1) or sys.exit("Chromium quit."), b"\0")
                message = json.loads(b"".join(pieces))
                if "error" in message:
                    sys.exit(f"{method} failed: {message['error']}")
                if "result" in message:
                    return message["result"]

        try:
            target = send({}, "Target.createTarget", url="about:blank")
            yield Tab(functools.partial(send, send({}, "Target.attachToTarget", flatten=True, **target)))
        finally:
            browser.terminate()
            browser.wait()
