#!/usr/bin/env python3
# The built server draws a visit's first screen, which a scene's doesn't. A page whose script is lost
# can never hide that, so this opens such pages in Chromium, and expects them to show nobody's work.
import json, os, re, shutil, subprocess, sys, tempfile
from built_server import URL, call, running, sign_in, wait_for

SCREENS = ["/", "/egg", "/notebook", "/account"]
PRIVATE = ["Annabel", "Pip"]


# Returns her cookies.
def child_with_dragon(log):
    tutor = sign_in("admin@example.com")
    call("people/invite", tutor, name="Annabel", email="ann@example.com", role="child")
    link = wait_for("the invitation", lambda: re.search(r'/reset#(\w+)"', open(log).read()))
    call("reset/set_password", code=link[1], password="a-password")
    child = sign_in("ann@example.com")
    call("den/hatch", child, color="moss", name="Pip")
    return child


# Chromium takes DevTools commands on descriptor 3, and answers on 4.
class Tab:
    def __init__(self, chromium):
        self.chromium, self.count, self.session = chromium, 0, {}
        target = self.ask("Target.createTarget", url="about:blank")
        self.session = self.ask("Target.attachToTarget", flatten=True, **target)
        self.ask("Network.enable")

    def ask(self, method, **params):
        self.count += 1
        command = {"id": self.count, "method": method, "params": params, **self.session}
        self.chromium.stdin.write(json.dumps(command).encode() + b"\0")
        self.chromium.stdin.flush()
        while True:
            message = bytearray()
            while (byte := self.chromium.stdout.read(1)) != b"\0":
                assert byte, "Chromium has gone"
                message += byte
            if (answer := json.loads(message)).get("id") == self.count:
                return answer["result"]

    def value(self, expression):
        return self.ask("Runtime.evaluate", expression=expression)["result"].get("value")

    def visit(self, path, lost):
        self.ask("Network.setBlockedURLs", urls=lost)
        self.ask("Page.navigate", url=URL + path)
        wait_for(path, lambda: self.value("document.readyState") != "loading")

    def private_words(self):
        shown = self.value("document.title + ' ' + document.body?.innerText") or ""
        return [word for word in PRIVATE if word in shown]


def check(tab, cookies):
    for name, value in (cookie.split("=") for cookie in cookies):
        tab.ask("Network.setCookie", name=name, value=value, url=URL)

    for path in SCREENS:
        tab.visit(path, lost=[])
        wait_for(f"{path} to show its work", tab.private_words)
        tab.visit(path, lost=["*.js"])
        assert not (shown := tab.private_words()), f"with no script, {path} shows {shown}"


browser = os.environ.get("CHROME") or shutil.which("chromium") or shutil.which("google-chrome")
if not browser:
    open(os.environ["SKIP_FILE"], "w").write("It needs Chromium.")
    sys.exit(0)

server = running(SMTP="log", SITE_URL=URL, MAIL_FROM="app@example.com")
with server as log, tempfile.TemporaryDirectory(ignore_cleanup_errors=True) as folder:
    chromium = subprocess.Popen(
        ["sh", "-c", 'exec "$@" 3<&0 4>&1 >/dev/null 2>&1', "sh", browser, "--headless",
         "--no-sandbox", "--remote-debugging-pipe", f"--user-data-dir={folder}/profile"],
        stdin=subprocess.PIPE, stdout=subprocess.PIPE,
    )
    try:
        check(Tab(chromium), child_with_dragon(log))
    finally:
        chromium.terminate()
        chromium.wait()
