# Starts the built server and calls it, for the scripts in this folder.
import contextlib, json, os, subprocess, tempfile, time, urllib.error, urllib.request

URL = os.environ["URL"]
MAIL_SETTINGS = ["SMTP", "SMTP_LOGIN", "MAIL_FROM", "SITE_URL"]


def wait_for(what, find):
    deadline = time.monotonic() + 60
    while not (found := find()):
        assert time.monotonic() < deadline, f"gave up waiting for {what}"
        time.sleep(0.1)
    return found


# Runs it with an admin, and with just the mail settings that are given. Yields its log's path.
@contextlib.contextmanager
def running(**mail_settings):
    with tempfile.TemporaryDirectory() as folder, open(f"{folder}/log", "w") as log:
        settings = {name: value for name, value in os.environ.items() if name not in MAIL_SETTINGS}
        settings.update(
            mail_settings, DATA=f"{folder}/data", ADMIN_EMAIL="admin@example.com",
            ADMIN_PASSWORD="a-password",
        )
        server = subprocess.Popen([os.environ["PROGRAM"]], env=settings, stdout=log, stderr=log)
        try:
            wait_for("the server", lambda: "listening on" in open(log.name).read())
            yield log.name
        finally:
            server.terminate()
            server.wait()


def call(path, cookies=(), **arguments):
    headers = {"content-type": "application/json", "origin": URL, "cookie": "; ".join(cookies)}
    headers["idempotency-key"] = os.urandom(8).hex()
    request = urllib.request.Request(f"{URL}/_calls/{path}", json.dumps(arguments).encode(), headers)
    return urllib.request.urlopen(request, timeout=60)


# Returns the message that the call is refused with, or None if it's answered.
def refusal(path, cookies=(), **arguments):
    try:
        call(path, cookies, **arguments)
    except urllib.error.HTTPError as error:
        return json.load(error)["message"]


# Returns the sign-in's cookies.
def sign_in(email):
    reply = call("account/sign_in", email=email, password="a-password")
    return [cookie.split(";")[0] for cookie in reply.headers.get_all("set-cookie")]
