"""Starts the built server, and calls it as the page would. The scripts share this."""
import contextlib, http.client, json, os, subprocess, time, uuid

PASSWORD = "a-long-password"


class Person:
    def __init__(self):
        self.cookie = ""

    def call(self, export, **arguments):
        headers = {"content-type": "application/json", "origin": os.environ["URL"].rstrip("/"),
                   "cookie": self.cookie, "idempotency-key": str(uuid.uuid4())}
        with contextlib.closing(connect()) as connection:
            connection.request("POST", f"/_calls/{export}", json.dumps(arguments), headers)
            reply = connection.getresponse()
            body = reply.read()
        assert reply.status < 300, (export, reply.status, body)
        self.cookie = (reply.getheader("set-cookie") or self.cookie).split(";")[0]
        return json.loads(body or "null")


def connect():
    connection = http.client.HTTPConnection("127.0.0.1", int(os.environ["PORT"]), timeout=60)
    connection.connect()
    return connection


def wait_for(attempt):
    for _ in range(600):
        with contextlib.suppress(ConnectionError):
            if result := attempt():
                return result
        time.sleep(0.1)
    raise TimeoutError


@contextlib.contextmanager
def server():
    settings = {"ADMIN_EMAIL": "hala@example.com", "ADMIN_PASSWORD": PASSWORD, "SMTP": "log"}
    with open("server.log", "w") as log:
        process = subprocess.Popen([os.environ["PROGRAM"]], env=os.environ | settings, stdout=log, stderr=log)
    try:
        wait_for(connect).close()
        yield
    finally:
        process.kill()
        process.wait()
