"""What the scripts share: starting the built server, and calling it as the page does."""
import contextlib
import http.cookiejar
import json
import os
import re
import subprocess
import time
import urllib.error
import urllib.request

URL, PASSWORD = os.environ["URL"].rstrip("/"), "a-long-test-password"


class Refused(Exception):
    pass


class Forbidden(Exception):
    pass


class Client:
    def __init__(self):
        cookies = urllib.request.HTTPCookieProcessor(http.cookiejar.CookieJar())
        self.opener = urllib.request.build_opener(cookies, urllib.request.ProxyHandler({}))

    def call(self, export, **arguments):
        headers = {"Content-Type": "application/json", "Origin": URL}
        body = json.dumps(arguments).encode()
        try:
            reply = self.opener.open(urllib.request.Request(f"{URL}/_calls/{export}", body, headers), timeout=60)
        except urllib.error.HTTPError as error:
            if error.code == 403:
                raise Forbidden(json.load(error)["message"])
            assert error.code in (400, 409), (export, error.code, error.read())
            raise Refused(json.load(error)["message"])
        return json.loads(reply.read() or "null")


def seconds_for(client, export, **arguments):
    """The best of three tries, since other tests share the machine."""
    times = []
    for _ in range(3):
        start = time.monotonic()
        client.call(export, **arguments)
        times.append(time.monotonic() - start)
    return min(times)


def wait_for(find):
    for _ in range(600):
        if found := find():
            return found
        time.sleep(0.1)
    raise TimeoutError


def signed_in(name):
    client = Client()
    try:
        client.call("account/sign_in", email=f"{name}@example.com", password=PASSWORD)
    except urllib.error.URLError:
        return None  # The server hasn't started yet.
    return client


def invited(admin, name, role):
    """With SMTP=log, the server prints each invitation."""
    def codes():
        with open("server.log") as log:
            return re.findall(r"/reset#([\w.-]+)[^\w.-]", log.read())

    already = len(codes())
    admin.call("people/invite", name=name, email=f"{name}@example.com", role=role)
    Client().call("reset/set_password", code=wait_for(lambda: codes()[already:])[0], password=PASSWORD)
    return signed_in(name)


@contextlib.contextmanager
def server(**more):
    settings = dict(os.environ, SMTP="log", ADMIN_EMAIL="admin@example.com", ADMIN_PASSWORD=PASSWORD, **more)
    with open("server.log", "w") as output:
        process = subprocess.Popen([os.environ["PROGRAM"]], env=settings, stdout=output, stderr=output)
    try:
        yield
    finally:
        process.terminate()
        process.wait()
