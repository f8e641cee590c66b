"""Calls a built server as its page would, for the scripts here and in slow/. This has no #! line, so
`stet test --scripts` doesn't run it."""
import http.client
import json
import time

PASSWORD = "a-password-for-a-test"


class Client:
    def __init__(self, port):
        self.port, self.cookie = port, ""

    def call(self, export, **arguments):
        connection = http.client.HTTPConnection("127.0.0.1", self.port, timeout=60)
        headers = {"content-type": "application/json", "cookie": self.cookie}
        connection.request("POST", f"/_calls/{export}", json.dumps(arguments), headers)
        reply = connection.getresponse()
        body = reply.read()
        connection.close()
        assert reply.status == 200, (export, reply.status, body)
        self.cookie = reply.getheader("set-cookie", self.cookie).split(";")[0]
        return json.loads(body)


def signed_in(port, name):
    client = Client(port)
    client.call("account/sign_in", email=f"{name}@example.com", password=PASSWORD)
    return client


def wait_for(attempt):
    """Tries again while the server isn't listening, or a list is still too short."""
    for _ in range(600):
        try:
            return attempt()
        except (ConnectionError, IndexError):
            time.sleep(0.1)
    raise TimeoutError("the server didn't get there in a minute")
