#!/usr/bin/env python3
"""Follows "Putting it online" in a fresh clone, through to a restored backup. It takes its commands
from README.md, and the server's settings from the Dockerfile, but doesn't run Docker."""
import http.client
import json
import os
import pathlib
import re
import shutil
import socket
import subprocess
import tempfile
import time

PROJECT = pathlib.Path(__file__).resolve().parent.parent
PASSWORD = "a-password-for-a-test"


def free_port():
    with socket.create_server(("127.0.0.1", 0)) as listener:
        return listener.getsockname()[1]


class Server:
    """Runs out/main, and calls it as Ann."""

    def __init__(self, **settings):
        self.port, self.cookie = free_port(), ""
        image = re.search(r"^ENV (.*)", (PROJECT / "Dockerfile").read_text(), re.M)[1]
        self.settings = dict(pair.split("=") for pair in image.split()) | settings
        self.settings |= {"HOST": "127.0.0.1", "PORT": str(self.port), "STET_BEHIND_PROXY": "none"}

    def __enter__(self):
        self.process = subprocess.Popen(["out/main"], env=self.settings)
        return self

    def __exit__(self, *_):
        self.process.terminate()
        self.process.wait()

    def call(self, export, **arguments):
        connection = http.client.HTTPConnection("127.0.0.1", self.port, timeout=60)
        headers = {"content-type": "application/json", "cookie": self.cookie}
        connection.request("POST", f"/_calls/{export}", json.dumps(arguments), headers)
        reply = connection.getresponse()
        body = reply.read()
        assert reply.status == 200, (export, reply.status, body)
        self.cookie = reply.getheader("set-cookie", self.cookie).split(";")[0]
        return json.loads(body)

    def sign_in(self):
        for _ in range(100):
            try:
                return self.call("account/sign_in", email="ann@example.com", password=PASSWORD)
            except ConnectionError:
                time.sleep(0.1)
        raise TimeoutError("the server didn't start")

    def report(self, kind_id, hours):
        day = self.call("community/today")
        self.call("reports/add", entry={"kind_id": kind_id, "day": day, "hours": hours})

    def bars(self):
        chart = self.call("coverage/chart")
        return {it["details"]["name"]: sum(it["bar"]["hours"].values()) for it in chart["work"]}


def main():
    subprocess.run(["git", "clone", "-q", PROJECT, "clone"], check=True)
    steps = pathlib.Path("clone/README.md").read_text().split("## Putting it online")[1]
    release, back_up, restore = re.findall(r"^ {4,}(\S.*)", steps, re.M)
    subprocess.run(release.split(), cwd="clone", check=True)
    assert os.path.exists("clone/Dockerfile")
    shutil.move("clone/out", "out")
    shutil.rmtree("clone")

    with Server(DATA="FOLDER", ADMIN_EMAIL="ann@example.com", ADMIN_PASSWORD=PASSWORD) as server:
        server.sign_in()
        cooking = server.call("kinds/add", details={"name": "Cooking"})
        server.report(cooking, 3)
        subprocess.run(back_up.split(), check=True)
        server.report(cooking, 2)
        assert server.bars() == {"Cooking": 5}

    shutil.rmtree("FOLDER")
    subprocess.run(restore.split(), check=True)
    with Server(DATA="NEW_FOLDER", DATA_THERE="1") as server:
        server.sign_in()
        assert server.bars() == {"Cooking": 3}

    print("The backup was restored.")


with tempfile.TemporaryDirectory() as folder:
    os.chdir(folder)
    main()
