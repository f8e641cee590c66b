#!/usr/bin/env python3
"""Follows "Putting it online" in a fresh clone, through to a restored backup. It takes its commands
from README.md, and the server's settings from the Dockerfile, but doesn't run Docker."""
import os
import pathlib
import re
import shutil
import socket
import subprocess
import sys
import tempfile

PROJECT = pathlib.Path(__file__).resolve().parent.parent
sys.path.insert(0, str(PROJECT / "test"))
from client import PASSWORD, signed_in, wait_for


def free_port():
    with socket.create_server(("127.0.0.1", 0)) as listener:
        return listener.getsockname()[1]


class Server:
    """Runs out/main, and calls it as Ann."""

    def __init__(self, **settings):
        self.port = free_port()
        image = re.search(r"^ENV (.*)", (PROJECT / "Dockerfile").read_text(), re.M)[1]
        self.settings = dict(pair.split("=") for pair in image.split()) | settings
        self.settings |= {"HOST": "127.0.0.1", "PORT": str(self.port), "STET_BEHIND_PROXY": "none"}

    def __enter__(self):
        self.process = subprocess.Popen(["out/main"], env=self.settings)
        return self

    def __exit__(self, *_):
        self.process.terminate()
        self.process.wait()

    def sign_in(self):
        self.ann = wait_for(lambda: signed_in(self.port, "ann"))

    def report(self, kind_id, hours):
        day = self.ann.call("community/today")
        self.ann.call("reports/add", entry={"kind_id": kind_id, "day": day, "hours": hours})

    def bars(self):
        chart = self.ann.call("coverage/chart")
        return {it["details"]["name"]: sum(it["bar"]["hours"].values()) for it in chart["work"]}


def main():
    subprocess.run(["git", "clone", "-q", PROJECT, "clone"], check=True)
    steps = pathlib.Path("clone/README.md").read_text().split("## Putting it online")[1]
    release, back_up, restore = re.findall(r"^ {4,}(\S.*)", steps, re.M)
    subprocess.run(release.split(), cwd="clone", check=True)
    assert os.path.exists("clone/Dockerfile")
    shutil.move("clone/out", "out")
    shutil.rmtree("clone")

    with Server(DATA="FOLDER", ADMIN_EMAIL="ann@example.com", ADMIN_PASSWORD=PASSWORD) as server:
        server.sign_in()
        cooking = server.ann.call("kinds/add", details={"name": "Cooking"})
        server.report(cooking, 3)
        subprocess.run(back_up.split(), check=True)
        server.report(cooking, 2)
        assert server.bars() == {"Cooking": 5}

    shutil.rmtree("FOLDER")
    subprocess.run(restore.split(), check=True)
    with Server(DATA="NEW_FOLDER", DATA_THERE="1") as server:
        server.sign_in()
        assert server.bars() == {"Cooking": 3}

    print("The backup was restored.")


with tempfile.TemporaryDirectory() as folder:
    os.chdir(folder)
    main()
