"""Starts the built program in the current folder, and calls it. The scripts here share this."""
import json
import os
import pathlib
import re
import subprocess
import urllib.error
import urllib.request


class Server:
    def __init__(self, **settings):
        self.settings = os.environ | settings

    def __enter__(self):
        self.start()
        return self

    def __exit__(self, failure, *_):
        self.process.terminate()
        status = self.process.wait(60)
        assert failure or status == 0, "the server didn't stop cleanly"

    def start(self):
        self.process = subprocess.Popen([os.environ["PROGRAM"]], env=self.settings, stdout=subprocess.PIPE)
        assert self.process.stdout.readline(), "the server didn't start"

    def crash_and_restart(self):
        self.process.kill()
        self.process.wait()
        self.start()


class Member:
    def __init__(self, name):
        self.headers = {}
        token = self.call("POST", "/join", {"name": name, "password": "a long password"})["token"]
        self.headers = {"Authorization": "Bearer " + token}

    def open(self, method, path, body=None, headers={}):
        """Returns the response, whatever its status."""
        if isinstance(body, dict):
            body = json.dumps(body, separators=(",", ":")).encode()
            headers = {"Content-Type": "application/json"}
        request = urllib.request.Request(os.environ["URL"] + path, body, self.headers | headers, method=method)
        try:
            return urllib.request.build_opener(urllib.request.ProxyHandler({})).open(request)
        except urllib.error.HTTPError as refusal:
            return refusal

    def call(self, method, path, body=None, status=200):
        return read_json(self.open(method, path, body), [status])

    def upload(self, contents, size=None, statuses=(200, 201)):
        """Returns the digest. To stream a file, give its chunks as `contents`, with its size if that's known."""
        headers = {} if size is None else {"Content-Length": str(size)}
        stored = read_json(self.open("POST", "/files", contents, headers), statuses)
        assert size is None or stored["size"] == size, stored
        return stored["sha256"]

    def record(self, steps):
        return self.call("POST", "/runs", {"title": "a run", "steps": steps}, 201)["id"]

    def compare(self, original, reproduction, **options):
        return self.call("POST", "/compare", {"original": original, "reproduction": reproduction, **options})


def read_json(response, statuses):
    reply = response.read()
    assert response.status in statuses, (response.url, response.status, reply[:300])
    return json.loads(reply) if reply else None


def readme_blocks(heading):
    """Returns the fenced blocks in one section of README.md."""
    readme = (pathlib.Path(__file__).parent.parent / "README.md").read_text(encoding="utf-8")
    section = readme.split(f"## {heading}\n")[1].split("\n## ")[0]
    return re.findall(r"```\w+\n(.*?)```", section, re.S)
