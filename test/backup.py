#!/usr/bin/env python3
"""Runs README.md's own commands to back up a busy server and to restore it, and checks that nothing is lost."""
import hashlib
import http.client
import itertools
import os
import shutil
import subprocess
import tempfile
import threading
import time
from concurrent.futures import ThreadPoolExecutor

from harness import Member, Server, readme_blocks

BACK_UP, RESTORE = readme_blocks("Backing up")


def record_a_run(member, kept):
    digest = member.upload(os.urandom(20_000), statuses=[201])
    kept.append(f"/files/{digest}")
    kept.append("/runs/" + member.record([{"name": "a", "outputs": {"x": digest}}]))


def upload_and_delete(member, _):
    member.call("DELETE", "/files/" + member.upload(os.urandom(20_000), statuses=[201]), status=204)


def upload_slowly(member, kept):
    """Keeps the server at work for a while after it's been told to stop."""
    def chunks():
        for _ in range(20):
            time.sleep(0.1)
            yield os.urandom(20_000)

    kept.append("/files/" + member.upload(chunks(), statuses=[201]))


def repeat(work, member, kept, has_begun, is_over):
    while not is_over.is_set():
        try:
            work(member, kept)
        except (OSError, http.client.HTTPException, AssertionError):
            if has_begun.is_set():
                return  # A server that's stopping refuses new requests, and cuts off slow ones.
            raise


def list_all(member, kind):
    found, start = [], ""
    while start is not None:
        page = member.call("GET", f"/{kind}?from={start}")
        found += page[kind]
        start = page["next"]
    return found


def check_backup(works, is_linked):
    os.makedirs("live/data")
    settings = {"DATA": "live/data"}
    if is_linked:
        settings["MORE_DATA"] = os.path.abspath("live/disk")
        os.mkdir("live/disk")
        os.symlink(settings["MORE_DATA"], "live/data/files")

    has_begun, is_over, kept = threading.Event(), threading.Event(), []
    with Server(**settings) as server, ThreadPoolExecutor(len(works)) as pool:
        # The commands see that the server has exited only once its parent has waited for it.
        threading.Thread(target=server.process.wait, daemon=True).start()
        member = Member("ann")
        workers = [pool.submit(repeat, work, member, kept, has_begun, is_over) for work in works]
        try:
            while len(kept) < 200 and not any(worker.done() for worker in workers):
                time.sleep(0.05)
            acknowledged = list(kept)
            has_begun.set()
            backup = subprocess.run(BACK_UP, shell=True, env=server.settings | {"pid": str(server.process.pid)})
        finally:
            is_over.set()
        for worker in workers:
            worker.result()

    shutil.rmtree("live")
    subprocess.run(RESTORE, shell=True, check=True)
    with Server(DATA="restored"):
        files = [f"/files/{file['sha256']}" for file in list_all(member, "files")]
        runs = [f"/runs/{run['id']}" for run in list_all(member, "runs")]
        assert set(acknowledged) <= set(files + runs), "something that was acknowledged is missing"
        for path in files:
            assert path.endswith(hashlib.file_digest(member.open("GET", path), "sha256").hexdigest()), f"{path} is lost"
    backup.check_returncode()


top = os.getcwd()
for is_linked, others in itertools.product((True, False), ([], [upload_and_delete, upload_slowly])):
    os.chdir(tempfile.mkdtemp(dir=top))
    check_backup([record_a_run] * 6 + others, is_linked)
