"""Starts the built server for a script, and calls it."""
import contextlib
import http.client
import json
import math
import os
import socket
import subprocess
import threading
import time
from concurrent.futures import ThreadPoolExecutor

WHIP = "the-whips-token-for-tests"


class Server:
    def __init__(self, port):
        self.port = port

    def call(self, method, path, body=None, token=WHIP):
        """Returns the reply's status and its JSON body."""
        headers = {"Content-Type": "application/json", "Authorization": f"Bearer {token}"}
        with contextlib.closing(http.client.HTTPConnection("127.0.0.1", self.port, timeout=120)) as link:
            link.request(method, path, None if body is None else json.dumps(body), headers)
            reply = link.getresponse()
            return reply.status, json.loads(reply.read() or "null")

    def ok(self, method, path, body=None, token=WHIP):
        status, reply = self.call(method, path, body, token)
        assert status < 300, (method, path, status, reply)
        return reply

    def add(self, path, **fields):
        return self.ok("POST", path, fields)["id"]

    def draft_of(self, moves):
        """Returns a new draft, whose revision is 1."""
        draft = self.add("/drafts", title="A plan")
        self.ok("POST", f"/drafts/{draft}/moves", {"moves": moves})
        return draft


@contextlib.contextmanager
def running(port_offset=0):
    port = int(os.environ["PORT"]) + port_offset
    settings = {**os.environ, "PORT": str(port), "ADMIN_TOKEN": WHIP}
    with open(f"server-{port}.log", "w") as log:
        process = subprocess.Popen([os.environ["PROGRAM"]], env=settings, stderr=log)
    try:
        while not is_listening(port):
            assert process.poll() is None, "the server didn't start"
            time.sleep(0.05)
        yield Server(port)
    except BaseException:
        print("".join(open(f"server-{port}.log").readlines()[-20:]))
        raise
    finally:
        process.terminate()
        process.wait()


def is_listening(port):
    with socket.socket() as probe:
        return probe.connect_ex(("127.0.0.1", port)) == 0


@contextlib.contextmanager
def timing(label, limit=math.inf):
    """Prints how long the block took, which has to be under `limit` seconds."""
    start = time.monotonic()
    yield
    seconds = time.monotonic() - start
    print(f"{label}: {seconds:.1f} s", flush=True)
    assert seconds < limit, (label, seconds)


@contextlib.contextmanager
def meanwhile(*writes):
    """Repeats each write twice a second until the block ends, and passes it a count."""
    is_over = threading.Event()

    def repeat(write):
        count = 0
        while not is_over.wait(0.5):
            status, reply = write(count)
            assert status < 300 or reply.get("code") == "overtaken", (status, reply)
            count += 1

    with ThreadPoolExecutor(len(writes)) as pool:
        writers = [pool.submit(repeat, write) for write in writes]
        try:
            yield
        finally:
            is_over.set()
        for writer in writers:
            writer.result()


def appoint(member, committee, kind="member"):
    return {"action": "appoint", "member_id": member, "committee_id": committee, "kind": kind}


def release(member, **fields):
    return {"action": "release", "member_id": member, **fields}
