#!/usr/bin/env python3
"""Runs the built server on real sockets: the largest requests, many clients, a kill and low memory.

The test runner sets PROGRAM and PORT, and starts this in an empty folder.
"""
import json
import os
import secrets
import socket
import subprocess
import time
from concurrent.futures import ThreadPoolExecutor
from contextlib import contextmanager

PORT = int(os.environ["PORT"])
TOKEN = secrets.token_hex(16)


@contextmanager
def running_server(data="data", **settings):
    server = subprocess.Popen(
        [os.environ["PROGRAM"], "--listen", f"127.0.0.1:{PORT}", "--data", data],
        env={**os.environ, "TOKENS": f"test:{TOKEN}", **settings},
        stdout=subprocess.PIPE,
    )
    try:
        assert server.stdout.readline().startswith(b"listening on")
        yield server
    finally:
        server.kill()
        server.wait()


class Client:
    def __init__(self):
        self.socket = socket.create_connection(("127.0.0.1", PORT), timeout=60)
        self.replies = self.socket.makefile("rb")
        self.slowest = {}
        self.call("sign_in", token=TOKEN)

    def send(self, line):
        self.socket.sendall(line.encode() + b"\n")
        return json.loads(self.replies.readline())

    def call(self, op, **fields):
        start = time.monotonic()
        reply = self.send(json.dumps({"op": op, **fields}))
        self.slowest[op] = max(self.slowest.get(op, 0), round(time.monotonic() - start, 3))
        assert reply["reply"] != "error", (op, reply)
        return reply

    def open(self, viewer, lists, rules=()):
        sources = [{"list": name, "share": n + 1} for n, name in enumerate(lists)]
        return self.call("open", viewer=viewer, sources=sources, rules=rules)["session"]

    def read_all(self, session, size):
        """Returns the ids of the whole feed, and why it ended."""
        ids = []
        while True:
            page = self.call("page", session=session, cursor=len(ids), size=size)
            ids += [item["video"]["id"] for item in page["items"]]
            if "end" in page:
                return ids, page["end"]["reason"]


def longest(name):
    return str(name).rjust(64, "x")


def longest_video(n):
    episode = {"series": longest(n), "number": 1}
    return {"id": longest(n), "creator": longest(n % 3), "topic": longest(n % 2), "episode": episode}


def put_largest_lists(client, first=0):
    """Saves 8 lists, with 16,000 videos that are numbered from `first`, and returns their names."""
    lists = [f"large{n}" for n in range(8)]
    for n, name in enumerate(lists):
        client.call("put_list", list=name, videos=[longest_video(first + n * 2000 + i) for i in range(2000)])
    return lists


# Every video breaks these, so each position has to weigh all of the candidates.
SLOWEST_RULES = [
    {"name": f"r{n}", "per": ["creator", "topic"][n % 2], "max": 1, "window": 1000, "optional": True}
    for n in range(8)
]


def largest_session():
    client = Client()
    session = client.open("large", put_largest_lists(client), SLOWEST_RULES)
    for cursor in range(0, 300, 100):
        items = client.call("page", session=session, cursor=cursor, size=100)["items"]
        assert len(items) == 100
    assert len(items[-1]["relaxed"]) == 8
    assert client.call("refresh", session=session) == {"reply": "refreshed", "position": 300, "left": 15_700}
    client.call("hide", session=session, creator=longest(2))
    client.call("unhide", session=session, creator=longest(2))
    assert client.call("page", session=session, cursor=200, size=100)["items"] == items
    client.call("close", session=session)
    print("slowest requests, in seconds:", client.slowest)


def longest_lines():
    client = Client()
    name = "\x01" * 64  # JSON writes each of these as six bytes.
    video = {"id": name, "creator": name, "topic": name, "episode": {"series": name, "number": 2**56}}
    client.call("put_list", list=name, videos=[video] * 2000)
    too_many = {"op": "put_list", "list": name, "videos": [video] * 2001}
    assert client.send(json.dumps(too_many))["code"] == "bad_request"
    many_names = {"op": "commit", "session": "s", "videos": ["a"] * 1_000_000}
    assert client.send(json.dumps(many_names, separators=(",", ":")))["reply"] == "error"
    assert client.send("[" + "0," * 2_000_000 + "0]")["code"] == "bad_request"
    assert client.send(" " * (4 * 2**20 + 1))["code"] == "too_long"


def fill_memory():
    """Opens the largest sessions until one is refused. Those that are open have to go on working."""
    client = Client()
    sources = [{"list": f"large{n}", "share": 1} for n in range(8)]
    request = json.dumps({"op": "open", "viewer": "greedy", "sources": sources})
    sessions = []
    while (reply := client.send(request))["reply"] == "opened":
        sessions.append(reply["session"])
        assert len(sessions) < 100
    assert reply["code"] == "try_later"
    assert client.send(json.dumps({"op": "refresh", "session": sessions[0]}))["code"] == "try_later"
    client.call("page", session=sessions[0], cursor=0, size=100)
    client.call("hide", session=sessions[0], creator=longest(1))
    client.call("commit", session=sessions[0], videos=[longest(0)])
    for session in sessions:
        client.call("close", session=session)
    assert client.send(request)["reply"] == "opened"


def unhide_when_full():
    """Each unhide leaves out a skipped episode, so it saves the largest plan again with memory full."""
    client = Client()
    creators = ["skipped1", "skipped2"]
    videos = [{"id": name, "creator": name, "episode": {"series": "s", "number": 1}} for name in creators]
    videos.append({"id": "second", "creator": "other", "episode": {"series": "s", "number": 2}})
    videos.append({"id": "third", "creator": creators[0], "episode": {"series": "s", "number": 3}})
    videos += [longest_video(n) for n in range(len(videos), 2000)]
    client.call("put_list", list="series", videos=videos)
    sources = [{"list": "series", "share": 1000}] + [{"list": f"large{n}", "share": 1} for n in range(1, 8)]
    request = json.dumps({"op": "open", "viewer": "fickle", "sources": sources})
    sessions = []
    while (reply := client.send(request))["reply"] == "opened":
        sessions.append(reply["session"])
        assert len(sessions) < 100
    assert reply["code"] == "try_later" and sessions

    def id_at(session, cursor):
        return client.call("page", session=session, cursor=cursor, size=1)["items"][0]["video"]["id"]

    for session in sessions:
        for creator in creators:
            client.call("hide", session=session, creator=creator)
        assert id_at(session, 0) == "second"
        for creator in creators:
            client.call("unhide", session=session, creator=creator)
        assert id_at(session, 1) == "third"
    for session in sessions:
        client.call("close", session=session)


def refresh_often():
    """Over all of its refreshes, the session pins more than would fit in memory."""
    client = Client()
    client.call("put_list", list="fresh", videos=[])
    session = client.open("endless", ["fresh"])
    for n in range(300):
        client.call("put_list", list="fresh", videos=[longest_video(n * 2000 + i) for i in range(2000)])
        assert client.call("refresh", session=session) == {"reply": "refreshed", "position": n, "left": 2000}
        client.call("page", session=session, cursor=n, size=1)
    client.call("close", session=session)
    client.call("remove_list", list="fresh")


def read_on_when_full():
    """Opens sessions until one is refused, and reads them all to the end. A long one still works."""
    client = Client()
    lists = [f"long{n}" for n in range(3)]
    for n, name in enumerate(lists):
        client.call("put_list", list=name, videos=[longest_video(n * 2000 + i) for i in range(2000)])
    long_session = client.open("patient", lists)
    long_feed = client.read_all(long_session, 100)

    client.call("put_list", list="short", videos=[longest_video(n) for n in range(500)])
    request = {"op": "open", "sources": [{"list": "short", "share": 1}]}
    sessions = []
    while "session" in (reply := client.send(json.dumps({**request, "viewer": f"v{len(sessions)}"}))):
        sessions.append(reply["session"])
        assert len(sessions) < 1000
    assert reply["code"] == "try_later" and len(sessions) > 100
    for session in sessions:
        assert len(client.read_all(session, 100)[0]) == 500
        client.call("hide", session=session, creator=longest(1))

    assert client.read_all(long_session, 100) == long_feed
    client.call("commit", session=long_session, videos=long_feed[0][:100])
    client.call("close", session=long_session)


def watch_half(viewer):
    """Reads a whole feed, in pages whose size depends on the viewer, and commits every other video."""
    client = Client()
    gap = {"name": "gap", "per": "creator", "max": 1, "window": 3}
    session = client.open(f"viewer{viewer}", ["odd", "even"], [gap])
    ids, reason = client.read_all(session, 5 + viewer)
    assert reason == "exhausted" and len(set(ids)) == len(ids) == 200
    client.call("commit", session=session, videos=ids[::2])
    return session, ids


def main():
    with running_server():
        largest_session()
        longest_lines()
        client = Client()
        videos = [{"id": f"v{n}", "creator": f"c{n % 40}"} for n in range(200)]
        client.call("put_list", list="even", videos=videos[::2])
        client.call("put_list", list="odd", videos=videos[1::2])
        with ThreadPoolExecutor(50) as pool:
            watched = list(pool.map(watch_half, range(50)))
        assert all(ids == watched[0][1] for _, ids in watched)

    # That server was killed, so this one has only what was saved.
    with running_server(STET_MEMORY="300M") as server:
        client = Client()
        for viewer, (session, ids) in enumerate(watched):
            assert client.read_all(session, 100) == (ids, "exhausted")
            rest, _ = client.read_all(client.open(f"viewer{viewer}", ["odd", "even"]), 100)
            assert sorted(rest) == sorted(ids[1::2])
        fill_memory()
        unhide_when_full()
        server.terminate()
        assert server.wait(10) == 0

    with running_server(data="small", STET_MEMORY="150M"):
        refresh_often()
        read_on_when_full()


if __name__ == "__main__":
    main()
