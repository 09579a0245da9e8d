"""What the scripts in test/ and slow/ share. This is the only file here that isn't a test.

A script starts in an empty folder, with PROGRAM set to the built server and PORT to a free port.
"""
import itertools
import json
import os
import secrets
import socket
import subprocess
import threading
import time
from concurrent.futures import ThreadPoolExecutor
from contextlib import contextmanager

PORT = int(os.environ["PORT"])
TOKEN = secrets.token_hex(16)
TOKENS = {"TOKENS": f"test:{TOKEN}"}

numbers = itertools.count()  # for names that haven't been used yet


# ## The server and its clients

def server_command(data="data", port=PORT):
    return [os.environ["PROGRAM"], "--listen", f"127.0.0.1:{port}", "--data", data]


@contextmanager
def running_server(data="data", **settings):
    """Kills the server at the end, so the next one on this folder has only what was saved."""
    server = subprocess.Popen(server_command(data), env={**os.environ, **TOKENS, **settings}, stdout=subprocess.PIPE)
    try:
        assert server.stdout.readline().startswith(b"listening on")
        yield server
    finally:
        server.kill()
        server.wait()


def outcome(reply):
    """An error's code, or else the kind of reply."""
    return reply.get("code", reply["reply"])


def put_request(name, videos):
    return {"op": "put_list", "list": name, "videos": videos}


def open_request(lists, shares=itertools.repeat(1), rules=(), viewer=None):
    """Without a `viewer`, it's for a new one."""
    sources = [{"list": name, "share": share} for name, share in zip(lists, shares)]
    return {"op": "open", "viewer": viewer or longest(f"v{next(numbers)}"), "sources": sources, "rules": rules}


def page_request(session, cursor, size):
    return {"op": "page", "session": session, "cursor": cursor, "size": size}


class Client:
    """A connection. `send` and `ask` return any reply, and the rest require success."""

    def __init__(self, signs_in=True):
        self.socket = socket.create_connection(("127.0.0.1", PORT), timeout=60)
        self.replies = self.socket.makefile("rb")
        self.slowest = {}
        if signs_in:
            self.call("sign_in", token=TOKEN)

    def disconnect(self):
        self.replies.close()
        self.socket.close()

    def send(self, line):
        self.socket.sendall(line.encode() + b"\n")
        return json.loads(self.replies.readline())

    def ask(self, request):
        return self.send(json.dumps(request))

    def call(self, op, **fields):
        start = time.monotonic()
        reply = self.ask({"op": op, **fields})
        self.slowest[op] = max(self.slowest.get(op, 0), round(time.monotonic() - start, 3))
        assert reply["reply"] != "error", (op, reply)
        return reply

    def open(self, lists, **options):
        return self.call(**open_request(lists, **options))["session"]

    def ids_at(self, session, cursor, size):
        return ids_in(self.call("page", session=session, cursor=cursor, size=size))

    def read_all(self, session, size):
        """Returns the ids of the whole feed, and why it ended."""
        ids = []
        while True:
            page = self.call("page", session=session, cursor=len(ids), size=size)
            ids += ids_in(page)
            if "end" in page:
                return ids, page["end"]["reason"]

    def read_and_commit(self, session, count):
        for cursor in range(0, count, 100):
            self.call("commit", session=session, videos=self.ids_at(session, cursor, 100))


def ids_in(page):
    return [item["video"]["id"] for item in page["items"]]


def together(requests):
    """Sends each on a connection of its own, all at once, and returns the replies."""
    lines = [json.dumps(request, separators=(",", ":")) for request in requests]
    clients = [Client() for _ in lines]
    start = threading.Barrier(len(lines))

    def send(client, line):
        start.wait()
        reply = client.send(line)
        client.disconnect()
        return reply

    with ThreadPoolExecutor(len(lines)) as pool:
        return list(pool.map(send, clients, lines))


# ## The largest lists and sessions

LARGE = [f"l{n}" for n in range(8)]  # A session on all of these lists is as large as one can be.

RISING_SHARES = range(1, 9)

# Every video breaks these, so each position has to weigh all of the candidates.
SLOWEST_RULES = [
    {"name": f"r{n}", "per": ["creator", "topic"][n % 2], "max": 1, "window": 1000, "optional": True}
    for n in range(8)
]

# With al hidden, b2 is served first, so an unhide has to save the whole plan again without a1.
TWO_EPISODES = [
    {"id": "a1", "creator": "al", "episode": {"series": "s", "number": 1}},
    {"id": "b2", "creator": "bo", "episode": {"series": "s", "number": 2}},
]


def longest(name):
    return str(name).rjust(64, "x")


def longest_videos(count, first=0):
    """Their ids are numbered from `first`, and each is in a series of its own."""
    return [
        {
            "id": longest(n),
            "creator": longest(n % 3),
            "topic": longest(n % 2),
            "episode": {"series": longest(n), "number": 1},
        }
        for n in range(first, first + count)
    ]


def put_large_lists(client, lists=LARGE, first=0, top=()):
    """Gives each list 2,000 videos of its own, numbered from `first`. `top` replaces the best of each."""
    for n, name in enumerate(lists):
        videos = longest_videos(2000, first + n * 2000)
        client.call("put_list", list=name, videos=[*top, *videos[len(top):]])


# ## Ways to use up memory

def open_until_refused(client, lists, **options):
    sessions = []
    while "session" in (reply := client.ask(open_request(lists, **options))):
        sessions.append(reply["session"])
        assert len(sessions) < 5000
    assert outcome(reply) == "try_later", reply
    return sessions


def nearly_fill_with_large_sessions(client):
    """Fills a server of 300M that has the LARGE lists, closes two sessions, and returns the rest."""
    sessions = open_until_refused(client, LARGE)
    assert len(sessions) >= 20, len(sessions)
    for _ in range(2):
        client.call("close", session=sessions.pop())
    return sessions


def fill_with_small_sessions(client):
    """Fills the server with sessions of 1,000 videos, and returns them."""
    videos = [{"id": longest(n), "creator": longest(n % 3), "topic": longest(n % 2)} for n in range(1000)]
    client.call("put_list", list="all", videos=videos)
    return open_until_refused(client, ["all"])


def hide_until_refused(client, sessions):
    """Hides new names in the sessions in turn, and returns how many."""
    for count, session in enumerate(itertools.cycle(sessions)):
        reply = client.ask({"op": "hide", "session": session, "creator": longest(f"h{next(numbers)}")})
        if outcome(reply) != "ok":
            assert outcome(reply) == "try_later", reply
            return count


def burst_of_opens(lists=LARGE[:1], count=300):
    replies = together([open_request(lists) for _ in range(count)])
    assert {outcome(reply) for reply in replies} <= {"opened", "try_later"}
