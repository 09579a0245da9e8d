"""Ways to use up the built server's memory, for the scripts that test what it does then."""
import itertools
import json
import threading
from concurrent.futures import ThreadPoolExecutor

from run import Client, longest, longest_video

LARGE = [f"l{n}" for n in range(8)]
OK = {"reply": "ok"}

numbers = itertools.count()


def outcome(reply):
    return reply.get("code", reply["reply"])


def ask(client, request):
    return client.send(json.dumps(request))


def put_request(name, videos):
    return {"op": "put_list", "list": name, "videos": videos}


def put_large_lists(client, first_videos=()):
    """Saves 8 lists of 2,000 of the longest videos, each beginning with `first_videos` instead."""
    for n, name in enumerate(LARGE):
        videos = [*first_videos, *(longest_video(n * 2000 + i) for i in range(len(first_videos), 2000))]
        assert ask(client, put_request(name, videos)) == OK


# With al hidden, b2 is served first, so an unhide has to save the whole plan again without a1.
TWO_EPISODES = [
    {"id": "a1", "creator": "al", "episode": {"series": "s", "number": 1}},
    {"id": "b2", "creator": "bo", "episode": {"series": "s", "number": 2}},
]


def open_request(lists):
    """Each is for a viewer of its own."""
    sources = [{"list": name, "share": 1} for name in lists]
    return {"op": "open", "viewer": longest(f"v{next(numbers)}"), "sources": sources}


def open_until_refused(client, lists):
    sessions = []
    while "session" in (reply := ask(client, open_request(lists))):
        sessions.append(reply["session"])
        assert len(sessions) < 5000
    assert outcome(reply) == "try_later", reply
    return sessions


def fill(client):
    """Fills a server of 300M with large sessions, less two, and returns them."""
    sessions = open_until_refused(client, LARGE)
    assert len(sessions) >= 20, len(sessions)
    for _ in range(2):
        client.call("close", session=sessions.pop())
    return sessions


def hide_until_refused(client, sessions):
    """Hides new names in the sessions in turn, and returns how many."""
    for count, session in enumerate(itertools.cycle(sessions)):
        reply = ask(client, {"op": "hide", "session": session, "creator": longest(f"h{next(numbers)}")})
        if reply != OK:
            assert outcome(reply) == "try_later", reply
            return count


def together(requests):
    """Sends each on a connection of its own, all at once, and returns the replies."""
    lines = [json.dumps(request, separators=(",", ":")) for request in requests]
    clients = [Client() for _ in lines]
    start = threading.Barrier(len(lines))

    def send(client, line):
        with client.socket, client.replies:
            start.wait()
            return client.send(line)

    with ThreadPoolExecutor(len(lines)) as pool:
        return list(pool.map(send, clients, lines))


def burst():
    replies = together([open_request(LARGE[:1]) for _ in range(300)])
    assert {outcome(reply) for reply in replies} <= {"opened", "try_later"}


def ids_at(client, session, cursor, size):
    items = client.call("page", session=session, cursor=cursor, size=size)["items"]
    return [item["video"]["id"] for item in items]


def read_and_commit(client, session, count):
    for cursor in range(0, count, 100):
        client.call("commit", session=session, videos=ids_at(client, session, cursor, 100))


def open_small_sessions(client):
    """Fills the server with sessions of 1,000 videos, and returns them."""
    videos = [{"id": longest(n), "creator": longest(n % 3), "topic": longest(n % 2)} for n in range(1000)]
    client.call("put_list", list="all", videos=videos)
    return open_until_refused(client, ["all"])
