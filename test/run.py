#!/usr/bin/env python3
"""Runs the built server on real sockets: the largest requests, many clients, a kill and low memory."""
import json
from concurrent.futures import ThreadPoolExecutor

from helpers import (
    LARGE, RISING_SHARES, SLOWEST_RULES, Client, longest, longest_videos, open_until_refused, outcome,
    put_large_lists, put_request, running_server,
)


def largest_session():
    client = Client()
    put_large_lists(client)
    session = client.open(LARGE, shares=RISING_SHARES, rules=SLOWEST_RULES)
    for cursor in range(0, 300, 100):
        items = client.call("page", session=session, cursor=cursor, size=100)["items"]
        assert len(items) == 100
    assert len(items[-1]["relaxed"]) == 8
    assert client.call("refresh", session=session) == {"reply": "refreshed", "position": 300, "left": 15_700}
    client.call("hide", session=session, creator=longest(2))
    client.call("unhide", session=session, creator=longest(2))
    assert client.call("page", session=session, cursor=200, size=100)["items"] == items
    client.call("close", session=session)
    print("slowest requests, in seconds:", client.slowest)


def longest_lines():
    client = Client()
    name = "\x01" * 64  # JSON writes each of these as six bytes.
    video = {"id": name, "creator": name, "topic": name, "episode": {"series": name, "number": 2**56}}
    client.call("put_list", list=name, videos=[video] * 2000)
    assert client.ask(put_request(name, [video] * 2001))["code"] == "bad_request"
    many_names = {"op": "commit", "session": "s", "videos": ["a"] * 1_000_000}
    assert client.send(json.dumps(many_names, separators=(",", ":")))["reply"] == "error"
    assert client.send("[" + "0," * 2_000_000 + "0]")["code"] == "bad_request"
    assert client.send(" " * (4 * 2**20 + 1))["code"] == "too_long"


def fill_memory():
    """Opens the largest sessions until one is refused. Those that are open have to go on working."""
    client = Client()
    put_large_lists(client)
    sessions = open_until_refused(client, LARGE, viewer="greedy")
    assert len(sessions) < 100
    assert outcome(client.ask({"op": "refresh", "session": sessions[0]})) == "try_later"
    client.call("page", session=sessions[0], cursor=0, size=100)
    client.call("hide", session=sessions[0], creator=longest(1))
    client.call("commit", session=sessions[0], videos=[longest(0)])
    for session in sessions:
        client.call("close", session=session)
    client.open(LARGE, viewer="greedy")


def unhide_when_full():
    """Each unhide leaves out a skipped episode, so it saves the largest plan again with memory full."""
    client = Client()
    creators = ["skipped1", "skipped2"]
    videos = [{"id": name, "creator": name, "episode": {"series": "s", "number": 1}} for name in creators]
    videos.append({"id": "second", "creator": "other", "episode": {"series": "s", "number": 2}})
    videos.append({"id": "third", "creator": creators[0], "episode": {"series": "s", "number": 3}})
    put_large_lists(client)
    put_large_lists(client, ["series"], top=videos)
    sessions = open_until_refused(client, ["series", *LARGE[1:]], shares=[1000] + [1] * 7, viewer="fickle")
    assert 0 < len(sessions) < 100

    for session in sessions:
        for creator in creators:
            client.call("hide", session=session, creator=creator)
        assert client.ids_at(session, 0, 1) == ["second"]
        for creator in creators:
            client.call("unhide", session=session, creator=creator)
        assert client.ids_at(session, 1, 1) == ["third"]
    for session in sessions:
        client.call("close", session=session)


def refresh_often():
    """Over all of its refreshes, the session pins more than would fit in memory."""
    client = Client()
    client.call("put_list", list="fresh", videos=[])
    session = client.open(["fresh"])
    for n in range(300):
        put_large_lists(client, ["fresh"], first=n * 2000)
        assert client.call("refresh", session=session) == {"reply": "refreshed", "position": n, "left": 2000}
        client.call("page", session=session, cursor=n, size=1)
    client.call("close", session=session)
    client.call("remove_list", list="fresh")


def read_on_when_full():
    """Opens sessions until one is refused, and reads them all to the end. A long one still works."""
    client = Client()
    put_large_lists(client, LARGE[:3])
    long_session = client.open(LARGE[:3], shares=RISING_SHARES)
    long_feed = client.read_all(long_session, 100)

    client.call("put_list", list="short", videos=longest_videos(500))
    sessions = open_until_refused(client, ["short"])
    assert 100 < len(sessions) < 1000
    for session in sessions:
        assert len(client.read_all(session, 100)[0]) == 500
        client.call("hide", session=session, creator=longest(1))

    assert client.read_all(long_session, 100) == long_feed
    client.call("commit", session=long_session, videos=long_feed[0][:100])
    client.call("close", session=long_session)


def watch_half(viewer):
    """Reads a whole feed, in pages whose size depends on the viewer, and commits every other video."""
    client = Client()
    gap = {"name": "gap", "per": "creator", "max": 1, "window": 3}
    session = client.open(["odd", "even"], shares=[1, 2], rules=[gap], viewer=f"viewer{viewer}")
    ids, reason = client.read_all(session, 5 + viewer)
    assert reason == "exhausted" and len(set(ids)) == len(ids) == 200
    client.call("commit", session=session, videos=ids[::2])
    return session, ids


def main():
    with running_server():
        largest_session()
        longest_lines()
        client = Client()
        videos = [{"id": f"v{n}", "creator": f"c{n % 40}"} for n in range(200)]
        client.call("put_list", list="even", videos=videos[::2])
        client.call("put_list", list="odd", videos=videos[1::2])
        with ThreadPoolExecutor(50) as pool:
            watched = list(pool.map(watch_half, range(50)))
        assert all(ids == watched[0][1] for _, ids in watched)

    # That server was killed, so this one has only what was saved.
    with running_server(STET_MEMORY="300M") as server:
        client = Client()
        for viewer, (session, ids) in enumerate(watched):
            assert client.read_all(session, 100) == (ids, "exhausted")
            later = client.open(["odd", "even"], shares=[1, 2], viewer=f"viewer{viewer}")
            rest, _ = client.read_all(later, 100)
            assert sorted(rest) == sorted(ids[1::2])
        fill_memory()
        unhide_when_full()
        server.terminate()
        assert server.wait(10) == 0

    with running_server(data="small", STET_MEMORY="150M"):
        refresh_often()
        read_on_when_full()


if __name__ == "__main__":
    main()
