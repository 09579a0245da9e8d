#!/usr/bin/env python3
"""Open sessions go on when one client has filled memory with sessions, and refreshes don't fill it."""
from helpers import (
    LARGE, RISING_SHARES, Client, longest, longest_videos, open_until_refused, outcome, put_large_lists,
    running_server,
)


def use_and_close_when_full():
    """Opens the largest sessions until one is refused. Those that are open have to go on working."""
    client = Client()
    put_large_lists(client)
    sessions = open_until_refused(client, LARGE, viewer="greedy")
    assert len(sessions) < 100
    assert outcome(client.ask({"op": "refresh", "session": sessions[0]})) == "try_later"
    client.call("page", session=sessions[0], cursor=0, size=100)
    client.call("hide", session=sessions[0], creator=longest(1))
    client.call("commit", session=sessions[0], videos=[longest(0)])
    for session in sessions:
        client.call("close", session=session)
    client.open(LARGE, viewer="greedy")


def unhide_when_full():
    """Each unhide leaves out a passed episode, so it saves the largest plan again with memory full."""
    client = Client()
    creators = ["passed1", "passed2"]
    videos = [{"id": name, "creator": name, "episode": {"series": "s", "number": 1}} for name in creators]
    videos.append({"id": "second", "creator": "other", "episode": {"series": "s", "number": 2}})
    videos.append({"id": "third", "creator": creators[0], "episode": {"series": "s", "number": 3}})
    put_large_lists(client)
    put_large_lists(client, ["series"], top=videos)
    sessions = open_until_refused(client, ["series", *LARGE[1:]], shares=[1000] + [1] * 7, viewer="fickle")
    assert 0 < len(sessions) < 100

    for session in sessions:
        for creator in creators:
            client.call("hide", session=session, creator=creator)
        assert client.ids_at(session, 0, 1) == ["second"]
        for creator in creators:
            client.call("unhide", session=session, creator=creator)
        assert client.ids_at(session, 1, 1) == ["third"]
    for session in sessions:
        client.call("close", session=session)


def refresh_often():
    """Over all of its refreshes, the session pins more than would fit in memory."""
    client = Client()
    client.call("put_list", list="fresh", videos=[])
    session = client.open(["fresh"])
    for n in range(300):
        put_large_lists(client, ["fresh"], first=n * 2000)
        assert client.call("refresh", session=session) == {"reply": "refreshed", "position": n, "left": 2000}
        client.call("page", session=session, cursor=n, size=1)
    client.call("close", session=session)
    client.call("remove_list", list="fresh")


def read_on_when_full():
    """Opens sessions until one is refused, and reads them all to the end. A long one still works."""
    client = Client()
    put_large_lists(client, LARGE[:3])
    long_session = client.open(LARGE[:3], shares=RISING_SHARES)
    long_feed = client.read_all(long_session, 100)

    client.call("put_list", list="short", videos=longest_videos(500))
    sessions = open_until_refused(client, ["short"])
    assert 100 < len(sessions) < 1000
    for session in sessions:
        assert len(client.read_all(session, 100)[0]) == 500
        client.call("hide", session=session, creator=longest(1))

    assert client.read_all(long_session, 100) == long_feed
    client.call("commit", session=long_session, videos=long_feed[0][:100])
    client.call("close", session=long_session)


with running_server("large", STET_MEMORY="300M") as server:
    use_and_close_when_full()
    unhide_when_full()
    server.terminate()
    assert server.wait(10) == 0

with running_server("small", STET_MEMORY="150M"):
    refresh_often()
    read_on_when_full()
