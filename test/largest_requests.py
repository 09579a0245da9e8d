#!/usr/bin/env python3
"""The largest session and the longest lines get the right replies."""
import json

from helpers import (
    LARGE, RISING_SHARES, SLOWEST_RULES, Client, longest, put_large_lists, put_request, running_server,
)


def largest_session():
    client = Client()
    put_large_lists(client)
    session = client.open(LARGE, shares=RISING_SHARES, rules=SLOWEST_RULES)
    for cursor in range(0, 300, 100):
        items = client.call("page", session=session, cursor=cursor, size=100)["items"]
        assert len(items) == 100
    assert len(items[-1]["relaxed"]) == 8
    assert client.call("refresh", session=session) == {"reply": "refreshed", "position": 300, "left": 15_700}
    client.call("hide", session=session, creator=longest(2))
    client.call("unhide", session=session, creator=longest(2))
    assert client.call("page", session=session, cursor=200, size=100)["items"] == items
    client.call("close", session=session)
    print("slowest requests, in seconds:", client.slowest)


def longest_lines():
    client = Client()
    name = "\x01" * 64  # JSON writes each of these as six bytes.
    video = {"id": name, "creator": name, "topic": name, "episode": {"series": name, "number": 2**56}}
    client.call("put_list", list=name, videos=[video] * 2000)
    assert client.ask(put_request(name, [video] * 2001))["code"] == "bad_request"
    many_names = {"op": "commit", "session": "s", "videos": ["a"] * 1_000_000}
    assert client.send(json.dumps(many_names, separators=(",", ":")))["reply"] == "error"
    assert client.send("[" + "0," * 2_000_000 + "0]")["code"] == "bad_request"
    assert client.send(" " * (4 * 2**20 + 1))["code"] == "too_long"


with running_server():
    largest_session()
    longest_lines()
