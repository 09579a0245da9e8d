#!/usr/bin/env python3
"""Takes one session to its limits on positions and hides. It needs minutes, so the gate doesn't run it.

Run it in an empty folder, with PROGRAM set to the built server and PORT to a free port.
"""
import sys
from pathlib import Path

sys.path.append(str(Path(__file__).resolve().parent.parent / "test"))
from helpers import (
    LARGE, RISING_SHARES, SLOWEST_RULES, Client, fill_with_small_sessions, hide_until_refused, ids_in,
    longest, outcome, put_large_lists, running_server,
)


def read_until(client, session, ids, size):
    while len(ids) < size:
        page = client.call("page", session=session, cursor=len(ids), size=min(100, size - len(ids)))
        assert "end" not in page
        ids += ids_in(page)


with running_server(STET_MEMORY="300M"):
    client = Client()
    put_large_lists(client)
    session = client.open(LARGE, shares=RISING_SHARES, rules=SLOWEST_RULES)
    ids = []
    read_until(client, session, ids, 15_999)

    # None of these creators has a video.
    for n in range(16_000):
        client.call("hide", session=session, creator=longest(f"h{n}"))
    assert outcome(client.ask({"op": "hide", "session": session, "creator": longest(0)})) == "session_full"
    client.call("hide", session=session, creator=longest("h0"))

    put_large_lists(client, first=16_000)
    assert client.call("refresh", session=session) == {"reply": "refreshed", "position": 15_999, "left": 16_000}
    read_until(client, session, ids, 16_000)
    assert outcome(client.ask({"op": "refresh", "session": session})) == "session_full"

    # The session has to go on while others take all the room that there is.
    others = fill_with_small_sessions(client)
    read_until(client, session, ids, 31_999)
    assert len(set(ids)) == 31_999
    assert client.call("page", session=session, cursor=31_999, size=1)["end"] == {"reason": "exhausted"}

    # An unhide is never refused as session_full, and makes room for just one more hide.
    last_page = client.call("page", session=session, cursor=31_899, size=100)
    client.call("unhide", session=session, creator=longest("h0"))
    client.call("hide", session=session, creator=longest(0))
    assert outcome(client.ask({"op": "hide", "session": session, "creator": longest("h0")})) == "session_full"
    client.call("unhide", session=session, creator=longest(0))
    assert client.call("page", session=session, cursor=31_899, size=100) == last_page

    # The largest requests come last, once the others have used up the hides' room and filled the caches.
    hide_until_refused(client, others)
    for other in others:
        client.read_and_commit(other, 1000)
    assert client.call("page", session=session, cursor=31_899, size=100) == last_page
    client.call("unhide", session=session, creator=longest("h1"))
    client.call("commit", session=session, videos=ids)
    client.call("close", session=session)
    print("slowest requests, in seconds:", client.slowest)
