#!/usr/bin/env python3
"""Open sessions go on, and can be ended, once a burst of opens or a run of hides has filled memory."""
from helpers import (
    LARGE, TWO_EPISODES, Client, burst_of_opens, hide_until_refused, longest, nearly_fill_with_large_sessions,
    open_request, open_until_refused, outcome, put_large_lists, running_server,
)


def close_all(sessions):
    client = Client()
    for session in sessions:
        client.call("close", session=session)
    assert outcome(client.ask(open_request(LARGE[:1]))) == "opened"


def close_after_a_burst(restarts):
    data = f"close-{restarts}"
    with running_server(data, STET_MEMORY="300M"):
        client = Client()
        put_large_lists(client)
        sessions = nearly_fill_with_large_sessions(client)
        burst_of_opens()
        if not restarts:
            return close_all(sessions)
    with running_server(data, STET_MEMORY="300M"):
        close_all(sessions)


def unhide_after_a_burst():
    with running_server("unhide", STET_MEMORY="300M"):
        client = Client()
        put_large_lists(client, top=TWO_EPISODES)
        sessions = nearly_fill_with_large_sessions(client)
        for session in sessions:
            client.call("hide", session=session, creator="al")
            assert client.ids_at(session, 0, 1) == ["b2"]
        burst_of_opens()
        for session in sessions:
            client.call("unhide", session=session, creator="al")


def close_after_hides():
    with running_server("hides", STET_MEMORY="150M"):
        client = Client()
        put_large_lists(client)
        client.call("put_list", list="one", videos=[{"id": "a1", "creator": "al"}])
        small = [client.open(["one"]) for _ in range(1500)]
        large = open_until_refused(client, LARGE)
        assert len(large) >= 8, len(large)
        assert hide_until_refused(client, small) >= 16_000
        for session in large:
            client.call("close", session=session)


def read_a_long_session_after_restarts():
    with running_server("long", STET_MEMORY="300M"):
        client = Client()
        put_large_lists(client)
        session = client.open(LARGE)
        for cursor in range(0, 15_000, 100):
            client.call("page", session=session, cursor=cursor, size=100)
        nearly_fill_with_large_sessions(client)
    with running_server("long", STET_MEMORY="300M"):
        burst_of_opens()
    with running_server("long", STET_MEMORY="300M"):
        client = Client()
        assert client.ids_at(session, 0, 1) == [longest(0)]
        assert client.ids_at(session, 15_000, 1) == [longest(1875)]
        client.call("commit", session=session, videos=[longest(0)])


close_after_a_burst(restarts=False)
close_after_a_burst(restarts=True)
unhide_after_a_burst()
close_after_hides()
read_a_long_session_after_restarts()
