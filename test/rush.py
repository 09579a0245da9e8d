#!/usr/bin/env python3
"""Every request gets its reply, however many reach the built server together."""
from pressure import LARGE, open_request, outcome, put_large_lists, put_request, together
from run import Client, longest_video, running_server

LONGEST_VIDEOS = [longest_video(n) for n in range(2000)]


def large_opens():
    with running_server("opens", STET_MEMORY="300M"):
        put_large_lists(Client())
        replies = together([open_request(LARGE) for _ in range(40)])
        assert {outcome(reply) for reply in replies} - {"try_later"} == {"opened"}


def large_lists():
    with running_server("lists", STET_MEMORY="300M"):
        replies = together([put_request("l0", LONGEST_VIDEOS)] * 200)
        assert {outcome(reply) for reply in replies} - {"try_later"} == {"ok"}


large_opens()
large_lists()
