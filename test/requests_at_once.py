#!/usr/bin/env python3
"""Every request gets its reply, however many reach the built server together.

Give seeds as arguments to try other draws.
"""
import random
import sys
from collections import Counter, namedtuple

from helpers import (
    LARGE, TWO_EPISODES, Client, longest, longest_videos, numbers, open_request, outcome, page_request,
    put_large_lists, put_request, running_server, together,
)

LONGEST_VIDEOS = longest_videos(2000)


def large_opens():
    with running_server("opens", STET_MEMORY="300M"):
        put_large_lists(Client())
        replies = together([open_request(LARGE) for _ in range(40)])
        assert {outcome(reply) for reply in replies} - {"try_later"} == {"opened"}


def large_lists():
    with running_server("lists", STET_MEMORY="300M"):
        replies = together([put_request("l0", LONGEST_VIDEOS)] * 200)
        assert {outcome(reply) for reply in replies} - {"try_later"} == {"ok"}


# `took_effect` takes a client, and is None if a client can't tell. Each trial has data of its own.
Trial = namedtuple("Trial", "request answer took_effect")


def is_answered(client, request, answer):
    return outcome(client.ask(request)) == answer


def putting(draw, _client):
    name = f"list{next(numbers)}"
    request = put_request(name, LONGEST_VIDEOS[: draw.choice([1, 100, 2000, 2000])])
    return Trial(request, "ok", lambda later: is_answered(later, open_request([name]), "opened"))


def opening(draw, _client):
    return Trial(open_request(LARGE[: draw.randint(1, 8)]), "opened", None)


def blundering(draw, _client):
    return Trial([0] * draw.choice([10, 100_000, 2_000_000]), "bad_request", None)


def paging(_draw, client):
    session = client.open(["short"])
    request = page_request(session, 0, 100)
    return Trial(request, "page", lambda later: is_answered(later, page_request(session, 100, 100), "page"))


def committing(draw, client):
    viewer = longest(f"v{next(numbers)}")
    session = client.open(["short"], viewer=viewer)
    videos = client.ids_at(session, 0, 1) * draw.choice([1, 1000, 30_000])
    request = {"op": "commit", "session": session, "videos": videos}
    return Trial(request, "ok", lambda later: later.ids_at(later.open(["short"], viewer=viewer), 0, 1) != videos[:1])


def hiding(_draw, client):
    session = client.open(["short"])
    request = {"op": "hide", "session": session, "creator": longest(0)}
    return Trial(request, "ok", lambda later: later.ids_at(session, 0, 1) != [longest(0)])


def unhiding(_draw, client):
    session = client.open(LARGE)
    client.call("hide", session=session, creator="al")
    assert client.ids_at(session, 0, 1) == ["b2"]
    request = {"op": "unhide", "session": session, "creator": "al"}
    return Trial(request, "ok", lambda later: later.ids_at(session, 1, 1) == ["a3"])


def closing(_draw, client):
    session = client.open(LARGE)
    request = {"op": "close", "session": session}
    return Trial(request, "ok", lambda later: is_answered(later, page_request(session, 0, 100), "unknown_session"))


def any_requests(seed):
    """A request that succeeded took effect, and one that got try_later didn't."""
    draw = random.Random(seed)
    data, memory = f"data{seed}", ["75M", "150M", "300M"][seed % 3]
    with running_server(data):
        client = Client()
        put_large_lists(client, top=TWO_EPISODES + [{"id": "a3", "creator": "al"}])
        client.call("put_list", list="short", videos=LONGEST_VIDEOS[:100])
        kinds = draw.choices([putting, opening, blundering, paging, committing, hiding], [8, 3, 1, 1, 1, 1], k=500)
        trials = [kind(draw, client) for kind in kinds + [unhiding, closing] * 3]
        draw.shuffle(trials)

    with running_server(data, STET_MEMORY=memory):
        outcomes = [outcome(reply) for reply in together([trial.request for trial in trials])]
        print(f"seed {seed} at {memory}: {Counter(outcomes)}", flush=True)

    with running_server(data):
        client = Client()
        for trial, got in zip(trials, outcomes):
            op = trial.request["op"] if trial.answer != "bad_request" else None

            # The lowest limit is far too small for this folder, so it can only be asked for a reply.
            if memory == "75M" and got == "unconfirmed":
                continue
            may_wait = memory == "75M" or op in ("put_list", "open", None)
            assert got == trial.answer or (may_wait and got == "try_later"), (op, got)
            if trial.took_effect:
                assert trial.took_effect(client) == (got == trial.answer), (op, got)


large_opens()
large_lists()
for seed in map(int, sys.argv[1:] or [0, 1, 2]):
    any_requests(seed)
