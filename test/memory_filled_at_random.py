#!/usr/bin/env python3
"""However memory was filled, every request of an open session succeeds. The ways are drawn at random.

Give seeds as arguments to try other draws.
"""
import random
import sys

from helpers import (
    LARGE, TWO_EPISODES, Client, burst_of_opens, hide_until_refused, longest_videos, numbers,
    open_until_refused, outcome, put_large_lists, put_request, running_server, together,
)


def add_sessions(draw, _others):
    open_until_refused(Client(), LARGE[: draw.randint(1, 8)])


def add_sessions_together(draw, _others):
    lists = LARGE[: draw.randint(1, 2)]
    burst_of_opens(lists, count=draw.randint(200, 400))


def add_lists(draw, _others):
    client = Client()
    videos = longest_videos(draw.randint(1000, 2000))
    while outcome(reply := client.ask(put_request(f"list{next(numbers)}", videos))) == "ok":
        pass
    assert outcome(reply) == "try_later", reply


def grow_by_refreshing(draw, others):
    client = Client()
    reply = client.ask(put_request("growing", longest_videos(draw.randint(200, 2000))))
    replies = [reply] + together([{"op": "refresh", "session": session} for session in others[:300]])
    assert {outcome(reply) for reply in replies} <= {"ok", "refreshed", "try_later"}


def add_hides(_draw, others):
    hide_until_refused(Client(), others)


QUICK_WAYS = [add_sessions, add_sessions_together, add_lists]
WAYS = QUICK_WAYS + [grow_by_refreshing, add_hides]


def draw_ways(draw):
    """Hides alone take minutes to fill memory, so they come after a way that's quicker."""
    ways = [draw.choice(QUICK_WAYS)] + draw.sample(WAYS, 2)
    return sorted(ways, key=lambda way: (way is add_hides, draw.random()))


def start_watching(draw, client):
    """Opens a large session, passes an episode, and reads some way. Returns it with its number of positions."""
    session = client.open(LARGE)
    client.call("hide", session=session, creator="al")
    count = 100 * draw.randint(1, 15)
    client.read_and_commit(session, count)
    return session, count


def finish_watching(client, session, count):
    assert client.ids_at(session, 0, 100)[0] == "b2"
    fresh = client.ids_at(session, count, 100)
    assert len(fresh) == 100
    client.call("commit", session=session, videos=fresh)
    client.call("unhide", session=session, creator="al")
    client.call("close", session=session)


def try_seed(seed):
    draw = random.Random(seed)
    data, memory = f"data{seed}", ["150M", "300M"][seed % 2]
    with running_server(data, STET_MEMORY=memory):
        client = Client()
        put_large_lists(client, top=TWO_EPISODES)
        watched = [start_watching(draw, client) for _ in range(3)]
        client.call("put_list", list="growing", videos=[])
        others = [client.open(["growing"]) for _ in range(2000)]

    # A restart empties the caches, so the next way may find room that isn't there for long.
    for _ in range(2):
        with running_server(data, STET_MEMORY=memory):
            for way in draw_ways(draw):
                print(f"seed {seed} at {memory}: {way.__name__}", flush=True)
                way(draw, others)
            finish_watching(Client(), *watched.pop())

    with running_server(data, STET_MEMORY=memory):
        finish_watching(Client(), *watched.pop())


for seed in map(int, sys.argv[1:] or [3, 4]):
    try_seed(seed)
