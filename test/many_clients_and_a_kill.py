#!/usr/bin/env python3
"""Fifty clients read and commit at once, and a kill loses none of it."""
from concurrent.futures import ThreadPoolExecutor

from helpers import Client, running_server


def watch_half(viewer):
    """Reads a whole feed, in pages whose size depends on the viewer, and commits every other video."""
    client = Client()
    gap = {"name": "gap", "per": "creator", "max": 1, "window": 3}
    session = client.open(["odd", "even"], shares=[1, 2], rules=[gap], viewer=f"viewer{viewer}")
    ids, reason = client.read_all(session, 5 + viewer)
    assert reason == "exhausted" and len(set(ids)) == len(ids) == 200
    client.call("commit", session=session, videos=ids[::2])
    return session, ids


with running_server():
    client = Client()
    videos = [{"id": f"v{n}", "creator": f"c{n % 40}"} for n in range(200)]
    client.call("put_list", list="even", videos=videos[::2])
    client.call("put_list", list="odd", videos=videos[1::2])
    with ThreadPoolExecutor(50) as pool:
        watched = list(pool.map(watch_half, range(50)))
    assert all(ids == watched[0][1] for _, ids in watched)

with running_server(STET_MEMORY="300M"):
    client = Client()
    for viewer, (session, ids) in enumerate(watched):
        assert client.read_all(session, 100) == (ids, "exhausted")
        later = client.open(["odd", "even"], shares=[1, 2], viewer=f"viewer{viewer}")
        rest, _ = client.read_all(later, 100)
        assert sorted(rest) == sorted(ids[1::2])
