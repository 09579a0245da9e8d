#!/usr/bin/env python3
"""Reads and commits a full server's million videos, after which every viewer can still hide a creator.

Run it in an empty folder, with PROGRAM set to the built server and PORT to a free port.
"""
import sys
from pathlib import Path

sys.path.append(str(Path(__file__).resolve().parent.parent / "test"))
from pressure import ids_at, open_small_sessions, read_and_commit
from run import Client, longest, running_server

with running_server(STET_MEMORY="700M"):
    client = Client()
    sessions = open_small_sessions(client)
    assert len(sessions) >= 1018, len(sessions)
    for session in sessions:
        read_and_commit(client, session, 1000)
    for session in sessions:
        assert len(ids_at(client, session, 0, 10)) == 10
    for session in sessions:
        client.call("hide", session=session, creator=longest(1))
