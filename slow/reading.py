#!/usr/bin/env python3
"""Reads and commits a full server's million videos, after which every viewer can still hide a creator.

Run it in an empty folder, with PROGRAM set to the built server and PORT to a free port.
"""
import sys
from pathlib import Path

sys.path.append(str(Path(__file__).resolve().parent.parent / "test"))
from helpers import Client, fill_with_small_sessions, longest, running_server

with running_server(STET_MEMORY="700M"):
    client = Client()
    sessions = fill_with_small_sessions(client)
    assert len(sessions) >= 1018, len(sessions)
    for session in sessions:
        client.read_and_commit(session, 1000)
    for session in sessions:
        assert len(client.ids_at(session, 0, 10)) == 10
    for session in sessions:
        client.call("hide", session=session, creator=longest(1))
