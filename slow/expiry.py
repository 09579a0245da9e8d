#!/usr/bin/env python3
"""Sessions expire on time in a full server, after a restart and a burst of opens.

The real clock can't be moved, so the sessions are opened by a build in which they last a minute.
Run it in an empty folder, with PROGRAM set to the built server and PORT to a free port.
"""
import os
import shutil
import subprocess
import sys
import time
from pathlib import Path
from unittest.mock import patch

PROJECT = Path(__file__).resolve().parent.parent
sys.path.append(str(PROJECT / "test"))
from helpers import (
    LARGE, Client, burst_of_opens, nearly_fill_with_large_sessions, open_request, outcome, page_request,
    put_large_lists, running_server,
)


def build_with_short_sessions():
    shutil.copytree(PROJECT, "short", ignore=shutil.ignore_patterns(".git", "tmp", "out"))
    state = Path("short/src/state.stet")
    assert "session_lifetime = 24h" in state.read_text()
    state.write_text(state.read_text().replace("session_lifetime = 24h", "session_lifetime = 1m"))
    subprocess.run(["stet", "build"], cwd="short", check=True)
    return os.path.abspath("short/tmp/main")


with patch.dict(os.environ, PROGRAM=build_with_short_sessions()), running_server(STET_MEMORY="300M"):
    client = Client()
    put_large_lists(client)
    sessions = nearly_fill_with_large_sessions(client)
    due = time.monotonic() + 60

with running_server(STET_MEMORY="300M"):
    burst_of_opens()
    time.sleep(due + 10 - time.monotonic())
    client = Client()
    for session in sessions:
        assert outcome(client.ask(page_request(session, 0, 1))) == "unknown_session"
    assert outcome(client.ask(open_request(LARGE[:1]))) == "opened"
