#!/usr/bin/env python3
"""Reads and commits a full server's million videos, after which every viewer can still hide a creator.

Run it in an empty folder, with PROGRAM set to the built server and PORT to a free port.
"""
import sys
from pathlib import Path

sys.path.append(str(Path(__file__).resolve().parent.parent / "test"))
from pressure import hide_after_reading
from run import running_server

with running_server(STET_MEMORY="700M"):
    hide_after_reading(least_sessions=1018)
