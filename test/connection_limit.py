#!/usr/bin/env python3
"""The server takes 8 connections for each MB of its memory limit, and turns the next away."""
import time

from helpers import TOKEN, Client, outcome, running_server

with running_server(STET_MEMORY="100M"):
    clients = [Client() for _ in range(800)]
    extra = Client(signs_in=False)
    assert outcome(extra.ask({"op": "sign_in", "token": TOKEN})) == "try_later"
    assert extra.replies.read() == b""  # It was closed.
    assert clients[0].call("remove_list", list="x") == {"reply": "ok"}

    clients.pop().disconnect()
    time.sleep(1)
    Client()
