#!/usr/bin/env python3
"""A server that can't start says why by its exit code, and doesn't disturb one that's running."""
import os
import subprocess

from helpers import PORT, TOKENS, Client, running_server, server_command


def exit_code(command, settings):
    inherited = {name: value for name, value in os.environ.items() if name != "TOKENS"}
    return subprocess.run(command, env={**inherited, **settings}, timeout=60).returncode


with running_server("in-use"):
    client = Client()
    assert exit_code(server_command("in-use", port=PORT + 1), TOKENS) == 3
    assert client.call("remove_list", list="x") == {"reply": "ok"}

assert exit_code(server_command("no-tokens"), {}) == 2
