#!/usr/bin/env python3
"""Runs README.md's example on the built server, and expects the replies that its comments show."""
import os
import re
import subprocess
from pathlib import Path

from studio import TOKEN, running_server

readme = (Path(__file__).resolve().parents[1] / "README.md").read_text(encoding="utf-8")
example = "".join(re.findall(r"^```sh\n(.*?)^```", readme, re.DOTALL | re.MULTILINE))
shown = re.findall(r"^# (.*)", example, re.MULTILINE)

with running_server():
    commands = example.replace("127.0.0.1:8080", os.environ["URL"])
    env = {**os.environ, "ADMIN_TOKEN": TOKEN}
    replies = subprocess.check_output(["bash", "-c", commands], env=env, text=True).splitlines()
    assert shown and replies == shown, replies
