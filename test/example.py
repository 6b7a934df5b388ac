#!/usr/bin/env python3
# Runs README.md's example on free ports, and compares the status with the one that's shown there.
# The program's path is in PROGRAM, and the first free port is in PORT.
import os
import pathlib
import re
import subprocess
import sys
import time

project = pathlib.Path(__file__).resolve().parent.parent
first_port = int(os.environ["PORT"])


def without_time(status):
    return re.sub(r'"updated_at": ".*"', "", status)


config = (project / "example/config.json").read_text()
config = re.sub(r":(870\d)", lambda port: f":{int(port[1]) - 8701 + first_port}", config)
pathlib.Path("example.json").write_text(config)

with subprocess.Popen([sys.executable, project / "example/services.py", str(first_port)]):
    time.sleep(1)
    command = [os.environ["PROGRAM"], "--config", "example.json", "--state", "example"]
    assert subprocess.run(["timeout", "5"] + command).returncode == 124  # It ran until it was stopped.

shown = (project / "README.md").read_text().split("```json\n")[1].split("```")[0]
status = pathlib.Path("example/status.json").read_text()
assert without_time(status).startswith(without_time(shown)), status
