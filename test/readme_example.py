#!/usr/bin/env python3
# Runs the example in README.md as it's shown, but with this script's program, port and database.
import os
import signal
import subprocess
import textwrap
from contextlib import suppress
from pathlib import Path

project = Path(__file__).resolve().parent.parent
readme = (project / "README.md").read_text()
example, after = readme.split("on a throwaway database:\n")[1].split("\nIt prints ")
expected = after.split("`")[1]
assert expected == '{"floor":5,"verdict":"honored"}'

commands = textwrap.dedent(example).replace("tmp/main", '"$PROGRAM"').replace(":8080", ":$PORT").replace("DATABASE_URL= ", "")
Path("kit").symlink_to(project / "kit")
shell = subprocess.Popen(
    ["sh", "-ec", commands], env={**os.environ, "TMPDIR": os.getcwd()}, stdout=subprocess.PIPE, text=True,
    start_new_session=True,
)
try:
    printed, _ = shell.communicate(timeout=120)
finally:
    with suppress(ProcessLookupError):
        os.killpg(shell.pid, signal.SIGKILL)  # This ends the server, even if the example didn't get that far.

assert shell.returncode == 0 and printed == expected, printed
