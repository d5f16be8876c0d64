#!/usr/bin/env python3
# Runs the service in README.md as it's written, apart from its ports.
import os
import pathlib
import re
import subprocess

from harness import PORT, SERVER, SPEAKER, heard_in

readme = (pathlib.Path(__file__).resolve().parent.parent / "README.md").read_text()
service = re.search("```bash\n(.*?)```", readme, re.DOTALL)[1]
replies = re.findall("panel .* # ([^,\n]*)", service)

os.mkdir("tmp")
os.symlink(SERVER, "tmp/main")
os.symlink(SPEAKER, "tmp/speaker")
script = re.sub("740([01])", lambda port: str(PORT + int(port[1])), service) + "wait\n"

# When its time is up, `timeout` also ends all that the script started.
printed = subprocess.check_output(["timeout", "120", "bash", "-c", script], text=True)
assert len(replies) == 7 and printed.splitlines() == replies, printed
for room, loudest in [("chapel", 10_000), ("family", 4000)]:
    assert max(heard_in(f"tmp/{room}.pcm", "h")) in (loudest - 1, loudest), room
