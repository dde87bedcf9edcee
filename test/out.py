#!/usr/bin/env python3
# Gives the built program, $PROGRAM, real links, pipes and devices as --out.
import pathlib
import subprocess
import sys
import threading

sys.dont_write_bytecode = True
sys.path.insert(0, str(pathlib.Path(__file__).resolve().parent.parent / "demo"))
from serve import LATER, SHARED, STRANDED, make_server


def run(rest, stranded=STRANDED):
    """`rest` is the end of a shell command. Returns its exit code and what it printed."""
    with make_server(0, SHARED + stranded, SHARED + LATER) as server:
        threading.Thread(target=server.serve_forever, args=[0.01], daemon=True).start()
        url = f"http://127.0.0.1:{server.server_port}"
        command = f'"$PROGRAM" --old {url}/old --new {url}/new {rest}'
        done = subprocess.run(command, shell=True, capture_output=True, text=True, timeout=60)
        server.shutdown()
    return done.returncode, done.stdout


_, plan = run("")
assert "4 transactions stranded" in plan

# A link is followed, even before its file exists, and stays a link.
link, saved = pathlib.Path("link"), pathlib.Path("plan.json")
link.symlink_to(saved)
assert run("--out link", STRANDED[:3]) == (0, "")
assert run("--out link") == (0, "")
assert run("--out link", STRANDED[:3]) == (4, "")
assert link.is_symlink() and saved.read_text() == plan

assert run("--out /dev/null") == (0, "")
subprocess.run("mkfifo pipe && ln -s /dev/stdout stream", shell=True, check=True)
for rest in [
    "--out pipe & cat pipe && wait $!",
    "--out /dev/stdout",
    "--out /dev/stdout > printed && cat printed",
    "--out stream > printed && cat printed",
    "--out /dev/fd/3 3> printed && cat printed",
]:
    assert run(rest) == (0, plan), rest
