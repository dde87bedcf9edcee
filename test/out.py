#!/usr/bin/env python3
# Gives the built program, $PROGRAM, real links, pipes and devices as --out.
import pathlib
import subprocess

from harness import SHARED, STRANDED, run_program, servers


def run(rest, stranded=STRANDED):
    """`rest` is the end of a shell command. Returns its exit code and what it printed."""
    with servers(old=SHARED + stranded) as server:
        done = run_program(server, rest)
    return done.returncode, done.stdout


_, plan = run("")
assert "4 transactions stranded" in plan

# A link is followed, even before its file exists, and stays a link.
link, saved = pathlib.Path("link"), pathlib.Path("plan.json")
link.symlink_to(saved)
assert run("--out link", STRANDED[:3]) == (0, "")
assert run("--out link") == (0, "")
assert run("--out link", STRANDED[:3]) == (4, "")
assert link.is_symlink() and saved.read_text() == plan

assert run("--out /dev/null") == (0, "")
subprocess.run("mkfifo pipe && ln -s /dev/stdout stream", shell=True, check=True)
for rest in [
    "--out pipe & cat pipe && wait $!",
    "--out /dev/stdout",
    "--out /dev/stdout > printed && cat printed",
    "--out stream > printed && cat printed",
    "--out /dev/fd/3 3> printed && cat printed",
]:
    assert run(rest) == (0, plan), rest
