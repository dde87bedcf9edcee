#!/usr/bin/env python3
# Cuts the old leader's first replies to the built program, $PROGRAM, on a real socket. Whatever its
# status, encoding and framing, the program has to ask again and print the usual plan.
import concurrent.futures
import gzip
import itertools

from harness import SHARED, STRANDED, chain, page_json, run_program, servers


def run(*first_replies):
    """Returns the exit code, the plan, and when the old leader was called."""
    with servers(first_replies=first_replies) as server:
        done = run_program(server)
    return done.returncode, done.stdout, server.call_times


def reply(status, body, encoding=None, framing="own length", size=None, headers=()):
    """Returns a reply whose body is cut to `size` bytes, after it's been encoded."""
    whole = gzip.compress(body) if encoding else body
    sent = whole[:size]
    lines = [f"HTTP/1.1 {status} Status", "Connection: close", *headers]
    lines += [f"Content-Encoding: {encoding}"] if encoding else []
    lines += {
        "no length": [],
        "own length": [f"Content-Length: {len(whole)}"],
        "proxy's length": [f"Content-Length: {len(sent)}"],
        "proxy's chunks": ["Transfer-Encoding: chunked"],
    }[framing]
    if framing == "proxy's chunks":
        sent = (b"%x\r\n%s\r\n" % (len(sent), sent) if sent else b"") + b"0\r\n\r\n"
    return "\r\n".join(lines + ["", ""]).encode() + sent


PAGE = page_json("db-1", reversed(chain(SHARED + STRANDED)))
PAGES = [PAGE, b"\xef\xbb\xbf" + PAGE]
ERROR_PAGE = b"<html>The server is busy. Please try again later.</html>"
FRAMINGS = ["no length", "own length", "proxy's length", "proxy's chunks"]

_, usual_plan, _ = run(reply(200, PAGE))
assert "4 transactions stranded" in usual_plan


def expect_usual_plan(replies, calls, wait=0):
    def is_right(first_reply):
        code, plan, times = run(first_reply)
        return (code, plan, len(times)) == (0, usual_plan, calls) and times[-1] - times[0] >= wait

    with concurrent.futures.ThreadPoolExecutor(8) as pool:
        wrong = [sent for sent, right in zip(replies, pool.map(is_right, replies)) if not right]
    assert not wrong, f"{len(wrong)} of {len(replies)} went wrong, such as {wrong[0][:200]}"


whole = itertools.product(PAGES, [None, "gzip", "GZip", "x-gzip"], FRAMINGS)
expect_usual_plan([reply(200, *how) for how in whole], calls=1)

answers = [(200, page) for page in PAGES] + [(status, ERROR_PAGE) for status in [408, 429, 500, 502, 503, 504]]
cuts = list(itertools.product([None, "gzip"], FRAMINGS, [0, 2, 20, -1]))
expect_usual_plan([reply(*answer, *cut) for answer in answers for cut in cuts], calls=2)

# These end before their headers do.
heads = [reply(status, PAGE, size=0) for status in [200, 503]]
expect_usual_plan([head[:size] for head in heads for size in range(len(head))], calls=2)

# A cut doesn't hide how long a busy server asked to be left alone.
busy = itertools.product([429, 503], [ERROR_PAGE], [None, "gzip"], FRAMINGS, [20])
expect_usual_plan([reply(*how, headers=["Retry-After: 1"]) for how in busy], calls=2, wait=1)

# Three replies in a row break off, each in its own way, and the last try gets the page.
starts = [b"503 Busy\r\nContent-Length: 99", b"200 OK\r\nContent-Length: 99", b"200 OK"]
code, plan, times = run(*[b"HTTP/1.0 " + start + b"\r\n\r\n" + PAGE[:14] for start in starts])
assert (code, plan, len(times)) == (0, usual_plan, 4)
