#!/usr/bin/env python3
"""Serves the logs of a small shop's failover, at /old and /new. Usage: serve.py [PORT]"""
import hashlib
import http.server
import json
import sys
import urllib.parse


def transaction(request, reads, writes):
    return {"request": request, "reads": reads, "writes": writes}


SHARED = [
    transaction("signup-ann", [], {"accounts/ann": {"credit": 100}}),
    transaction("restock", [], {"stock/lamp": {"count": 5}}),
]
STRANDED = [
    transaction("top-up-ann", ["accounts/ann"], {"accounts/ann": {"credit": 150}}),
    transaction("gift-ann", ["accounts/ann"], {"accounts/ann": {"credit": 130}, "gifts/1": {"credit": 20}}),
    transaction("order-bob", ["stock/lamp"], {"stock/lamp": {"count": 4}, "orders/bob-1": {"item": "lamp"}}),
    transaction("wrap-bob", ["orders/bob-1"], {"notes/bob-1": {"text": "gift wrap"}}),
]
LATER = [
    transaction("order-cy", ["stock/lamp"], {"stock/lamp": {"count": 3}, "orders/cy-1": {"item": "lamp"}}),
    transaction("top-up-ann", ["accounts/ann"], {"accounts/ann": {"credit": 150}}),
]


def chain(transactions):
    """Returns the log of these transactions, with each entry as JSON."""
    entries, parent = [], None
    for position, body in enumerate(transactions, 1):
        digest = hashlib.sha256(json.dumps([parent, body], sort_keys=True).encode()).hexdigest()
        entries.append(json.dumps({"position": position, "hash": digest, "parent": parent, **body}))
        parent = digest
    return entries


def page_json(server, entries):
    return f'{{"server": "{server}", "entries": [{", ".join(entries)}]}}'.encode()


class Pages(http.server.BaseHTTPRequestHandler):
    def do_GET(self):
        url = urllib.parse.urlsplit(self.path)
        if url.path not in self.server.logs:
            return self.send_error(404)
        name, entries = self.server.logs[url.path]
        query = dict(urllib.parse.parse_qsl(url.query))
        end = min(int(query.get("before", len(entries) + 1)) - 1, len(entries))
        page = reversed(entries[max(end - int(query["limit"]), 0):end])

        body = page_json(name, page)
        self.send_response(200)
        self.send_header("Content-Type", "application/json")
        self.send_header("Content-Length", str(len(body)))
        self.end_headers()
        self.wfile.write(body)

    def log_message(self, *_):
        pass


def make_server(port, old, new):
    server = http.server.ThreadingHTTPServer(("127.0.0.1", port), Pages)
    server.logs = {"/old/log": ("db-1", chain(old)), "/new/log": ("db-2", chain(new))}
    return server


if __name__ == "__main__":
    port = int(sys.argv[1]) if len(sys.argv) > 1 else 8400
    make_server(port, SHARED + STRANDED, SHARED + LATER).serve_forever()
