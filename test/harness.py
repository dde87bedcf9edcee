"""What the scripts here share: the demo's servers, and a way to run the built program on them."""
import contextlib
import pathlib
import subprocess
import sys
import threading
import time

sys.path.insert(0, str(pathlib.Path(__file__).resolve().parent.parent / "demo"))
from serve import LATER, SHARED, STRANDED, Pages, chain, make_server, page_json, transaction


class ScriptedPages(Pages):
    def do_GET(self):
        if self.path.startswith("/old"):
            self.server.call_times.append(time.monotonic())
            if self.server.first_replies:
                return self.wfile.write(self.server.first_replies.pop(0))
        super().do_GET()


@contextlib.contextmanager
def servers(old=SHARED + STRANDED, new=SHARED + LATER, first_replies=()):
    """Serves both logs. The old leader's first calls get `first_replies`, byte for byte, and
    `call_times` says when it was called."""
    with make_server(0, old, new) as server:
        server.RequestHandlerClass = ScriptedPages
        server.first_replies, server.call_times = list(first_replies), []
        threading.Thread(target=server.serve_forever, args=[0.01], daemon=True).start()
        try:
            yield server
        finally:
            server.shutdown()


def run_program(server, rest="", timeout=60):
    """Runs $PROGRAM on the server's logs. `rest` is the end of a shell command."""
    url = f"http://127.0.0.1:{server.server_port}"
    command = f'"$PROGRAM" --old {url}/old --new {url}/new {rest}'
    return subprocess.run(command, shell=True, capture_output=True, text=True, timeout=timeout)
