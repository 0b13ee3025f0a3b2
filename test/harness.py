"""Runs the built program against a pretend status page and probe server, for the scripts here."""
import http.server
import json
import os
import pathlib
import subprocess
import threading
import urllib.parse
from typing import NamedTuple

DEMO_CONTRACT = pathlib.Path(__file__).parent / "../demo/contract.json"


class Answer(NamedTuple):
    body: bytes
    status: int = 200
    headers: dict = {}


def page(**fields):
    return Answer(json.dumps(fields).encode())


def run(*arguments, history=None, checks=None, keep_alive=False):
    """Runs one command, with the servers up for just that long, and returns how it ended.

    `history` and `checks` each take a request's cursor as a number, which is 0 for the first page,
    and return an Answer. Unless `keep_alive` is set, each connection is closed after its answer.
    """
    routes = {"/history": history, "/checks": checks}

    class Servers(http.server.BaseHTTPRequestHandler):
        protocol_version = "HTTP/1.1" if keep_alive else "HTTP/1.0"
        disable_nagle_algorithm = True

        def do_GET(self):
            address = urllib.parse.urlparse(self.path)
            cursor = int(urllib.parse.parse_qs(address.query).get("cursor", ["0"])[0])
            answer = routes[address.path](cursor)
            self.send_response(answer.status)
            for name, value in {"Content-Length": len(answer.body), **answer.headers}.items():
                self.send_header(name, value)
            try:
                self.end_headers()
                self.wfile.write(answer.body)
            except ConnectionError:
                pass  # The program needn't read an answer that it refuses.

        def log_message(self, *_):
            pass

    with http.server.ThreadingHTTPServer(("127.0.0.1", int(os.environ["PORT"])), Servers) as server:
        threading.Thread(target=server.serve_forever, kwargs={"poll_interval": 0.01}, daemon=True).start()
        url = f"http://127.0.0.1:{server.server_port}"
        settings = {"STATUS_URL": url, "PROBES_URL": url}
        try:
            return subprocess.run([os.environ["PROGRAM"], *arguments], env=settings, capture_output=True, text=True)
        finally:
            server.shutdown()
