"""A pretend control server to try the command on: python3 control_server.py MACHINE PORT

Each magnet starts in the middle of its range. The server stops by itself after ten minutes.
"""
import http.server
import json
import sys
import threading
import time


class Supply:
    def __init__(self, magnet, ramp_seconds):
        self.ramp_seconds = ramp_seconds
        self.origin = self.setpoint = (magnet["min_amps"] + magnet["max_amps"]) / 2
        self.started = float("-inf")
        self.revision = 0
        self.changed_by = None
        self.history = []

    def status(self):
        done = min((time.monotonic() - self.started) / self.ramp_seconds, 1)
        return {
            "amps": self.origin + (self.setpoint - self.origin) * done,
            "setpoint": self.setpoint,
            "state": "idle" if done == 1 else "ramping",
            "revision": self.revision,
            "trips": 0,
            "changed_by": self.changed_by,
        }

    def ramp(self, to, by):
        self.origin = self.status()["amps"]
        self.setpoint, self.changed_by, self.started = to, by, time.monotonic()
        self.revision += 1
        self.history.append(to)


class Handler(http.server.BaseHTTPRequestHandler):
    protocol_version = "HTTP/1.1"
    disable_nagle_algorithm = True

    def do_GET(self):
        with self.server.lock:
            magnets = [{"name": name, **supply.status()} for name, supply in self.server.supplies.items()]
        self.reply(200, {"magnets": magnets})

    def do_POST(self):
        ramp = json.loads(self.rfile.read(int(self.headers["Content-Length"])))
        supplies = self.server.supplies
        with self.server.lock:
            is_current = all(supplies[name].revision == seen for name, seen in ramp.get("if_revisions", {}).items())
            if is_current:
                supplies[ramp["magnet"]].ramp(ramp["to"], ramp["by"])
        self.reply(202 if is_current else 409, {})

    def reply(self, status, value):
        body = json.dumps(value).encode()
        self.send_response(status)
        self.send_header("Content-Length", str(len(body)))
        self.end_headers()
        self.wfile.write(body)

    def log_message(self, *_):
        pass


class Server(http.server.ThreadingHTTPServer):
    request_queue_size = 64


def start(machine, port, ramp_seconds=0.5):
    server = Server(("127.0.0.1", port), Handler)
    server.supplies = {magnet["name"]: Supply(magnet, ramp_seconds) for magnet in machine["magnets"]}
    server.lock = threading.Lock()
    threading.Thread(target=server.serve_forever, daemon=True).start()
    return server


if __name__ == "__main__":
    with open(sys.argv[1]) as file:
        start(json.load(file), int(sys.argv[2]))
    time.sleep(600)
