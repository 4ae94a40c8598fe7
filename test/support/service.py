# Starts the built server for a script, and calls it. PROGRAM is the server and PORT a free port.
import datetime
import http.client
import json
import os
import socket
import subprocess
import time

PORT = int(os.environ["PORT"])
MACHINES = ["east", "west", "north", "south", "spare", "fitful"]
START = datetime.datetime(2020, 1, 1)

# A page of 25 lines of 40 cells, which all have dots.
TEXT = [1 + 7 * at % 63 for at in range(1000)]


def tokens(*names):
    return ",".join(f"{name}:token-of-{name}-for-tests" for name in names)


SETTINGS = {
    **os.environ,
    "MACHINE_TOKENS": tokens(*MACHINES),
    "PROOFREADER_TOKENS": tokens("pia"),
    "MANAGER_TOKENS": tokens("meg"),
}


class Server:
    """Runs for as long as its `with` block does."""

    def __enter__(self):
        self.start()
        return self

    def __exit__(self, *_):
        self.kill()

    def start(self):
        with open("server.log", "a") as log:
            self.process = subprocess.Popen([os.environ["PROGRAM"]], env=SETTINGS, stdout=log, stderr=log)
        while self.process.poll() is None:
            try:
                socket.create_connection(("127.0.0.1", PORT)).close()
                return
            except ConnectionRefusedError:
                time.sleep(0.05)
        raise AssertionError("the server didn't start")

    def kill(self):
        self.process.kill()
        self.process.wait()

    def kill_and_restart(self):
        self.kill()
        self.start()

    def stop_cleanly(self):
        self.process.terminate()
        assert self.process.wait(30) == 0


def call(name, method, path, body=None, status=200):
    headers = {"Content-Type": "application/json", "Authorization": f"Bearer token-of-{name}-for-tests"}
    connection = http.client.HTTPConnection("127.0.0.1", PORT, timeout=60)
    connection.request(method, path, body and json.dumps(body, ensure_ascii=False).encode(), headers)
    response = connection.getresponse()
    text = response.read()
    connection.close()
    assert response.status == status, (path, response.status, text[:300])
    return json.loads(text)


def report(path):
    began = time.monotonic()
    reply = call("meg", "GET", path)
    print(f"{path}: {time.monotonic() - began:.2f} s")
    return reply


def post_run(machine, volume, source, pages, hour, status=201):
    at = (START + datetime.timedelta(hours=hour)).isoformat() + "Z"
    body = {"volume": volume, "source": source, "first_page": 1, "last_page": pages, "embossed_at": at}
    return call(machine, "POST", "/runs", body, status)


def braille(cells, width):
    text = "".join(chr(0x2800 + dots) for dots in cells)
    return [text[at:at + width] for at in range(0, len(text), width)]


def checked(page, expected, found, width=40):
    return {"page": page, "expected": braille(expected, width), "found": braille(found, width)}
