"""Runs the built server, and calls it, for the scripts here and in slow/."""
import contextlib
import http.client
import json
import os
import subprocess
import time

slowest = {}
tokens = {}


class Server:
    def start(self):
        self.process = subprocess.Popen([os.environ["PROGRAM"]], stdout=subprocess.PIPE, stderr=open("log", "a"))
        assert self.process.stdout.readline(), "the server didn't start"

    def kill(self):
        self.process.kill()
        self.process.wait()


@contextlib.contextmanager
def running_server():
    """Runs a server on which Cora and Ed have signed up, and then prints each route's slowest time."""
    server = Server()
    server.start()
    try:
        for person in ("cora", "ed"):
            tokens[person] = call(None, "POST", "/join", {"name": person, "password": "a long password"})["token"]
        yield server
    finally:
        server.kill()
    for route, seconds in slowest.items():
        print(f"{seconds:6.2f} s  {route}")


def call(who, method, path, body=None, status=(200, 201, 204)):
    connection = http.client.HTTPConnection("127.0.0.1", int(os.environ["PORT"]), timeout=60)
    headers = {"content-type": "application/json"}
    if who:
        headers["authorization"] = "Bearer " + tokens[who]
    began = time.monotonic()
    connection.request(method, path, None if body is None else json.dumps(body), headers)
    response = connection.getresponse()
    text = response.read()
    connection.close()
    route = " ".join([method] + path.split("?")[0].split("/")[3::2])
    slowest[route] = max(slowest.get(route, 0), time.monotonic() - began)
    assert response.status in status, (method, path, response.status, text[:300])
    return json.loads(text) if text else None


def open_small_matter():
    path = "/matters/" + call("cora", "POST", "/matters", {"project": "git"})["id"]
    call("ed", "POST", path + "/team", call("cora", "POST", path + "/invitations", {"role": "engineer"}))
    return path


def submit(path, name, lines, depends_on=(), to="2026-12-31", **options):
    text = f"--- a/f\n+++ b/f\n@@ -0,0 +1,{len(lines)} @@\n" + "".join(f"+{line}\n" for line in lines)
    written = {"from": "1900-01-01", "to": to}
    body = {"text": text, "written": written, "depends_on": list(depends_on)}
    return call("ed", "PUT", f"{path}/patches/{name}", body, **options)


def state(path, name, version, authors, status=(201,), **more):
    body = {"version": version, "origin": {"type": "own_time", "authors": authors}, "copying": {"type": "original"}}
    return call("ed", "POST", f"{path}/patches/{name}/statements", body | more, status)


def submit_most_questions(path, turn=0):
    return submit(path, "big", [it for n in range(4998) for it in (f"{turn}.{n}", "")])["version"]


# Each of the largest statement's exceptions covers every line, and has these in another order.
long_names = [f"{n}".ljust(100, "a") for n in range(10)]
largest_wording = {
    "note": "n" * 1000,
    "except": [
        {
            "lines": {"from": 1, "to": 10_000},
            "origin": {"type": "own_time", "authors": long_names[n % 10:] + long_names[:n % 10]},
            "copying": {"type": "original"},
        }
        for n in range(100)
    ],
}
