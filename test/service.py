"""Starts and calls the built server, for the scripts in this folder."""
import contextlib, http.client, json, os, pathlib, subprocess, tarfile, time


def restore(archive_name):
    """Unpacks data that an earlier build saved, for the server to open."""
    with tarfile.open(pathlib.Path(__file__).with_name(archive_name)) as archive:
        pathlib.Path("data").mkdir(0o700)
        for member in archive:
            pathlib.Path(member.name).write_bytes(archive.extractfile(member).read())


def _start():
    global server, connection
    server = subprocess.Popen([os.environ["PROGRAM"]], stdout=subprocess.PIPE, stderr=open("log", "a"))
    assert server.stdout.readline(), "the server didn't start"
    connection = http.client.HTTPConnection("127.0.0.1", int(os.environ["PORT"]), timeout=60)


@contextlib.contextmanager
def serving():
    """Runs the server until the block ends."""
    _start()
    try:
        yield
    finally:
        server.kill()


def restart():
    """Kills the server, and starts it again on the same data."""
    server.kill()
    server.wait()
    _start()


def stop_cleanly():
    server.terminate()
    assert server.wait(30) == 0, "the server didn't stop cleanly"


def call(token, method, path, body=None, label=None, refusal=None):
    headers = {"content-type": "application/json"}
    if token:
        headers["authorization"] = "Bearer " + token
    began = time.monotonic()
    connection.request(method, path, None if body is None else json.dumps(body), headers)
    reply = connection.getresponse()
    text = reply.read()
    assert reply.status == refusal if refusal else reply.status < 300, (method, path, reply.status, text)
    if label:
        print(f"{label}: {(time.monotonic() - began) * 1000:.0f} ms, {len(text)} bytes", flush=True)
    return json.loads(text) if text else None


def join(name):
    return call(None, "POST", "/join", {"name": name, "password": "a long password"})["token"]


def log_in(name):
    return call(None, "POST", "/login", {"name": name, "password": "a long password"})["token"]


def saved_family(token):
    """The path of the one family in data that was restored."""
    return "/families/" + call(token, "GET", "/families")["families"][0]["id"]


class Family:
    def __init__(self, restorer):
        self.restorer = restorer
        self.path = "/families/" + call(restorer, "POST", "/families", {"name": "Byrne"})["id"]

    def add(self, kind, **fields):
        return call(self.restorer, "POST", f"{self.path}/{kind}", fields)["id"]

    def correct(self, place, label=None, refusal=None, **fields):
        return call(self.restorer, "PUT", f"{self.path}/places/{place}", fields, label, refusal)

    def pick(self, member, picture, label=None, refusal=None):
        return call(self.restorer, "PUT", f"{self.path}/members/{member}/pick", {"picture": picture}, label, refusal)

    def say(self, kind, label=None, comment="", **fields):
        body = {"says": {"kind": kind, **fields}, "comment": comment}
        return call(self.restorer, "POST", self.path + "/clues", body, label)
