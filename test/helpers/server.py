"""Runs the built server, which PROGRAM names, on PORT, and calls it one request at a time."""
import contextlib
import http.client
import json
import os
import resource
import subprocess
import time

PORT = int(os.environ["PORT"])
STAFF = "a-long-token-for-sam"
LARGEST = 50_000_000

# A full page of notices, each in the most languages, with the longest tags.
NAMES = [f"area-{number:02}" for number in range(50)]
TAGS = [f"l{number:07}-abcdefgh-abcdefgh-abcdefgh" for number in range(64)]


@contextlib.contextmanager
def running(**settings):
    """Kills the server afterward. The next one has the same data, unless DATA says otherwise."""
    env = {**os.environ, "STAFF_TOKENS": f"sam:{STAFF}", **settings}
    server = subprocess.Popen([os.environ["PROGRAM"]], env=env, stdout=subprocess.PIPE)
    try:
        assert server.stdout.readline(), "the server didn't start"
        yield server
    finally:
        server.kill()
        server.wait()


def running_afresh(**settings):
    return running(DATA=f"data-{time.monotonic_ns()}", **settings)


def allow_many_files():
    most_files = resource.getrlimit(resource.RLIMIT_NOFILE)[1]
    resource.setrlimit(resource.RLIMIT_NOFILE, (most_files, most_files))


def call(method, path, body=None, key=None, headers=None):
    headers = dict(headers or {})
    if key:
        headers["authorization"] = f"Bearer {key}"
    if isinstance(body, dict):
        body, headers["content-type"] = json.dumps(body), "application/json"
    connection = http.client.HTTPConnection("127.0.0.1", PORT, timeout=40)
    try:
        connection.request(method, path, body, headers)
        reply = connection.getresponse()
        return reply, reply.read()
    finally:
        connection.close()


def as_staff(method, path, body=None):
    reply, contents = call(method, path, body, STAFF)
    assert reply.status < 300, (path, reply.status, contents)
    return json.loads(contents) if contents else None


def release(name, editions, language=None, urgency="critical", title=None):
    new = {"title": title or name, "urgency": urgency, "language": language}
    draft = as_staff("POST", f"/notices/{name}/versions", new)
    version = f"/notices/{name}/versions/{draft['number']}"
    for edition, contents in editions.items():
        as_staff("PUT", f"{version}/editions/{edition}", contents)
    return as_staff("POST", f"{version}/publish")


def translate(name, language, editions):
    for edition, contents in editions.items():
        path = f"/notices/{name}/versions/1/editions/{edition}"
        assert call("PUT", path, contents, STAFF, {"content-language": language})[0].status == 201


def set_budget(bytes_per_second, responder_percent):
    as_staff("PUT", "/budget", {"bytes_per_second": bytes_per_second, "responder_percent": responder_percent})


def release_full_page():
    for name in NAMES:
        release(name, {TAGS[0]: TAGS[0]}, TAGS[0])
        for tag in TAGS[1:]:
            translate(name, tag, {tag: tag})


def timed(what, ask):
    began = time.monotonic()
    answer = ask()
    print(f"{what}: {(time.monotonic() - began) * 1000:.1f} ms")
    return answer
