"""What the scripts share. They run PROGRAM on PORT, beside the empty database at DATABASE_URL."""
import http.client
import json
import os
import subprocess
import time
from concurrent.futures import ThreadPoolExecutor
from contextlib import closing, contextmanager

ADMIN = "an-admin-token-for-this-script"
PORT = int(os.environ["PORT"])


def call(token, method, path, body=None, statuses=(200, 201), port=PORT, key=None):
    with closing(http.client.HTTPConnection("127.0.0.1", port, timeout=60)) as server:
        headers = {"Authorization": f"Bearer {token}", "Content-Type": "application/json"}
        if key:
            headers["Idempotency-Key"] = key
        server.request(method, path, body and json.dumps(body), headers)
        reply = server.getresponse()
        text = reply.read()
    assert reply.status in statuses, (method, path, reply.status, text)
    return json.loads(text)


def pages(token, path, query=""):
    page = call(token, "GET", f"{path}?{query}")
    yield from page["items"]
    while page.get("next"):
        page = call(token, "GET", f"{path}?{query}&after={page['next']}")
        yield from page["items"]


def hire(role, number=0):
    account = f"{role}-{number}"
    call(ADMIN, "POST", "/accounts", {"id": account, "name": account, "role": role})
    return call(ADMIN, "POST", f"/accounts/{account}/token")["token"]


def together(work, items):
    with ThreadPoolExecutor(16) as pool:
        list(pool.map(work, items))


@contextmanager
def timed(what):
    start = time.monotonic()
    yield
    print(f"{what}: {time.monotonic() - start:.2f} s", flush=True)


def wait_for(server, port):
    for _ in range(600):
        assert server.poll() is None, "the server stopped"
        try:
            return call(ADMIN, "GET", "/accounts", port=port)
        except ConnectionError:
            time.sleep(0.1)
    raise TimeoutError("the server didn't start")


@contextmanager
def serving(port=PORT):
    with open("server.log", "a") as log:
        settings = {**os.environ, "ADMIN_TOKEN": ADMIN, "PORT": str(port)}
        server = subprocess.Popen([os.environ["PROGRAM"]], env=settings, stdout=log, stderr=log)
    try:
        wait_for(server, port)
        yield
    except Exception:
        subprocess.run(["tail", "-20", "server.log"])
        raise
    finally:
        server.terminate()
        server.wait()
