"""Starts and calls the built server, whose path is in PROGRAM and whose port is in PORT."""
import http.client
import json
import os
import subprocess


class Server:
    def __enter__(self):
        self.start()
        return self

    def __exit__(self, failure, *_):
        self.process.terminate()
        code = self.process.wait(timeout=30)
        assert failure or code == 0, f"the server exited with {code}"

    def start(self):
        settings = {**os.environ, "ADMIN_NAME": "admin", "ADMIN_PASSWORD": "admin password"}
        settings["TIME_ZONE"] = "UTC"
        self.process = subprocess.Popen(
            [os.environ["PROGRAM"]], env=settings, stdout=subprocess.PIPE, stderr=open("log", "a")
        )
        assert self.process.stdout.readline(), "the server didn't start"

    def crash_and_restart(self):
        self.process.kill()
        self.process.wait()
        self.start()

    def log_in(self, name):
        """Returns a function that sends this member's requests."""
        login = call(None, "POST", "/login", {"name": name, "password": f"{name} password"})
        return lambda *request: call(login["token"], *request)

    def hire(self, boss, name):
        """Adds a driver, and returns a function that sends their requests."""
        account = {"name": name, "password": f"{name} password", "role": "driver"}
        boss("POST", "/members", account, 201)
        return self.log_in(name)


def call(token, method, path, body=None, status=200):
    headers = {"Content-Type": "application/json"}
    if token:
        headers["Authorization"] = f"Bearer {token}"
    connection = http.client.HTTPConnection("127.0.0.1", int(os.environ["PORT"]), timeout=60)
    connection.request(method, path, None if body is None else json.dumps(body), headers)
    response = connection.getresponse()
    text = response.read()
    connection.close()
    assert response.status == status, f"{method} {path}: {response.status} {text[:300]}"
    return json.loads(text) if text else None
