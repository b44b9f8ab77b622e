"""Runs the built server, and calls its exports."""
import contextlib
import http.client
import json
import socket
import subprocess
import sys
import time

EMAIL, PASSWORD = "manager@example.com", "a-long-password"


class Client:
    def __init__(self, port, cookie=""):
        self.port, self.cookie = port, cookie
        self.connection = http.client.HTTPConnection("127.0.0.1", port, timeout=60)

    def call(self, export, **arguments):
        headers = {
            "content-type": "application/json",
            "origin": f"http://127.0.0.1:{self.port}",
            "cookie": self.cookie,
        }
        self.connection.request("POST", f"/_calls/{export}", json.dumps(arguments), headers)
        reply = self.connection.getresponse()
        body = reply.read()
        assert reply.status == 200, (export, reply.status, body)
        if cookies := reply.headers.get_all("set-cookie"):
            self.cookie = "; ".join(cookie.split(";")[0] for cookie in cookies)
        return json.loads(body)


def wait_for(port):
    for _ in range(600):
        with contextlib.suppress(ConnectionRefusedError):
            return socket.create_connection(("127.0.0.1", port)).close()
        time.sleep(0.1)
    sys.exit("the server didn't start")


@contextlib.contextmanager
def running(program, folder, port=0):
    """Gives a signed-in manager, and kills the server afterward. Port 0 stands for any."""
    with socket.create_server(("127.0.0.1", port)) as spare:
        port = spare.getsockname()[1]
    settings = {"PORT": str(port), "DATA": folder, "ADMIN_EMAIL": EMAIL, "ADMIN_PASSWORD": PASSWORD}
    with subprocess.Popen([program], env=settings, stderr=subprocess.DEVNULL) as server:
        try:
            wait_for(port)
            manager = Client(port)
            manager.call("account/sign_in", email=EMAIL, password=PASSWORD)
            yield manager
        finally:
            server.kill()
