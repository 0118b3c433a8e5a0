"""Starts the built server, and calls it as a browser would."""
import http.client
import os
import subprocess
import threading
from urllib.parse import urlencode

PORT = int(os.environ["PORT"])


class PerThread(threading.local):
    def __init__(self):
        self.connection = http.client.HTTPConnection("127.0.0.1", PORT, timeout=60)


this_thread = PerThread()


def start():
    this_thread.connection.close()
    settings = {**os.environ, "ADMIN_NAME": "boss", "ADMIN_PASSWORD": "boss password"}
    server = subprocess.Popen(
        [os.environ["PROGRAM"]], env=settings, stdout=subprocess.PIPE, stderr=open("log", "a")
    )
    assert server.stdout.readline().startswith(b"ready"), open("log").read()
    return server


class Person:
    def __init__(self, path, name):
        self.cookie = ""
        self.password = {"password": f"{name} password"}
        reply = self.send("POST", path, {"name": name, **self.password})
        reply.read()
        self.cookie = reply.getheader("set-cookie").split(";")[0]

    def send(self, method, path, form=None):
        headers = {"content-type": "application/x-www-form-urlencoded"}
        if self.cookie:
            headers["cookie"] = self.cookie
        this_thread.connection.request(method, path, urlencode(form or {}, doseq=True), headers)
        return this_thread.connection.getresponse()

    def get(self, path):
        reply = self.send("GET", path)
        assert reply.status == 200, (path, reply.status)
        return reply.read().decode("utf-8-sig")

    def post(self, path, form=None, status=303):
        reply = self.send("POST", path, form)
        assert reply.status == status, (path, reply.status)
        reply.read()
        return reply.getheader("location")
