"""Starts the built server, and calls it as a browser would."""
import http.client
import os
import re
import subprocess
import threading
from urllib.parse import urlencode

PORT = int(os.environ["PORT"])


class PerThread(threading.local):
    def __init__(self):
        self.connection = http.client.HTTPConnection("127.0.0.1", PORT, timeout=60)


this_thread = PerThread()


class Server:
    """Runs for the length of a `with` block, on the data in the working folder."""

    def __init__(self, admin_password="boss password"):
        self.admin_password = admin_password

    def __enter__(self):
        self.start()
        return self

    def __exit__(self, *_):
        self.process.kill()

    def start(self):
        this_thread.connection.close()
        settings = {**os.environ, "ADMIN_NAME": "boss", "ADMIN_PASSWORD": self.admin_password}
        self.process = subprocess.Popen(
            [os.environ["PROGRAM"]], env=settings, stdout=subprocess.PIPE, stderr=open("log", "a")
        )
        assert self.process.stdout.readline().startswith(b"ready"), open("log").read()

    def kill_and_restart(self):
        self.process.kill()
        self.process.wait()
        self.start()

    def stop_cleanly(self):
        self.process.terminate()
        assert self.process.wait(timeout=15) == 0


class Person:
    def __init__(self, path, name):
        self.cookie = ""
        self.password = {"password": f"{name} password"}
        reply = self.send("POST", path, {"name": name, **self.password})
        reply.read()
        self.cookie = reply.getheader("set-cookie").split(";")[0]

    def send(self, method, path, form=None):
        headers = {"content-type": "application/x-www-form-urlencoded"}
        if self.cookie:
            headers["cookie"] = self.cookie
        this_thread.connection.request(method, path, urlencode(form or {}, doseq=True), headers)
        return this_thread.connection.getresponse()

    def get(self, path):
        reply = self.send("GET", path)
        assert reply.status == 200, (path, reply.status)
        return reply.read().decode("utf-8-sig")

    def post(self, path, form=None, status=303):
        reply = self.send("POST", path, form)
        assert reply.status == status, (path, reply.status)
        reply.read()
        return reply.getheader("location")

    def count_on_all_pages(self, path, text):
        count, query = 0, "?from="
        while query:
            page = self.get(path + query)
            count += page.count(text)
            query = "".join(re.findall(r"href='(\?from=[^']+)'", page))
        return count


def sign_in_boss():
    return Person("/login", "boss")


def boss_and_ann():
    """Signs in the admin of a new shop, who makes Ann its technician."""
    boss, ann = sign_in_boss(), Person("/join", "ann")
    boss.post(re.search(r"/people/\w+/role", boss.get("/people"))[0], {"role": "technician"})
    return boss, ann
