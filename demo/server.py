"""Runs the built program, whose path is in PROGRAM, for the scripts in test/ and slow/."""
import contextlib
import os
import subprocess
import time
import urllib.request

from refinery import URL


@contextlib.contextmanager
def running():
    """The server keeps its data in the current folder, and is killed without warning at the end."""
    settings = os.path.join(os.path.dirname(os.path.abspath(__file__)), "settings.sh")
    with open("server.log", "a") as log:
        server = subprocess.Popen(["sh", "-c", '. "$0" && exec "$PROGRAM"', settings], stderr=log)
    try:
        for _ in range(600):
            with contextlib.suppress(OSError), urllib.request.urlopen(URL + "/healthz", timeout=5):
                break
            assert server.poll() is None, open("server.log").read()
            time.sleep(0.1)
        yield server
    finally:
        server.kill()
        server.wait()
