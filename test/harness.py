"""What the scripts here share: the built server, and a client for it."""
import http.client
import json
import os
import re
import subprocess
import time
import zipfile
from contextlib import contextmanager
from pathlib import Path

PARTS_PER_WIN = 232_792_560
LOG = Path("server.log")


def exports(kind):
    """Gives the name of each query or each mutation, and the parameters that the page passes."""
    for file in sorted((Path(__file__).parent.parent / "src").glob("*.stet")):
        for name, signature in re.findall(rf"export {kind} (\w+)\(([^)]*)\)", file.read_text()):
            parameters = re.findall(r"(\w+):", signature)
            yield f"{file.stem}/{name}", [it for it in parameters if it not in ("user", "db", "tx")]


def wait_for_log(pattern):
    for _ in range(3000):
        if found := re.search(pattern, LOG.read_text(), re.DOTALL):
            return found
        time.sleep(0.02)
    raise SystemExit(f"the server never logged {pattern}:\n{LOG.read_text()[-2000:]}")


@contextmanager
def server(folder="data"):
    with LOG.open("w") as log:
        settings = {**os.environ, "SMTP": "log", "DATA": folder}
        process = subprocess.Popen(os.environ["PROGRAM"], env=settings, stdout=log, stderr=log)
    try:
        wait_for_log(r"ready \d+")
        yield
    finally:
        process.kill()
        process.wait()


def server_on(saved_data):
    """Starts the server on what an earlier version saved."""
    os.umask(0o077)
    folder = Path(saved_data).stem
    with zipfile.ZipFile(Path(__file__).parent / "saved_data" / saved_data) as saved:
        saved.extractall(folder)
    return server(folder)


class Player:
    def __init__(self, name):
        self.name = name
        self.headers = {"content-type": "application/json"}
        self.login = {"email": f"{name}@example.com", "password": "a-password"}

    def joined(self):
        self.call("account/join", name=self.name, **self.login)
        code = wait_for_log(rf"{self.name}@example\.com.*?mail: +(\w+-\w+-\w+)\n")[1]
        self.call("account/join", name=self.name, **self.login, code=code)
        return self

    def signed_in(self):
        self.call("account/sign_in", **self.login)
        return self

    def start_club(self, name, players):
        """Starts a club, has the players join it, and returns its id."""
        club_id = self.call("clubs/start", name=name)
        for player in players:
            self.invite(club_id, player)
        return club_id

    def invite(self, club_id, player):
        code = self.call("roster/invite_code", club_id=club_id)
        player.call("roster/join", club_id=club_id, code=code, name=player.name)

    def id_in(self, club_id):
        return self.call("clubs/one", club_id=club_id)["my_id"]

    def call(self, export, **arguments):
        status, body = self.post(export, arguments)
        assert status == 200, (export, status, body)
        return json.loads(body)

    def post(self, export, arguments):
        connection = http.client.HTTPConnection("127.0.0.1", int(os.environ["PORT"]), timeout=60)
        connection.request("POST", f"/_calls/{export}", json.dumps(arguments), self.headers)
        reply = connection.getresponse()
        body = reply.read()
        connection.close()
        if cookie := reply.getheader("set-cookie"):
            self.headers["cookie"] = cookie.split(";")[0]
        return reply.status, body
