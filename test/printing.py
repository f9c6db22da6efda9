#!/usr/bin/env python3
"""Prints the largest vote's letters and notice to PDF in Chromium, and counts the sheets.

A scene can't do this, since its browser doesn't split a page into sheets.
"""
import base64, contextlib, fcntl, json, os, re, shutil, subprocess, sys, time, urllib.request, uuid
from datetime import datetime, timedelta, timezone

URL = os.environ["URL"]
PAINTS = {"walls": "#a3b18a", "base": "#588157", "trim": "#ffffff", "doors": "#344e41"}

# Each has 600 characters, and is hard to fit in its own way.
MESSAGES = [
    "W" * 600,
    ("W" * 29 + " ") * 20,
    "W\n" * 300,
    "W\n" * 4 + "W" * 592,
    "🎨" * 600,
]


# The widest letter, in words that are each just too long to share a line.
def wide(length, word):
    return (("W" * word + " ") * length)[:length - 1] + "W"


def until(find, seconds=120):
    deadline = time.monotonic() + seconds
    while not (found := find()):
        assert time.monotonic() < deadline, "gave up waiting"
        time.sleep(0.1)
    return found


class Client:
    cookie = ""

    def call(self, export, **arguments):
        headers = {"content-type": "application/json", "cookie": self.cookie, "origin": URL,
                   "idempotency-key": str(uuid.uuid4())}
        request = urllib.request.Request(f"{URL}/_calls/{export}", json.dumps(arguments).encode(), headers)
        with urllib.request.urlopen(request) as reply:
            self.cookie = reply.headers.get("set-cookie", self.cookie).split(";")[0]
            return json.load(reply)


class Browser:
    """Drives Chromium by its DevTools protocol, which it speaks on descriptors 3 and 4."""

    def __init__(self, program):
        (its_input, commands), (replies, its_output) = os.pipe(), os.pipe()
        ends = [fcntl.fcntl(end, fcntl.F_DUPFD, 10) for end in (its_input, its_output)]
        self.process = subprocess.Popen(
            [program, "--headless", "--no-sandbox", "--remote-debugging-pipe", "--user-data-dir=profile"],
            preexec_fn=lambda: (os.dup2(ends[0], 3), os.dup2(ends[1], 4)),
            close_fds=False, stderr=subprocess.DEVNULL)
        for end in (its_input, its_output, *ends):
            os.close(end)
        self.commands, self.replies, self.unread, self.session = commands, replies, bytearray(), {}
        tab = self.send("Target.createTarget", url="about:blank")
        self.session = self.send("Target.attachToTarget", flatten=True, **tab)

    def send(self, method, **params):
        os.write(self.commands, json.dumps({"id": 1, "method": method, "params": params, **self.session}).encode() + b"\0")
        while True:
            while 0 not in self.unread:
                self.unread += os.read(self.replies, 1 << 20) or sys.exit("Chromium stopped")
            text, _, self.unread = self.unread.partition(b"\0")
            reply = json.loads(text)
            if "id" in reply:
                return reply.get("result") if "error" not in reply else sys.exit(f"{method}: {reply}")

    def evaluate(self, expression):
        return self.send("Runtime.evaluate", expression=expression, returnByValue=True)["result"].get("value")

    def expect_sheets(self, path, count):
        self.send("Page.navigate", url=URL + path)
        until(lambda: self.evaluate(f"location.pathname == '{path}' && document.querySelectorAll('.sheet').length == {count}"))
        stream = self.send("Page.printToPDF", preferCSSPageSize=True, generateTaggedPDF=False, transferMode="ReturnAsStream")["stream"]
        pdf = b""
        while not (part := self.send("IO.read", handle=stream, size=1 << 22))["eof"] or part["data"]:
            pdf += base64.b64decode(part["data"])
        sizes = [(round(float(width)), round(float(height)))
                 for width, height in re.findall(rb"/MediaBox \[0 0 ([\d.]+) ([\d.]+)\]", pdf)]
        assert sizes == [(595, 842)] * count, f"{path} printed on {len(sizes)} sheets of {set(sizes)}"

        # What's too tall goes on to another sheet, but what's too wide would be cut off.
        assert self.evaluate("(sheet => sheet.scrollWidth <= sheet.clientWidth)(document.querySelector('.sheet'))")


def open_vote(office, message, scheme_count, household_count):
    details = {"building": wide(80, 19), "message": message}
    vote_id = office.call("drafts/create", details=details)
    for number in range(scheme_count):
        design = {"name": f"{wide(38, 12)}{number:02}", "description": "W" * 300, "paints": PAINTS}
        office.call("drafts/add_scheme", id=vote_id, design=design)
    office.call("roll/add", id=vote_id, names=f"{'W' * 36}0001..{household_count}")
    terms = {"details": details, "schemes": office.call("votes/get", id=vote_id)["schemes"],
             "households": [entry["name"] for entry in office.call("roll/list", id=vote_id)]}
    closes_at = datetime.now(timezone.utc) + timedelta(hours=1)
    office.call("polls/open", id=vote_id, seen=terms, closes_at=closes_at.isoformat())
    return vote_id


def sign_up(number):
    resident, account = Client(), {"name": "R", "email": f"r{number}@example.com", "password": "a-password"}
    resident.call("account/join", code=None, **account)
    code = until(lambda: re.search(rf'to "r{number}@.*\n.*mail: +(\S+)', open("log").read()), 20)[1]
    resident.call("account/join", code=code, **account)
    return resident


# Rankings that agree give the longest timeline. If they take turns over the last few that run out,
# those tie, which adds a sentence on the runner-up.
def closed_vote(office, residents, scheme_count, tied_places):
    vote_id = open_vote(office, "", scheme_count, len(residents))
    for turn, (resident, entry) in enumerate(zip(residents, office.call("roll/list", id=vote_id))):
        ranking = list(range(scheme_count))
        tied = ranking[tied_places]
        ranking[tied_places] = [tied[(turn + at) % len(tied)] for at in range(len(tied))]
        resident.call("homes/join", code=entry["code"])
        resident.call("rankings/save", id=vote_id, seen=None, worst_first=ranking)
    office.call("closing/close_early", id=vote_id, seen=0)
    return vote_id


def is_up():
    with contextlib.suppress(OSError):
        return urllib.request.urlopen(f"{URL}/healthz")


def main():
    chromium = os.environ.get("CHROME_PATH") or shutil.which("chromium")
    if not chromium:
        return open(os.environ["SKIP_FILE"], "w").write("Chromium isn't installed")

    settings = {"ADMIN_EMAIL": "admin@example.com", "ADMIN_PASSWORD": "a-password", "SMTP": "log",
                "SITE_URL": "https://repainting.housing-office.a-long-borough-name.example"}
    with contextlib.ExitStack() as running:
        server = subprocess.Popen([os.environ["PROGRAM"]], env=os.environ | settings,
                                  stdout=open("log", "w"), stderr=subprocess.STDOUT)
        running.callback(lambda: (server.terminate(), server.wait()))
        browser = Browser(chromium)
        running.callback(lambda: (browser.process.terminate(), browser.process.wait()))
        until(is_up)
        office = Client()
        office.call("account/sign_in", email="admin@example.com", password="a-password")
        name, value = office.cookie.split("=", 1)
        browser.send("Network.setCookie", url=URL, name=name, value=value)

        for message in MESSAGES:
            for scheme_count in (6, 12):  # Six get larger patches of paint.
                vote_id = open_vote(office, message, scheme_count, 3)
                browser.expect_sheets(f"/votes/{vote_id}/letters", 3)
        residents = [sign_up(number) for number in range(4)]
        for scheme_count in (6, 12):  # Six get larger type.
            for household_count, tied_places in ((3, slice(0)), (4, slice(-3, -1)), (3, slice(-3, None))):
                vote_id = closed_vote(office, residents[:household_count], scheme_count, tied_places)
                browser.expect_sheets(f"/votes/{vote_id}/notice", 1)
                words = browser.evaluate("document.querySelector('.runner-up').innerText")
                assert "The runner-up is W" in words and ("tie order" in words) == (tied_places != slice(0)), words
        browser.expect_sheets(f"/votes/{open_vote(office, MESSAGES[0], 12, 1000)}/letters", 1000)


if __name__ == "__main__":
    main()
