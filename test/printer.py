"""Prints the built page with Chromium, and reads back the words on each sheet of paper."""
import base64
import fcntl
import functools
import http.server
import json
import os
import re
import shutil
import signal
import subprocess
import sys
import tempfile
import threading
import time
import zlib
from collections import namedtuple

# `x` and `y` are where the text starts, in millimetres from the paper's top left corner.
Piece = namedtuple("Piece", "text x y")
Page = namedtuple("Page", "width height pieces")

MM_PER_POINT = 25.4 / 72

# These are in millimetres. The guide has a blank to write in below each box's name.
MARGIN = 10
BLANK_HEIGHT = 7


def limit_time(seconds=180):
    """Ends a script that runs too long by an exception, so that Chromium is stopped too."""
    signal.signal(signal.SIGALRM, lambda *_: sys.exit("Chromium took too long"))
    signal.alarm(seconds)


def is_box_name(text):
    return re.fullmatch(r"[A-Z]\d+", text)


def check_margins(page):
    for piece in page.pieces:
        assert MARGIN - 0.5 <= piece.x <= 210 - MARGIN, piece
        assert MARGIN <= piece.y <= 297 - MARGIN, piece


def check_room_for_blank(piece):
    assert piece.y + BLANK_HEIGHT <= 297 - MARGIN, f"{piece} has lost its blank"


class QuietFiles(http.server.SimpleHTTPRequestHandler):
    def log_message(self, *_):
        pass


class Browser:
    """A Chromium with one tab, which is driven through a pair of pipes."""

    def __enter__(self):
        files = functools.partial(QuietFiles, directory=os.environ["SITE"])
        self.server = http.server.ThreadingHTTPServer(("127.0.0.1", 0), files)
        threading.Thread(target=self.server.serve_forever, daemon=True).start()
        self.profile = tempfile.mkdtemp()
        (its_input, commands), (replies, its_output) = os.pipe(), os.pipe()

        def use_pipes():
            ends = [fcntl.fcntl(end, fcntl.F_DUPFD, 10) for end in (its_input, its_output)]
            os.dup2(ends[0], 3)
            os.dup2(ends[1], 4)

        program = os.environ.get("CHROME_PATH") or os.environ.get("CHROME") or "chromium"
        flags = ["--headless", "--remote-debugging-pipe", f"--user-data-dir={self.profile}"]
        if os.geteuid() == 0:
            flags.append("--no-sandbox")  # Chromium won't start as root without this.
        self.process = subprocess.Popen(
            [program, *flags],
            preexec_fn=use_pipes,
            close_fds=False,
            start_new_session=True,
            stderr=subprocess.DEVNULL,
        )
        os.close(its_input)
        os.close(its_output)
        self.commands, self.replies, self.unread = open(commands, "wb"), replies, b""
        self.last_id, self.session = 0, {}
        tab = self.call("Target.createTarget", url="about:blank")
        self.session = self.call("Target.attachToTarget", flatten=True, **tab)
        return self

    def __exit__(self, *_):
        os.killpg(self.process.pid, signal.SIGKILL)
        self.process.wait()
        self.server.shutdown()
        shutil.rmtree(self.profile, ignore_errors=True)

    def call(self, method, **params):
        self.last_id += 1
        command = {"id": self.last_id, "method": method, "params": params, **self.session}
        self.commands.write(json.dumps(command).encode() + b"\0")
        self.commands.flush()
        while True:
            while b"\0" not in self.unread:
                more = os.read(self.replies, 1 << 20)
                assert more, "Chromium has stopped"
                self.unread += more
            message, self.unread = self.unread.split(b"\0", 1)
            reply = json.loads(message)
            if reply.get("id") == self.last_id:
                assert "result" in reply, reply
                return reply["result"]

    def evaluate(self, code):
        reply = self.call("Runtime.evaluate", expression=code, returnByValue=True)
        assert "exceptionDetails" not in reply, reply
        return reply["result"].get("value")

    def wait_for(self, selector):
        deadline = time.monotonic() + 60
        while not self.evaluate(f"!!document.querySelector({json.dumps(selector)})"):
            assert time.monotonic() < deadline, f"{selector} never appeared"
            time.sleep(0.05)

    def open(self, plan):
        keep = f"localStorage.setItem('plan', {json.dumps(json.dumps(plan))})"
        self.call("Page.enable")
        self.call("Page.addScriptToEvaluateOnNewDocument", source=keep)
        self.call("Page.navigate", url=f"http://127.0.0.1:{self.server.server_port}/")
        self.wait_for(".sheet")

    def click(self, label):
        buttons = "[...document.querySelectorAll('button')]"
        self.evaluate(f"{buttons}.find(it => it.textContent == {json.dumps(label)}).click()")

    def print(self):
        pdf = self.call("Page.printToPDF", preferCSSPageSize=True)["data"]
        return read_pdf(base64.b64decode(pdf))


def read_pdf(pdf):
    """Knows only as much of PDF as Chromium writes."""
    objects = {int(n): body for n, body in re.findall(rb"(?s)(\d+) 0 obj\n(.*?)\nendobj", pdf)}

    def linked(body, key):
        return objects[int(re.search(rb"/%s (\d+) 0 R" % key, body)[1])]

    def stream(body):
        return zlib.decompress(body.split(b"stream\n", 1)[1]).decode("latin-1")

    def pages_under(node):
        kids = re.search(rb"/Kids \[(.*?)\]", node, re.S)
        if not kids:
            return [node]
        return [it for n in re.findall(rb"(\d+) 0 R", kids[1]) for it in pages_under(objects[int(n)])]

    pages = []
    for page in pages_under(linked(linked(pdf, b"Root"), b"Pages")):
        width, height = map(float, re.search(rb"/MediaBox \[0 0 (\S+) (\S+)\]", page).groups())
        fonts = {
            name.decode(): letters_of(stream(linked(objects[int(n)], b"ToUnicode")))
            for name, n in re.findall(rb"/(F\d+) (\d+) 0 R", page)
        }
        pieces = pieces_of(stream(linked(page, b"Contents")), fonts, height)
        pages.append(Page(width * MM_PER_POINT, height * MM_PER_POINT, pieces))
    return pages


def letters_of(cmap):
    letters = {}
    for glyph, text in re.findall(r"(?m)^<(\w+)> <(\w+)>$", cmap):
        letters[int(glyph, 16)] = bytes.fromhex(text).decode("utf-16-be")
    for first, last, code in re.findall(r"(?m)^<(\w+)> <(\w+)> <(\w+)>$", cmap):
        for glyph in range(int(first, 16), int(last, 16) + 1):
            letters[glyph] = chr(int(code, 16) + glyph - int(first, 16))
    return letters


def pieces_of(content, fonts, height):
    # Nothing is rotated, so a transform is a scale and a shift for each of x and y.
    pieces, transforms = [], [(1, 1, 0, 0)]
    for line in content.splitlines():
        *values, operator = line.split() or [""]
        x_scale, y_scale, x_shift, y_shift = transforms[-1]
        if operator in ("cm", "Tm"):
            across, _, _, down, x, y = map(float, values)
            x, y = x * x_scale + x_shift, y * y_scale + y_shift
        if operator == "q":
            transforms.append(transforms[-1])
        elif operator == "Q":
            transforms.pop()
        elif operator == "cm":
            transforms[-1] = (across * x_scale, down * y_scale, x, y)
        elif operator == "Tf":
            letters = fonts[values[0][1:]]
        elif operator == "Tm":
            pieces.append(Piece("", x * MM_PER_POINT, (height - y) * MM_PER_POINT))
        elif operator == "Tj":
            glyphs = re.findall("....", values[-1].strip("<>"))
            text = "".join(letters[int(glyph, 16)] for glyph in glyphs)
            pieces[-1] = pieces[-1]._replace(text=pieces[-1].text + text)
    return [piece._replace(text=piece.text.strip()) for piece in pieces if piece.text.strip()]
