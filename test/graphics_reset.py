#!/usr/bin/env python3
"""Restarts a real Chromium's graphics under the built site, which a page test can't do."""
import contextlib, functools, http.server, json, os, shutil, subprocess, sys, tempfile, threading, time

CHROMIUM = os.environ.get("CHROME_PATH") or shutil.which("chromium")

# These put the canvases on a GPU, which is drawn in software if the machine has none.
FLAGS = """--headless --no-sandbox --remote-debugging-pipe --window-size=820,560
    --force-prefers-reduced-motion --use-gl=angle --use-angle=swiftshader
    --enable-unsafe-swiftshader --ignore-gpu-blocklist --enable-gpu-rasterization""".split()

# Each canvas, shrunk to 8 by 8. It's read through a copy, since reading may move it off the GPU.
THUMBNAILS = """[...document.querySelectorAll("canvas")].map(canvas => {
    const pen = new OffscreenCanvas(8, 8).getContext("2d", {willReadFrequently: true})
    pen.imageSmoothingQuality = "high"
    pen.drawImage(canvas, 0, 0, 8, 8)
    return [...pen.getImageData(0, 0, 8, 8).data]
})"""


class Files(http.server.SimpleHTTPRequestHandler):
    def log_message(self, *_):
        pass


class Tab:
    """A tab, driven through Chromium's debugging protocol."""

    def __init__(self, chromium):
        self.chromium, self.unread, self.session, self.count = chromium, b"", {}, 0
        target = self.call("Target.createTarget", url="about:blank")
        self.session = self.call("Target.attachToTarget", flatten=True, **target)

    def call(self, method, **params):
        self.count += 1
        session = {} if method.startswith("Browser.") else self.session
        request = {"id": self.count, "method": method, "params": params, **session}
        self.chromium.stdin.write(json.dumps(request).encode() + b"\0")
        self.chromium.stdin.flush()
        while True:
            while b"\0" not in self.unread:
                self.unread += self.chromium.stdout.read1() or sys.exit("Chromium has gone")
            text, self.unread = self.unread.split(b"\0", 1)
            reply = json.loads(text)
            if reply.get("id") == self.count:
                assert "error" not in reply, reply
                return reply["result"]

    def run(self, script):
        reply = self.call("Runtime.evaluate", expression=script, returnByValue=True, awaitPromise=True)
        assert "exceptionDetails" not in reply, reply
        return reply["result"].get("value")

    def press(self, label):
        button = f"""[...document.querySelectorAll("button")]
            .find(it => (it.ariaLabel ?? it.textContent) == {json.dumps(label)})"""
        expect_soon(lambda: self.run(f"!!{button}"), f"there's no {label}")
        self.run(f"{button}.click()")
        self.settle()

    def settle(self):
        frames = "new Promise(done => requestAnimationFrame(() => requestAnimationFrame(done)))"
        expect_soon(lambda: self.run(f"{frames}.then(() => !document.querySelector('#ahead'))"), "no landing")
        self.run(frames)

    def pictures(self):
        return self.run(THUMBNAILS)

    def restart_graphics(self):
        self.run("window.restored = 0; addEventListener('contextrestored', () => restored++, true)")
        self.call("Browser.crashGpuProcess")
        expect_soon(lambda: self.run("restored > 0"), "the graphics didn't restart")

    def wipe_canvases(self, is_told):
        """Stands in for a browser that loses every canvas on the page, wherever it's kept."""
        self.run(f"""for (const canvas of document.querySelectorAll("canvas")) {{
            canvas.getContext("2d").reset()
            if ({json.dumps(is_told)}) canvas.dispatchEvent(new Event("contextrestored"))
        }}""")

    def expect_pictures(self, wanted):
        """Painting on and off the GPU differs by a few levels."""
        assert all(len(set(it)) > 2 for it in wanted), "a picture is blank"

        def differing():
            pairs = enumerate(zip(self.pictures(), wanted, strict=True))
            return [i for i, pair in pairs if max(abs(a - b) for a, b in zip(*pair)) > 16]

        expect_soon(lambda: not differing(), lambda: f"canvases {differing()} didn't come back")


def expect_soon(condition, complaint):
    deadline = time.monotonic() + 30
    while not condition():
        assert time.monotonic() < deadline, complaint() if callable(complaint) else complaint
        time.sleep(0.1)


@contextlib.contextmanager
def in_snowfall_with_the_sled(address):
    with tempfile.TemporaryDirectory(ignore_cleanup_errors=True) as profile:
        # Chromium reads the protocol from descriptor 3, and writes it to 4.
        command = ["sh", "-c", 'exec "$@" 3<&0 4>&1 >/dev/null 2>&1', "sh", CHROMIUM, *FLAGS]
        chromium = subprocess.Popen(
            [*command, f"--user-data-dir={profile}"], stdin=subprocess.PIPE, stdout=subprocess.PIPE
        )
        try:
            tab = Tab(chromium)
            tab.call("Page.navigate", url=address)
            tab.press("Take the sled")
            tab.press("Go through low Ruby")
            yield tab
        finally:
            chromium.terminate()
            chromium.wait()


def the_pictures_come_back_after_a_restart(tab):
    before = tab.pictures()
    assert len(before) == 5, "the garden, two keepsakes and two cards"
    tab.restart_graphics()
    tab.expect_pictures(before)


def every_canvas_comes_back_however_it_was_lost(tab):
    for page in ["Map", "Routes"]:
        tab.press(page)
        before = tab.pictures()
        if page == "Map":
            tab.restart_graphics()
            tab.expect_pictures(before)
        tab.wipe_canvases(is_told=True)
        tab.expect_pictures(before)


def if_the_page_is_not_told_they_come_back_by_the_next_move(tab):
    for move in ["Swap the sled for the anchor", "Go through low Ruby"]:
        tab.wipe_canvases(is_told=False)
        tab.press(move)
        after = tab.pictures()

        # They should be just as they are when they're painted afresh.
        tab.wipe_canvases(is_told=True)
        tab.expect_pictures(after)


def main():
    if not CHROMIUM:
        with open(os.environ["SKIP_FILE"], "w") as reason:
            return reason.write("There's no Chromium.")

    files = functools.partial(Files, directory=os.environ["SITE"])
    server = http.server.ThreadingHTTPServer(("127.0.0.1", 0), files)
    threading.Thread(target=server.serve_forever, daemon=True).start()
    with in_snowfall_with_the_sled(f"http://127.0.0.1:{server.server_port}/") as tab:
        the_pictures_come_back_after_a_restart(tab)
        every_canvas_comes_back_however_it_was_lost(tab)
        if_the_page_is_not_told_they_come_back_by_the_next_move(tab)


main()
