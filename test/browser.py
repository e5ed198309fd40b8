"""Opens the built site in Chromium, with a microphone on its sound. The scripts use this."""
import array
import base64
import contextlib
import http.server
import json
import os
import queue
import select
import shutil
import signal
import tempfile
import threading
import time

PATIENCE_SECONDS = 120

# Whatever the page connects to its destination goes through a recorder on the way. That runs on
# the audio thread, so a busy machine can delay the recording but can't leave gaps in it.
MICROPHONE = """
window.recorded = []
window.AudioContext = class extends AudioContext {
  #output = this.createGain()
  constructor(options) {
    super({ ...options, sampleRate: %d })
    window.audio = this
    this.audioWorklet.addModule("/recorder.js").then(() => {
      const recorder = new AudioWorkletNode(this, "recorder")
      recorder.port.onmessage = message => recorded.push(message.data)
      this.#output.connect(recorder).connect(super.destination)
    })
  }
  get destination() { return this.#output }
}
"""

RECORDER = b"""
registerProcessor("recorder", class extends AudioWorkletProcessor {
  process([input]) {
    this.port.postMessage(input[0] ?? new Float32Array(128))
    return true
  }
})
"""

TAKE_RECORDING = """
recorded.splice(0).map(block => btoa(String.fromCharCode(...new Uint8Array(block.buffer))))
"""


class Connection:
    """A request gets through while it's "up", fails while it's "down", and waits for `release` if
    it came while it was "stalled"."""

    def __init__(self):
        self.state, self.stalled = "up", []

    def lets_through(self):
        if self.state != "stalled":
            return self.state == "up"
        answer = queue.Queue()
        self.stalled.append(answer)
        return answer.get()

    def release(self, is_answered):
        while self.stalled:
            self.stalled.pop(0).put(is_answered)


class Site(http.server.SimpleHTTPRequestHandler):
    def __init__(self, *args):
        super().__init__(*args, directory=os.environ["SITE"])

    def do_GET(self):
        if self.path != "/recorder.js":
            return super().do_GET() if self.server.connection.lets_through() else None
        self.send_response(200)
        self.send_header("Content-Type", "text/javascript")
        self.end_headers()
        self.wfile.write(RECORDER)

    def log_message(self, *args):
        pass


def button(label):
    """JavaScript that finds the first button with this label."""
    buttons = """[...document.querySelectorAll("button")]"""
    return f"{buttons}.find(it => it.textContent == {json.dumps(label)})"


class Tab:
    """Speaks the DevTools protocol over a pair of pipes. `connection` is its way to the site."""

    def __init__(self, commands, replies, sample_rate, connection):
        self.commands, self.replies = commands, replies
        self.sample_rate, self.connection = sample_rate, connection
        self.unread, self.last_id, self.session = b"", 0, {}
        target = self.call("Target.createTarget", url="about:blank")
        self.session = self.call("Target.attachToTarget", flatten=True, **target)
        self.call("Page.enable")

    def open_another(self):
        return Tab(self.commands, self.replies, self.sample_rate, self.connection)

    def call(self, method, **params):
        self.last_id += 1
        command = {"id": self.last_id, "method": method, "params": params, **self.session}
        os.write(self.commands, json.dumps(command).encode() + b"\0")
        while True:
            while b"\0" not in self.unread:
                is_ready = select.select([self.replies], [], [], PATIENCE_SECONDS)[0]
                more = os.read(self.replies, 1 << 20) if is_ready else b""
                assert more, f"Chromium didn't answer {method}"
                self.unread += more
            text, self.unread = self.unread.split(b"\0", 1)
            reply = json.loads(text)
            if reply.get("id") == self.last_id:
                assert "result" in reply, reply
                return reply["result"]

    def run(self, script):
        reply = self.call("Runtime.evaluate", expression=script, returnByValue=True)
        assert "exceptionDetails" not in reply, reply
        return reply["result"].get("value")

    def wait_until(self, what, condition):
        deadline = time.monotonic() + PATIENCE_SECONDS
        while not condition():
            assert time.monotonic() < deadline, f"gave up waiting for {what}"
            time.sleep(0.02)

    def wait_for_text(self, text):
        script = f"document.body?.textContent.includes({json.dumps(text)})"
        self.wait_until(f"“{text}”", lambda: self.run(script))

    def texts(self, selector):
        found = f"document.querySelectorAll({json.dumps(selector)})"
        return self.run(f"[...{found}].map(it => it.textContent)")

    def visit(self, url):
        """Loads the page afresh, even if only its fragment is new."""
        self.call("Page.navigate", url="about:blank")
        self.call("Page.navigate", url=url)
        self.wait_for_text("Take a breath")

    def go(self, steps):
        """Presses Forward, or Back for a negative number, and waits for the page to show."""
        history = self.call("Page.getNavigationHistory")
        entry = history["entries"][history["currentIndex"] + steps]
        self.arrive(lambda: self.call("Page.navigateToHistoryEntry", entryId=entry["id"]))

    def follow(self, url):
        self.arrive(lambda: self.call("Page.navigate", url=url))

    def reload(self):
        self.arrive(lambda: self.call("Page.reload"))

    def arrive(self, leave):
        self.run("""window.is_left = true, addEventListener("pageshow", () => is_left = false)""")
        leave()

        def has_arrived():
            try:
                return self.run("""!window.is_left && document.readyState == "complete" """)
            except AssertionError:  # There's no page to ask, between one and the next.
                return False

        self.wait_until("the next page", has_arrived)

    def press(self, code, shift=False):
        for kind in "keyDown", "keyUp":
            self.call("Input.dispatchKeyEvent", type=kind, code=code, modifiers=8 if shift else 0)

    def click(self, label):
        """Clicks with the mouse, since a script's click wouldn't allow sound to start."""
        box = self.run(f"{button(label)}.getBoundingClientRect().toJSON()")
        place = {"x": box["x"] + box["width"] / 2, "y": box["y"] + box["height"] / 2}
        for kind in "mousePressed", "mouseReleased":
            self.call("Input.dispatchMouseEvent", type=kind, button="left", clickCount=1, **place)

    def resize(self, width, height, is_phone):
        size = {"width": width, "height": height, "deviceScaleFactor": 1}
        self.call("Emulation.setDeviceMetricsOverride", mobile=is_phone, **size)
        self.call("Emulation.setTouchEmulationEnabled", enabled=is_phone, maxTouchPoints=5)
        self.wait_until("the new size", lambda: self.run("innerWidth") == width)

    def slide(self, label, value):
        self.run(f"""{{
          const slider = document.querySelector('input[aria-label="{label}"]')
          slider.value = {value}
          slider.dispatchEvent(new Event("input", {{ bubbles: true }}))
        }}""")

    def hide(self):
        self.call("Target.activateTarget", **self.call("Target.createTarget", url="about:blank"))
        self.wait_until("the tab to be hidden", lambda: self.run("document.hidden"))

    def record(self, seconds):
        """Gives all the sound since the last call, once there's at least this much of it."""
        samples = array.array("f")

        def has_enough():
            for block in self.run(TAKE_RECORDING):
                samples.frombytes(base64.b64decode(block))
            return len(samples) >= seconds * self.sample_rate

        self.wait_until("the audio to run", has_enough)
        return samples


@contextlib.contextmanager
def open_tab(address, sample_rate):
    program = os.environ.get("CHROME_PATH") or shutil.which("chromium") or "google-chrome"
    server = http.server.ThreadingHTTPServer(("127.0.0.1", 0), Site)
    server.connection = Connection()
    threading.Thread(target=server.serve_forever, daemon=True).start()
    profile = tempfile.mkdtemp()
    arguments = [
        program,
        "--headless",
        "--remote-debugging-pipe",
        "--disable-background-networking",
        "--autoplay-policy=document-user-activation-required",
        "--window-size=1400,1000",
        f"--user-data-dir={profile}",
    ]

    # Chromium keeps its sandbox unless Stet's own page tests have been told to do without it.
    if os.environ.get("STET_NO_BROWSER_SANDBOX") == "1":
        arguments.append("--no-sandbox")

    # It reads commands from descriptor 3, replies on 4, and exits if they close.
    (its_commands, commands), (replies, its_replies) = os.pipe(), os.pipe()
    chromium = os.posix_spawnp(program, arguments, os.environ, setpgroup=0, file_actions=[
        (os.POSIX_SPAWN_DUP2, its_commands, 3),
        (os.POSIX_SPAWN_DUP2, its_replies, 4),
        (os.POSIX_SPAWN_OPEN, 2, os.devnull, os.O_WRONLY, 0),
    ])
    os.close(its_commands)
    os.close(its_replies)
    try:
        tab = Tab(commands, replies, sample_rate, server.connection)
        tab.call("Page.addScriptToEvaluateOnNewDocument", source=MICROPHONE % sample_rate)
        tab.visit(f"http://127.0.0.1:{server.server_port}{address}")
        yield tab
    finally:
        os.killpg(chromium, signal.SIGKILL)
        os.waitpid(chromium, 0)
        os.close(commands)
        os.close(replies)
        server.connection.release(is_answered=False)
        server.shutdown()
        server.server_close()
        shutil.rmtree(profile, ignore_errors=True)
