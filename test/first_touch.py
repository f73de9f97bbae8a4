#!/usr/bin/env python3
"""Listens to the built site in Chromium, as a phone, from the player's very first touch.

A browser holds sound back until a finger has been lifted once, and then plays all that it was given
at the same moment. A page test can neither hear notes nor see that, so this drives Chromium itself.
"""
import functools, http.server, json, os, shutil, subprocess, tempfile, threading, time

# Notes the pitch of each note, and whether the browser allowed sound when it was started.
LISTENER = """
  window.notes = []
  const start = OscillatorNode.prototype.start
  OscillatorNode.prototype.start = function (time) {
    notes.push([Math.round(this.frequency.value), navigator.userActivation.hasBeenActive])
    start.call(this, time)
  }
"""


class QuietHandler(http.server.SimpleHTTPRequestHandler):
    def log_message(self, *_):
        pass


class Phone:
    def __init__(self, profile):
        program = os.environ.get("CHROME_PATH") or shutil.which("chromium")
        flags = ["--headless", "--remote-debugging-pipe", f"--user-data-dir={profile}"]
        if os.environ.get("STET_NO_BROWSER_SANDBOX") == "1":
            flags.append("--no-sandbox")

        # Chromium reads commands from descriptor 3, and answers on 4.
        self.process = subprocess.Popen(
            ["sh", "-c", 'exec "$@" 3<&0 4>&1 </dev/null >/dev/null 2>&1', "sh", program, *flags],
            stdin=subprocess.PIPE, stdout=subprocess.PIPE, bufsize=0)
        self.session, self.unread = {}, b""
        target = self.call("Target.createTarget", url="about:blank")
        self.session = self.call("Target.attachToTarget", flatten=True, **target)
        self.call("Emulation.setDeviceMetricsOverride", width=390, height=800, deviceScaleFactor=1, mobile=True)
        self.call("Emulation.setTouchEmulationEnabled", enabled=True)
        self.call("Page.enable")

    def call(self, method, **params):
        command = {"id": 1, "method": method, "params": params, **self.session}
        self.process.stdin.write(json.dumps(command).encode() + b"\0")
        while True:
            while b"\0" not in self.unread:
                chunk = self.process.stdout.read(65536)
                assert chunk, "Chromium has quit"
                self.unread += chunk
            message, self.unread = self.unread.split(b"\0", 1)
            if "id" in (reply := json.loads(message)):
                return reply["result"]

    def value_of(self, script):
        return self.call("Runtime.evaluate", expression=script, returnByValue=True)["result"].get("value")

    def wait_for(self, script):
        deadline = time.monotonic() + 60
        while not self.value_of(f"Boolean({script})"):
            assert time.monotonic() < deadline, f"never true: {script}"
            time.sleep(0.05)

    def finger_down(self, selector, share_across=0.5):
        box = self.value_of(f"document.querySelector('{selector}').getBoundingClientRect().toJSON()")
        point = {"x": box["x"] + box["width"] * share_across, "y": box["y"] + box["height"] * 0.47}
        self.call("Input.dispatchTouchEvent", type="touchStart", touchPoints=[point])

    def finger_up(self):
        self.call("Input.dispatchTouchEvent", type="touchEnd", touchPoints=[])


def listen(phone, address):
    phone.call("Page.addScriptToEvaluateOnNewDocument", source=LISTENER)
    phone.call("Page.navigate", url=address)
    phone.wait_for("document.querySelector('.map')")

    # The first touch walks through Monday's door, which cuts the line.
    phone.finger_down(".map", 0.95)
    phone.wait_for("document.querySelector('.stranded') && !document.querySelector('.send-back').disabled")
    phone.finger_up()

    # Sending someone to the back then plays one note, the G above middle C.
    phone.finger_down(".send-back")
    phone.finger_up()
    phone.wait_for("notes.some(([pitch]) => pitch == 392)")
    notes = phone.value_of("notes")
    assert notes == [[392, True]], f"notes that were held back would now play at once: {notes}"


handler = functools.partial(QuietHandler, directory=os.environ["SITE"])
server = http.server.ThreadingHTTPServer(("127.0.0.1", 0), handler)
threading.Thread(target=server.serve_forever, daemon=True).start()
with tempfile.TemporaryDirectory(ignore_cleanup_errors=True) as profile:
    phone = Phone(profile)
    try:
        listen(phone, f"http://127.0.0.1:{server.server_port}/")
    finally:
        phone.process.terminate()
        phone.process.wait()
