#!/usr/bin/env python3
"""With forced colors, on a light theme and on a dark one, the charts have to look as they usually do.

Stet's test browser can't force colors, so this drives Chromium itself, and compares pictures.
"""
import functools
import http.server
import json
import os
import shutil
import signal
import subprocess
import sys
import tempfile
import threading

# The paper is plain when colors are forced, and usually has a glow and a grid, which are this faint.
SAME_COLOR = 32

# The share of a part's pixels that may differ all the same, where a letter is smoothed otherwise.
STRAY_PIXELS = 0.002

# Each screen is reached from the one before it, by pressing these buttons.
SCREENS = {
    "12 October": [],
    "a redrawn week": ["All on payday", "Pencil in a gift", "Pencil it in", "Done"],
    "the week in banknotes": ["Banknotes"],
    "the street in banknotes": ["Pull back"],
    "the street": ["Bread"],
    "the guide": ["How to read this"],
}

PRESS = """label => [...document.querySelectorAll("button")]
  .find(button => (button.ariaLabel || button.textContent).trim() == label).click()"""

# Whatever speaks by its colors: a drawing and each thing in it, the key to the street's lines, and
# any element that has a background and no words. A roof of banknotes is cut off at its drawing.
BOXES = """() => {
  const top = document.querySelector("dialog[open]") || document.querySelector("main")
  const isPatch = part => {
    const style = getComputedStyle(part)
    const isPainted = style.backgroundImage != "none" || style.backgroundColor != "rgba(0, 0, 0, 0)"
    return isPainted && !part.textContent && !part.matches("button, input") && part.checkVisibility()
  }
  const drawn = ".drawing, .hotspot, .house, .line:is(g), .week, #legend span"
  return [...top.querySelectorAll("*")].filter(it => it.matches(drawn) || isPatch(it)).map(part => {
    const [own, limit] = [part, part.closest(".drawing") || part].map(it => it.getBoundingClientRect())
    return [
      part.id || part.ariaLabel || part.getAttribute("class"),
      ...["left", "top"].map(side => Math.max(own[side], limit[side])),
      ...["right", "bottom"].map(side => Math.min(own[side], limit[side])),
    ]
  })
}"""

# For each box, the share of its pixels that differ between two pictures.
DIFFERENCES = """async (pictures, boxes, sameColor) => {
  const [usual, forced] = await Promise.all(pictures.map(async picture => {
    const bytes = Uint8Array.from(atob(picture), letter => letter.charCodeAt(0))
    const image = await createImageBitmap(new Blob([bytes]))
    const canvas = new OffscreenCanvas(image.width, image.height).getContext("2d")
    canvas.drawImage(image, 0, 0)
    return canvas
  }))
  return boxes.map(([name, left, top, right, bottom]) => {
    const [x, y] = [Math.ceil(left), Math.ceil(top)]
    const [width, height] = [Math.floor(right) - x, Math.floor(bottom) - y]
    if (width <= 0 || height <= 0) return [name, 0]
    const [a, b] = [usual, forced].map(canvas => canvas.getImageData(x, y, width, height).data)
    let count = 0
    for (let i = 0; i < a.length; i += 4) {
      if ([0, 1, 2].some(c => Math.abs(a[i + c] - b[i + c]) > sameColor)) count++
    }
    return [name, count / (width * height)]
  })
}"""

SETTLE = """async () => {
  while (!document.querySelector("#story")) await new Promise(done => setTimeout(done, 50))
  await new Promise(done => requestAnimationFrame(() => requestAnimationFrame(done)))
  for (const animation of document.getAnimations()) animation.cancel()
}"""


class Tab:
    """A tab of Chromium, which reads its commands from file 3 and answers on file 4."""

    def __init__(self, browser):
        self.browser, self.unread, self.count, self.session = browser, b"", 0, {}
        target = self.send("Target.createTarget", url="about:blank")
        self.session = self.send("Target.attachToTarget", flatten=True, **target)

    def send(self, method, **params):
        self.count += 1
        command = {"id": self.count, "method": method, "params": params, **self.session}
        self.browser.stdin.write(json.dumps(command).encode() + b"\0")
        self.browser.stdin.flush()
        while True:
            while b"\0" not in self.unread:
                self.unread += self.browser.stdout.read1(1 << 20) or sys.exit("Chromium has gone")
            message, self.unread = self.unread.split(b"\0", 1)
            reply = json.loads(message)
            if reply.get("id") == self.count:
                return reply["result"] if "result" in reply else sys.exit(str(reply))

    def call(self, function, *arguments):
        expression = f"({function})(...{json.dumps(arguments)})"
        reply = self.send("Runtime.evaluate", expression=expression, awaitPromise=True, returnByValue=True)
        if "exceptionDetails" in reply:
            sys.exit(str(reply))
        return reply["result"].get("value")

    def picture(self, forced_theme=None):
        features = {
            "prefers-reduced-motion": "reduce",
            "prefers-color-scheme": forced_theme or "light",
            "forced-colors": "active" if forced_theme else "none",
        }
        self.send("Emulation.setEmulatedMedia", features=[{"name": k, "value": v} for k, v in features.items()])
        self.call(SETTLE)
        return self.send("Page.captureScreenshot")["data"]


def faults(tab):
    for screen, buttons in SCREENS.items():
        for button in buttons:
            tab.call(PRESS, button)
            tab.call(SETTLE)
        usual = tab.picture()
        boxes = tab.call(BOXES)
        assert len(boxes) >= 5, f"nothing was found in {screen}"
        for theme in ["light", "dark"]:
            for name, share in tab.call(DIFFERENCES, [usual, tab.picture(theme)], boxes, SAME_COLOR):
                if share > STRAY_PIXELS:
                    yield f"in {screen}, on a {theme} theme, '{name}' looks different"


class Site(http.server.SimpleHTTPRequestHandler):
    def log_message(self, *_):
        pass


def main():
    names = [os.environ.get("CHROME"), os.environ.get("CHROME_PATH"), "chromium", "google-chrome"]
    chromium = next(filter(None, map(shutil.which, filter(None, names))), None)
    if not chromium:
        with open(os.environ["SKIP_FILE"], "w") as reason:
            reason.write("Chromium isn't installed")
        return

    signal.signal(signal.SIGALRM, lambda *_: sys.exit("Chromium took too long"))
    signal.alarm(300)
    handler = functools.partial(Site, directory=os.environ["SITE"])
    server = http.server.ThreadingHTTPServer(("127.0.0.1", 0), handler)
    threading.Thread(target=server.serve_forever, daemon=True).start()

    with tempfile.TemporaryDirectory(ignore_cleanup_errors=True) as profile:
        # It only opens this page, and its sandbox isn't to be had on every machine that tests it.
        flags = ["--headless", "--no-sandbox", "--remote-debugging-pipe", f"--user-data-dir={profile}"]
        command = ["sh", "-c", 'exec "$@" 3<&0 4>&1 </dev/null >/dev/null 2>&1', "sh", chromium, *flags]
        with subprocess.Popen(command, stdin=subprocess.PIPE, stdout=subprocess.PIPE) as browser:
            try:
                tab = Tab(browser)
                tab.send("Emulation.setDeviceMetricsOverride", width=1440, height=900, deviceScaleFactor=1, mobile=False)
                tab.send("Page.navigate", url=f"http://127.0.0.1:{server.server_port}/")
                found = sorted(set(faults(tab)))
            finally:
                browser.terminate()

    if found:
        sys.exit("\n".join(found))


main()
