#!/usr/bin/env python3
"""Measures where Chromium draws each character on the engineer's screens, beside awkward names.

A page's text can be in the right order while its picture isn't, and a scene can only measure whole
elements. So this drives Chromium itself, over its DevTools pipe. Set PICTURES to save each screen.
"""
import base64
import json
import os
import shutil
import subprocess
import sys
import unicodedata

sys.dont_write_bytecode = True
from harness import ask, call, join, sign_in_engineer, wait_for, with_server

HOLDERS = [
    ("050-1234567@noor.example", "شركة النور"),
    ("24support@noor.example", "שלום"),
    ("1acme@mail.example", "Acme\u05f3"),
]

# Returns each email address, block and number that isn't drawn from left to right with nothing in
# between, and each name in Arabic or Hebrew letters that isn't drawn from right to left. An email
# address also has to be on one line.
MISDRAWN = r"""(() => {
  const paragraphs = new Map(), walker = document.createTreeWalker(document.body, NodeFilter.SHOW_TEXT);
  while (walker.nextNode()) {
    const node = walker.currentNode;
    let block = node.parentElement;
    while (/^inline(-block)?$/.test(getComputedStyle(block).display)) block = block.parentElement;
    if (!paragraphs.has(block)) paragraphs.set(block, []);
    for (let at = 0; at < node.length; at++) {
      const range = new Range();
      range.setStart(node, at);
      range.setEnd(node, at + 1);
      paragraphs.get(block).push({ char: node.data[at], box: range.getBoundingClientRect() });
    }
  }

  const found = [];
  for (const chars of paragraphs.values()) {
    const text = chars.map(it => it.char).join("");
    const check = (pattern, touch) => {
      for (const match of text.matchAll(pattern)) {
        const boxes = chars.slice(match.index, match.index + match[0].length).map(it => it.box);
        const isWhole = boxes.every((box, i) => i == 0 || touch(boxes[i - 1], box));
        if (!isWhole) found.push(`${match[0]} in "${text}"`);
      }
    };
    const follows = (a, b) => Math.abs(b.left - a.right) < 2, wraps = (a, b) => b.top > a.top + 4;
    check(/\(?[\w.+-]+@[\w.-]+\)?/g, follows);
    check(/\d[\d.,\/]*( address)?|, not joined\)?/g, (a, b) => follows(a, b) || wraps(a, b));
    check(/[\u05d0-\u05ea\u0621-\u064a]+( [\u05d0-\u05ea\u0621-\u064a]+)*/g, (a, b) => b.left <= a.left + 1 || wraps(a, b));
  }
  return found;
})()"""


class Chromium:
    def __init__(self, path):
        (its_input, self.commands), (replies, its_output) = os.pipe(), os.pipe()
        flags = ["--headless", "--remote-debugging-pipe", f"--user-data-dir={os.path.abspath('profile')}"]
        if os.geteuid() == 0:
            flags.append("--no-sandbox")  # It won't start as root with one.
        redirect = f'exec "$@" 3<&{its_input} 4>&{its_output}'
        self.process = subprocess.Popen(
            ["bash", "-c", redirect, "bash", path, *flags], pass_fds=[its_input, its_output], stderr=subprocess.DEVNULL
        )
        os.close(its_input)
        os.close(its_output)
        self.replies, self.unread, self.session = replies, b"", {}
        target = self.send("Target.createTarget", url="about:blank")
        self.session = self.send("Target.attachToTarget", **target, flatten=True)

    def send(self, method, **params):
        os.write(self.commands, json.dumps({"id": 1, "method": method, "params": params, **self.session}).encode() + b"\0")
        while True:
            while b"\0" not in self.unread:
                self.unread += os.read(self.replies, 1 << 20) or sys.exit("Chromium has stopped")
            message, self.unread = self.unread.split(b"\0", 1)
            if "id" in (reply := json.loads(message)):
                return reply.get("result", {})

    def run(self, script):
        return self.send("Runtime.evaluate", expression=script, returnByValue=True).get("result", {}).get("value")

    def visit(self, path):
        self.run("document.body.innerHTML = ''")
        self.send("Page.navigate", url=os.environ["URL"] + path)

    def on(self, selector, code):
        wait_for(lambda: self.run(f"(it => it && ({code}, true))(document.querySelector({json.dumps(selector)}))"))

    def click(self, selector):
        self.on(selector, "it.click()")

    def type(self, selector, text):
        self.on(selector, "it.focus(), it.select()")
        self.send("Input.insertText", text=text)

    def look(self, words):
        """Waits for those words, and checks all that's drawn."""
        wait_for(lambda: words in (self.run("document.body.innerText") or ""))
        self.run("document.getAnimations().forEach(it => it.cancel())")
        misdrawn = self.run(MISDRAWN)
        if misdrawn != [] or "PICTURES" in os.environ:
            with open(f"{len(os.listdir()):02}.png", "wb") as picture:
                picture.write(base64.b64decode(self.send("Page.captureScreenshot")["data"]))
        assert misdrawn == [], (words, misdrawn)


def tour(page, engineer, email, name):
    """Goes to everything that names this holder, and leaves the desk empty."""
    holder, cy = join(name, email), join("Cy", f"cy-{email}")
    ask(holder, "198.19.0.0/24")
    ask(cy, "198.19.0.0/25")
    page.visit("/desk")
    page.look("is waiting for 198.19.0.0/24")
    page.click("[aria-label^='Decline 198.19.0.0/24']")
    page.look("will read this")
    page.click("dialog footer button")
    page.click("[aria-label^='Approve 198.19.0.0/24']")
    page.look("Route 198.19.0.0/24")
    page.click("dialog[open] button:last-of-type")
    ask(cy, "198.19.0.0/23")
    page.look("Approved 198.19.0.0/24")
    page.look("Overlaps 256 addresses")

    page.visit("/routes/enter")
    page.type("textarea", f"198.19.0.0/26, 7{email}, {name}\n198.19.0.0/27, {email}, {name}")
    page.click("footer button")
    page.look("which line 1 gives to")
    page.type("textarea", "")

    page.visit("/routes")
    page.type(".lookup input", "198.19.0.7")
    page.click("[aria-label^='Move ']")
    for field, text in [("email", email), ("name", name), ("note", "Sold.")]:
        page.type(f"dialog [name={field}]", text)
    page.click("dialog .danger")
    page.look("already has")
    page.type("dialog [name=email]", f"7{email}")
    page.click("dialog .danger")
    page.look("Moved 198.19.0.0/24")
    page.look("not joined), by 198.19.0.0/24")
    page.click("[aria-label^='Revoke ']")
    page.type("dialog textarea", "Ended.")
    page.look("only kept in your History")
    page.click("dialog .danger")
    page.look("Revoked 198.19.0.0/24")
    for screen in ["/history", "/people"]:
        page.visit(screen)
        page.look(email)

    for entry in call(engineer, "desk/overview")[1]["waiting"]:
        call(engineer, "decisions/decline", customer_id=entry["customer"]["id"], number=entry["number"], note="No.")


def crowd(page, engineer):
    """Only a character's bidirectional class bears on the order, so this tries the ends of each."""
    classes = {}
    for char in map(chr, range(1, 0x20000)):
        if unicodedata.category(char) not in ["Cn", "Cs"]:
            classes.setdefault(unicodedata.bidirectional(char), []).append(char)
    chars = sorted({char for members in classes.values() for char in [members[0], members[-1]]})
    names = [name for char in chars for name in [f"Acme{char}", f"A{char}שלום"]] + ["Acme (שלום", "שלום) 5"]

    # Each has a route, and asks for a part of the one before.
    for at, name in enumerate(names):
        email = f"050-{at:03}@crowd.example"
        assert call(engineer, "entering/save", text=f"44.{at + 1}.0.0/24, {email}, Somebody")[0] == 200
        ask(join(name, email), f"44.{at or len(names)}.0.0/25")
    page.visit("/desk")
    for _ in range((len(names) - 1) // 20):
        page.click(".desk-cards + button")
    page.look(f"44.{len(names) - 1}.0.0/25")


def main():
    engineer = wait_for(sign_in_engineer)
    page = Chromium(chromium)
    try:
        page.send("Emulation.setDeviceMetricsOverride", width=1280, height=900, deviceScaleFactor=1, mobile=False)
        page.send("Network.setCookie", **dict(zip(["name", "value"], engineer.split("=", 1))), url=os.environ["URL"])
        for email, name in HOLDERS:
            tour(page, engineer, email, name)
        crowd(page, engineer)
    finally:
        page.process.terminate()
        page.process.wait()


candidates = [os.environ.get("CHROME_PATH", ""), "chromium", "chromium-browser", "chrome-headless-shell", "google-chrome"]
chromium = next(filter(None, map(shutil.which, candidates)), None)
if not chromium:
    sys.exit("This needs Chromium, on the PATH or in CHROME_PATH.")
with_server(main)
