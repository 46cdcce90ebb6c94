#!/usr/bin/env python3
"""Prints packs from the built server to PDF, and reads the sheets back.

A scene can't do this. Its Chromium is headless, so the Print button does nothing there, and nothing
is split into sheets. This runs the full browser, with "Save as PDF" as its printer.
"""
import json
import os
import re
import shutil
import subprocess
import sys
import tempfile
import zlib
from pathlib import Path

import built_server
from built_server import call, eventually

URL = os.environ["URL"]


class Browser:
    """Driven over Chromium's debugging pipes."""

    def __init__(self, folder):
        self.downloads = folder / "printed"
        self.downloads.mkdir()
        printer = {"id": "Save as PDF", "origin": "local", "account": ""}
        choices = {"version": 2, "recentDestinations": [printer], "isHeaderFooterEnabled": False}
        (folder / "Default").mkdir()
        (folder / "Default/Preferences").write_text(json.dumps({
            "printing": {"print_preview_sticky_settings": {"appState": json.dumps(choices)}},
            "savefile": {"default_directory": str(self.downloads)},
        }))
        self.process = subprocess.Popen(
            ["sh", "-c", 'exec chromium "$@" 3<&0 4>&1 >/dev/null 2>&1', "sh",
             "--ozone-platform=headless", "--kiosk-printing", "--remote-debugging-pipe", "--no-sandbox",
             "--no-first-run", "--disable-background-networking", "--disable-gpu", f"--user-data-dir={folder}"],
            stdin=subprocess.PIPE, stdout=subprocess.PIPE,
        )
        self.unread, self.session, self.sent = b"", {}, 0

    def open_tab(self):
        self.session = {}
        target = self.send("Target.createTarget", url="about:blank")["targetId"]
        self.session = self.send("Target.attachToTarget", targetId=target, flatten=True)
        name, value = built_server.cookie.split("=", 1)
        self.send("Network.setCookie", url=URL, name=name, value=value, secure=name.startswith("__"))

    def send(self, method, **params):
        self.sent += 1
        message = {"id": self.sent, "method": method, "params": params} | self.session
        self.process.stdin.write(json.dumps(message).encode() + b"\0")
        self.process.stdin.flush()
        while True:
            while b"\0" not in self.unread:
                self.unread += self.process.stdout.read1() or sys.exit("Chromium has stopped.")
            line, self.unread = self.unread.split(b"\0", 1)
            if (reply := json.loads(line)).get("id") == self.sent:
                assert "result" in reply, (method, reply)
                return reply["result"]

    def click(self, selector):
        box = self.evaluate(f"document.querySelector('{selector}').getBoundingClientRect().toJSON()")
        at = {"x": box["x"] + box["width"] / 2, "y": box["y"] + box["height"] / 2}
        for kind in ["mousePressed", "mouseReleased"]:
            self.send("Input.dispatchMouseEvent", type=kind, button="left", clickCount=1, **at)

    def evaluate(self, code):
        return self.send("Runtime.evaluate", expression=code, returnByValue=True)["result"].get("value")

    def print_page(self, path, width, by_button):
        self.open_tab()  # The last one takes no clicks until its print preview has closed.
        self.send("Emulation.setDeviceMetricsOverride", width=width, height=800, deviceScaleFactor=1, mobile=False)
        self.send("Page.navigate", url=URL + path)
        eventually("the page", lambda: self.evaluate(f"location.pathname == '{path}' && document.readyState == 'complete'"))
        if by_button:
            self.click(".printout button")
        else:
            self.evaluate("setTimeout(print)")
        [saved] = eventually("a PDF", lambda: [it for it in self.downloads.glob("*.pdf") if b"%%EOF" in it.read_bytes()])
        pdf = saved.read_bytes()
        saved.unlink()
        return pdf

    def close(self):
        self.process.stdin.close()
        self.process.wait()


def sheets_of(pdf):
    """The text on each sheet of a PDF that Chromium wrote, with no spaces."""
    objects = {int(number): body for number, body in re.findall(rb"(?s)\n(\d+) 0 obj\n(.*?)\nendobj", pdf)}

    def stream(holder, name):
        body = objects[int(re.search(name + rb" (\d+) 0 R", holder)[1])]
        return zlib.decompress(body.split(b"stream\n", 1)[1]).decode("latin-1")

    def letters_of(font):
        table, letters = stream(font, b"/ToUnicode").split("endcodespacerange")[1], {}
        for first, last, text in re.findall(r"(?m)^<(\w+)> (?:<(\w+)> )?<(\w+)>$", table):
            for offset in range(int(last or first, 16) - int(first, 16) + 1):
                shifted = (int(text, 16) + offset).to_bytes(len(text) // 2, "big")
                letters[f"{int(first, 16) + offset:0{len(first)}X}"] = shifted.decode("utf-16-be")
        return letters

    def text_of(sheet):
        fonts = {name.decode(): letters_of(objects[int(number)]) for name, number in re.findall(rb"/(F\d+) (\d+) 0 R", sheet)}
        text = ""
        for font, glyphs in re.findall(r"/(F\d+) [\d.]+ Tf|<(\w+)> Tj", stream(sheet, b"/Contents")):
            if font:
                letters = fonts[font]
            else:
                text += "".join(letters[glyph] for glyph in re.findall("." * len(next(iter(letters))), glyphs))
        return "".join(text.split())

    return [text_of(body) for body in objects.values() if body.startswith(b"<</Type /Page\n")]


def check_printout(sheets, runners):
    *time_sheet, notes = sheets
    listed = [re.findall(r"(\d+)Runner(\d+)\.", sheet) for sheet in time_sheet]
    summary = f"of {runners} runners, the sheets had {[len(it) for it in listed]}"
    assert sum(listed, []) == [(str(bib), str(bib)) for bib in range(1, runners + 1)], summary
    assert all(listed), summary
    assert notes.startswith("17Runner17.") and "NoteA" in notes, notes


def print_packs(browser):
    well = call("checkpoints/add", details={"name": "Well", "distance": 10})
    listed = 0
    for runners, ways in [(90, [(1280, True)]), (200, [(1280, True), (390, True), (1280, False)]), (1000, [(390, True)])]:
        call("runners/add_pasted", text="\n".join(f"{bib},Runner {bib}." for bib in range(listed + 1, runners + 1)))
        if not listed:
            call("notes/write", runner_id=call("runners/list")[16]["id"], letter={"text": "Note A", "signature": "Ann"})
        listed = runners
        pack = call("packs/make", checkpoint_id=well)
        for width, by_button in ways:
            pdf = browser.print_page(f"/desk/{well}/packs/{pack}/print", width, by_button)
            check_printout(sheets_of(pdf), runners)
        call("packs/close", checkpoint_id=well, pack_id=pack, seen=1)


if not shutil.which("chromium"):
    Path(os.environ["SKIP_FILE"]).write_text("Chromium isn't installed.")
    sys.exit()

with built_server.running(), tempfile.TemporaryDirectory(ignore_cleanup_errors=True) as profile:
    browser = Browser(Path(profile))
    try:
        print_packs(browser)
    finally:
        browser.close()
