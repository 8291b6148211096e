#!/usr/bin/env python3
"""Searches for a reader in a real Chromium, and then looks for their name in every file of its
profile. Scenes can't see what the browser keeps by itself, such as its history, its cache and the
fields of a tab that it may restore. It's skipped if there's no Chromium."""
import pathlib
import sys
import tempfile

from chromium import signed_in_browser

READER = "Prycewell"


def search(browser):
    stop_id = browser.call("stops/add", details={"name": "Ashby", "place": ""})
    for title, reader in [("Mysteries", f"Mrs. {READER}"), ("Maps", "Mr. Roy")]:
        browser.call("promises/record", details={"stop_id": stop_id, "title": title, "reader": reader})

    browser.visit("/promises?sort=title")
    browser.until("document.querySelectorAll('td a').length == 2")
    browser.run("document.querySelector('input[type=search]').focus()")
    browser.send("Input.insertText", text=READER)
    browser.until("[...document.querySelectorAll('td a')].map(a => a.text).join() == 'Mysteries'")
    browser.send("Input.dispatchKeyEvent", type="keyDown", windowsVirtualKeyCode=13, text="\r")


def traces(profile):
    spellings = [READER.encode(), READER.encode("utf-16-le"), READER.lower().encode()]
    files = [path for path in pathlib.Path(profile).rglob("*") if path.is_file()]
    assert any(b"/promises?sort=title" in path.read_bytes() for path in files), "It kept no history."
    return [path.name for path in files if any(it in path.read_bytes() for it in spellings)]


def main():
    with tempfile.TemporaryDirectory() as profile:
        with signed_in_browser(profile) as browser:
            search(browser)
            browser.visit("/depot")  # Leaving a page is when its fields are saved.

        if found := traces(profile):
            sys.exit(f"The reader's name is in {sorted(found)}.")


main()
