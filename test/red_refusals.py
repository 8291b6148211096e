#!/usr/bin/env python3
"""Has each form refused in a real Chromium, by day and by night, and checks that its refusals are
red and its hints aren't. Scenes can't read a color. It's skipped if there's no Chromium."""
import datetime
import tempfile

from chromium import signed_in_browser

# Each form's screen, the button that opens it if there is one, the button that sends it, and any
# field to type in first.
FORMS = [
    ("/account", None, "Change name"),
    ("/account", None, "Change password"),
    ("/people", None, "Invite"),
    ("/stops", "Add a stop", "Save"),
    ("/trips", "Add a trip", "Save"),
    ("/trips", "Edit Hills", "Save", "[name=typed_stop]"),
    ("/trips", "Cancel trips", "Show the trips"),
    ("/van", "Record a promise", "Save"),
]

# A canvas turns any way of writing a color into red, green and blue.
ARE_RED = """[...document.querySelectorAll('%s')].map(element => {
    const pen = document.createElement('canvas').getContext('2d');
    pen.fillStyle = getComputedStyle(element).color;
    pen.fillRect(0, 0, 1, 1);
    const [red, green, blue] = pen.getImageData(0, 0, 1, 1).data;
    return red > Math.max(green, blue) + 60;
})"""


def press(browser, label):
    name = "(it.innerText.trim() || it.ariaLabel?.split(' on ')[0])"
    button = f"[...document.querySelectorAll('button')].find(it => {name} == '{label}')"
    # The server draws it disabled, and so it ignores `click` until the page's script has come.
    browser.until(f"{button}?.disabled === false")
    browser.run(f"{button}.click()")


def check_form(browser, path, opener, sender, field=None):
    browser.visit(path)
    if opener:
        press(browser, opener)
    if sender == "Change name":  # The server refuses this one, and the page refuses the blank ones.
        browser.until("!!document.querySelector('input')")
        browser.run("document.querySelector('input').select()")
        browser.send("Input.insertText", text="\u200b")
    if field:
        browser.until(f"!!document.querySelector('{field}')")
        browser.run(f"document.querySelector('{field}').focus()")
        browser.send("Input.insertText", text="Dale")
    press(browser, sender)
    browser.until("!!document.querySelector('.field-error')")
    for scheme in ["light", "dark"]:
        features = [{"name": "prefers-color-scheme", "value": scheme}]
        browser.send("Emulation.setEmulatedMedia", features=features)
        assert all(browser.run(ARE_RED % ".field-error")), (path, sender, scheme)
        assert not any(browser.run(ARE_RED % "small:not(.field-error)")), (path, sender, scheme)


with tempfile.TemporaryDirectory() as profile, signed_in_browser(profile) as browser:
    stop = browser.call("stops/add", details={"name": "Ashby", "place": ""})
    date = str(datetime.date.today() + datetime.timedelta(7))
    browser.call("trips/add", plan={"name": "Hills", "date": date, "time": "14:00", "stop_ids": [stop]})
    for form in FORMS:
        check_form(browser, *form)
