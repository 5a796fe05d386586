#!/usr/bin/env python3
"""The picture comes back after the browser resets its graphics, which no page test can make it do."""
import pathlib
import sys

sys.dont_write_bytecode = True
from support.chromium import open_site

PROBE = (pathlib.Path(__file__).parent / "support/probe.js").read_text()


def expect_all_back(tab, case):
    """Ends the GPU process. Three frames after the canvas is back, all has to be just as it was."""
    words = tab.run("probe.keepPicture(), probe.words()")
    tab.call("Browser.crashGpuProcess")
    changed = tab.run("probe.restored.then(() => probe.frames(3)).then(probe.changedValues)")
    assert changed == 0, f"{case}: {changed} of the picture's values differ"
    assert tab.run("probe.words()") == words, f"{case}: the page has changed"


with open_site(PROBE) as tab:
    tab.run("probe.choose('3. Two Gates').then(() => probe.aim(10, 80))")
    expect_all_back(tab, "before a throw")

    # A reset wipes the canvas, so the two pictures would differ if this throw had left a smear.
    tab.run("probe.click('Throw').then(() => probe.play(12)).then(() => probe.frames(2))")
    expect_all_back(tab, "during a throw")

    tab.run("probe.choose('Build a courtyard')")
    tab.run("probe.click('Add a moon').then(() => probe.click('Add a gong'))")
    expect_all_back(tab, "in the workshop")
