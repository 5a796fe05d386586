#!/usr/bin/env python3
"""The picture comes back after the browser resets its graphics, which no page test can make it do."""
import pathlib
import sys

sys.dont_write_bytecode = True
from support.chromium import open_site

PROBE = (pathlib.Path(__file__).parent / "support/probe.js").read_text()


def expect_all_back(tab, case):
    """Ends the GPU process. Three frames after the canvas is back, all has to be just as it was."""
    words = tab.run("probe.keepPicture(), probe.words()")
    tab.call("Browser.crashGpuProcess")
    changed = tab.run("probe.restored.then(() => probe.frames(3)).then(probe.changedValues)")
    assert changed == 0, f"{case}: {changed} of the picture's values differ"
    assert tab.run("probe.words()") == words, f"{case}: the page has changed"


def expect_any_canvas_back(tab, case, enter):
    """The same, for each canvas that entering a place makes, if the browser wipes just that one."""
    before = tab.run("probe.canvasCount()")
    tab.run(enter)
    ages = list(range(tab.run("probe.canvasCount()") - before))
    tab.run("probe.keepPicture()")
    for age in ages + ["null"]:
        changed = tab.run(f"probe.wipe({age}).then(probe.changedValues)")
        assert changed == 0, f"{case}, canvas {age}: {changed} of the picture's values differ"


with open_site(PROBE) as tab:
    # The Leaking Roof's drip blurs the pool, which shows a part that's otherwise hidden.
    for case, enter in [
        ("a blur", "probe.choose('10. The Leaking Roof').then(() => probe.play(45))"),
        ("a wish", "probe.choose('Make a wish')"),
        ("the workshop", "probe.choose('Build a courtyard').then(() => probe.click('Add a ramp'))"),
        ("a trial", "probe.click('Try it')"),
    ]:
        expect_any_canvas_back(tab, case, enter + ".then(() => probe.frames(2))")

    tab.run("probe.choose('3. Two Gates').then(() => probe.aim(10, 80))")
    expect_all_back(tab, "before a throw")

    # A reset wipes the canvas, so the two pictures would differ if this throw had left a smear.
    tab.run("probe.click('Throw').then(() => probe.play(12)).then(() => probe.frames(2))")
    expect_all_back(tab, "during a throw")

    tab.run("probe.choose('Build a courtyard')")
    tab.run("probe.click('Add a moon').then(() => probe.click('Add a gong'))")
    expect_all_back(tab, "in the workshop")
