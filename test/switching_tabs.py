#!/usr/bin/env -S python3 -B
"""A look at another tab leaves the thief's next step as it was."""
import random

from chromium import browser, expect, labeled

LEFT = labeled("Step left")
WARNING = "Next, the thief runs up and escapes."
PREVIEW = "Next, the thief runs right."


def forecast(tab):
    """The words, and all the arrows, gusts and dots."""
    marks = tab.run("[...document.querySelectorAll('.next-step, .gust, .trail')].map(it => it.outerHTML)")
    return tab.texts(".crier")[0], marks


def look_away(tab, other):
    before = forecast(tab)
    other.show()
    tab.wait_until("!document.hasFocus()")
    tab.show()
    expect(forecast(tab), before, "after a look at another tab")


def test_the_warning_stays(press):
    with browser() as chromium:
        other, tab = chromium.open_tab(), chromium.open_tab("/?street=5")
        for _ in range(2):
            getattr(tab, press)(LEFT)
        if press == "click":
            tab.hover("h1")
        expect(forecast(tab)[0], WARNING, f"after a {press} or two")
        look_away(tab, other)

        tab.hover(LEFT)
        expect(forecast(tab)[0], PREVIEW, "under the pointer")
        tab.hover("h1")
        expect(forecast(tab)[0], WARNING, "once the pointer has left")
        tab.tab_to(LEFT)
        expect(forecast(tab)[0], PREVIEW, "with the keyboard's focus")


def do_something(tab, rng):
    ways = tab.run("[...document.querySelectorAll('.foothold')].map(it => it.ariaLabel)")
    if not ways:
        return tab.press("z")
    way = rng.choice(ways)
    rng.choice([
        lambda: tab.click(labeled(way)),
        lambda: tab.tap(labeled(way)),
        lambda: tab.hover(labeled(way)),
        lambda: tab.hover("h1"),
        lambda: tab.tab_to(labeled(way)),
        lambda: (tab.tab_to(labeled(way)), tab.press("Enter")),
        lambda: tab.press("Arrow" + way.split()[1].title()),
        lambda: tab.press("z"),
    ])()


def test_any_mix_of_pointer_touch_and_keys(street):
    rng = random.Random(street)
    with browser() as chromium:
        other, tab = chromium.open_tab(), chromium.open_tab(f"/?street={street}")
        for _ in range(30):
            do_something(tab, rng)
            look_away(tab, other)
            if not tab.run("document.querySelector('.foothold:is(:hover, :focus-visible)') !== null"):
                shown = forecast(tab)

                # A page that has just been opened previews nothing.
                other.show()
                other.visit(f"/?street={street}")
                expect(shown, forecast(other), "with no marker pointed at or visibly focused")
                tab.show()


test_the_warning_stays("click")
test_the_warning_stays("tap")
test_any_mix_of_pointer_touch_and_keys(5)
test_any_mix_of_pointer_touch_and_keys(21)
