#!/usr/bin/env -S python3 -B
"""Back and Forward show a street as it was last left, even in a page that the browser has kept."""
from chromium import browser, expect

ARROWS = {"^": "ArrowUp", ">": "ArrowRight", "v": "ArrowDown", "<": "ArrowLeft"}


def walk(tab, route):
    tab.press(*(ARROWS[mark] for mark in route))


def steps_shown(tab):
    return int(tab.texts(".score")[0].split()[0])


def test_back_to_a_kept_page():
    with browser() as chromium:
        tab = chromium.open_tab("/?street=8")
        tab.run("window.isTheFirstPage = true")
        walk(tab, ">>")
        tab.visit("/")
        walk(tab, "v^^^v^^v")
        tab.go(-1)
        expect(tab.run("window.isTheFirstPage"), True, "whether the browser kept the page")
        expect(steps_shown(tab), 10, "after Back")
        walk(tab, "v")
        tab.go(1)
        expect(steps_shown(tab), 11, "after Forward")
        tab.leave_by("Page.reload")
        expect(steps_shown(tab), 11, "after a reload")


test_back_to_a_kept_page()
