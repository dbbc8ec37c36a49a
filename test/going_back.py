#!/usr/bin/env -S python3 -B
"""Back and Forward show a street as it was last left, even in a page that the browser has kept."""
import random

from chromium import browser, expect, labeled

ARROWS = {"^": "ArrowUp", ">": "ArrowRight", "v": "ArrowDown", "<": "ArrowLeft"}


def walk(tab, route):
    tab.press(*(ARROWS[mark] for mark in route))


def steps_shown(tab):
    return int(tab.texts(".score")[0].split()[0])


def test_back_to_a_kept_page():
    with browser() as chromium:
        tab = chromium.open_tab("/?street=8")
        tab.run("window.isTheFirstPage = true")
        walk(tab, ">>")
        tab.visit("/")
        walk(tab, "v^^^v^^v")
        tab.go(-1)
        expect(tab.run("window.isTheFirstPage"), True, "whether the browser kept the page")
        expect(steps_shown(tab), 10, "after Back")
        walk(tab, "v")
        tab.go(1)
        expect(steps_shown(tab), 11, "after Forward")
        tab.leave_by("Page.reload")
        expect(steps_shown(tab), 11, "after a reload")


def standing(tab):
    """The count of steps, the thief's next one, and whether there's any to undo or redo."""
    buttons = tab.run("[...document.querySelectorAll('.toolbar button')].map(it => it.disabled)")
    return tab.texts(".score, .crier"), buttons


def play_a_little(tab, rng):
    for _ in range(3):
        tab.press(rng.choice([*ARROWS.values(), *ARROWS.values(), "z", "z", "y", "r"]))


def open_from_the_board(tab, street):
    tab.click(labeled("Streets"))
    tab.click(f'.entry[href="?street={street}"]')
    tab.hover("h1")


def test_any_way_of_coming_and_going(seed):
    rng, as_left = random.Random(seed), {}
    with browser() as chromium:
        tab = chromium.open_tab("/?street=8")
        for _ in range(25):
            street = tab.texts(".address")[0]
            if street in as_left:
                expect(standing(tab), as_left[street], f"on coming back to {street}")
            play_a_little(tab, rng)
            as_left[street] = standing(tab)
            rng.choice([
                lambda: tab.visit(rng.choice(["/", "/?street=8", "/?street=5"])),
                lambda: open_from_the_board(tab, rng.choice([8, 5])),
                lambda: tab.go(rng.choice([-1, -1, -2])),
                lambda: tab.go(rng.choice([-1, 1, 1, 2])),
            ])()


def test_an_encore_ends_when_its_page_is_left():
    with browser() as chromium:
        tab = chromium.open_tab("/?street=2")
        walk(tab, "^><v^^")
        tab.wait_until("document.querySelector('.applause')")
        tab.click(".applause button")
        tab.visit("/?street=2&again")
        tab.press("r")
        walk(tab, "^><><v^")
        tab.visit("/?street=2&once-more")
        finished = tab.run("document.querySelector('.ribbon').innerHTML")
        tab.go(-2)
        expect(tab.run("document.querySelector('.ribbon')?.innerHTML"), finished, "the ribbon")


def test_switching_tabs_moves_nothing():
    with browser() as chromium:
        first, second = chromium.open_tab("/?street=8"), chromium.open_tab("/?street=8")
        walk(second, ">>")
        first.show()
        expect(steps_shown(first), 0, "after another tab's steps")


test_back_to_a_kept_page()
for seed in range(3):
    test_any_way_of_coming_and_going(seed)
test_an_encore_ends_when_its_page_is_left()
test_switching_tabs_moves_nothing()
