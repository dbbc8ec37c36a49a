#!/usr/bin/env -S python3 -B
"""With forced colors, as in Windows' contrast themes, each choice and the focus are plain to see.

Something is plain to see if enough pixels differ by a contrast of 3 to 1, with it and without it."""
from chromium import browser, labeled

CONTRASTING_PIXELS = """async (...pictures) => {
    const [one, other] = await Promise.all(pictures.map(async text => {
        const picture = await createImageBitmap(new Blob([Uint8Array.from(atob(text), it => it.charCodeAt(0))]))
        const pen = new OffscreenCanvas(picture.width, picture.height).getContext('2d')
        pen.drawImage(picture, 0, 0)
        return pen.getImageData(0, 0, picture.width, picture.height).data
    }))
    const luminance = (pixels, at) => [0.2126, 0.7152, 0.0722]
        .reduce((sum, weight, i) => sum + weight * (pixels[at + i] / 255) ** 2.2, 0.05)
    let count = 0
    for (let at = 0; at < one.length; at += 4) {
        const ratio = luminance(one, at) / luminance(other, at)
        if (ratio >= 3 || ratio <= 1 / 3) count += 1
    }
    return count
}"""

MARGIN = 10  # pixels round an element in which its mark may be
DIGIT = 15  # pixels by which two digits differ
complaints = []


class Screen:
    def __init__(self, chromium, theme, width, height):
        self.tab, self.name = chromium.open_tab(), f"{theme}, {width} by {height}"
        features = {"forced-colors": "active", "prefers-color-scheme": theme, "prefers-reduced-motion": "reduce"}
        self.tab.call("Emulation.setEmulatedMedia", features=[{"name": k, "value": v} for k, v in features.items()])
        self.tab.resize(width, height)

    def activate(self, selector):
        """Clicks by script, which moves neither the pointer nor the focus."""
        self.tab.run(f"document.querySelector({selector!r}).click()")
        self.tab.settle()

    def picture(self, selector):
        self.tab.run(f"document.querySelector({selector!r}).scrollIntoView({{block: 'center'}})")
        self.tab.settle()
        box, top = self.tab.box(selector), self.tab.run("scrollY")
        clip = {
            "x": max(0, box["x"] - MARGIN),
            "y": max(0, box["y"] + top - MARGIN),
            "width": box["width"] + 2 * MARGIN,
            "height": box["height"] + 2 * MARGIN,
            "scale": 1,
        }
        return self.tab.call("Page.captureScreenshot", clip=clip)["data"]

    def expect_to_see(self, what, selector, change, pixels=None):
        """Unless `pixels` is given, it takes as many as would make a line round the element."""
        box, before = self.tab.box(selector), self.picture(selector)
        change()
        seen = self.tab.run(f"({CONTRASTING_PIXELS})({before!r}, {self.picture(selector)!r})")
        if seen < (pixels or 2 * (box["width"] + box["height"])):
            complaints.append(f"{self.name}: {what} shows in only {seen} pixels")

    def expect_choice(self, what, selector, other):
        self.activate(selector)
        self.expect_to_see(what, selector, lambda: self.activate(other))

    def expect_focus_everywhere(self, within):
        """Tries one control of each kind, and each that's pressed or current."""
        self.tab.press("Shift")
        names = self.tab.run(f"""(() => {{
            const kinds = new Map()
            for (const it of document.querySelectorAll(`{within} :is(a, button, input, select, textarea)`)) {{
                if (it.matches(':disabled, [tabindex="-1"], [type=radio]:not(:checked)')) continue
                kinds.set([it.tagName, it.type, it.className, it.ariaPressed, it.ariaCurrent].join(), it)
            }}
            return [...kinds.values()].map((it, i) => {{ it.dataset.tried = `{within}${{i}}`; return it.ariaLabel ?? it.textContent }})
        }})()""")
        assert names, f"there are no controls in {within}"
        for i, name in enumerate(names):
            control = f'[data-tried="{within}{i}"]'
            self.tab.run("document.activeElement.blur()")
            focus = f"document.querySelector({control!r}).focus({{preventScroll: true}})"
            self.expect_to_see(f"the focus on {name!r}", control, lambda: self.tab.run(focus))
        self.tab.run("document.querySelectorAll('[data-tried]').forEach(it => delete it.dataset.tried)")

    def pick(self, selector, side):
        self.tab.run(f"""(field => {{ field.value = {side}; field.dispatchEvent(new Event('change', {{bubbles: true}})) }})
            (document.querySelector({selector!r}))""")


def test_the_workshop(screen):
    screen.tab.visit("/?street=36&workshop=paint")
    screen.activate(".fresh-start button:last-child")
    screen.expect_choice("the chosen square", "#square-3-2", "#square-8-6")
    screen.expect_choice("the Select brush", labeled("Select"), labeled("Water"))
    for what, field in [("Width", "label:nth-of-type(2) select"), ("Height", "label:nth-of-type(3) select")]:
        screen.expect_to_see(what, field, lambda: screen.pick(field, 8), pixels=DIGIT)
    screen.activate("#square-2-4")
    screen.expect_choice("the thief's heading", labeled("Point left"), labeled("Point up"))
    screen.expect_to_see("his sack", labeled("Carry the camera"), lambda: screen.activate(labeled("Carry the camera")))
    screen.expect_focus_everywhere("body")

    # The elders' mat and the shops are bright, and the rest of a street is dark.
    for square in ["#square-2-5", "#square-4-1", "#square-3-4", "#square-4-3", "#square-2-1"]:
        screen.expect_choice(f"the choice of {square}", square, "#square-8-6")
    for brush in ["Water", "Elders' mat"]:
        screen.expect_choice(f"the brush for {brush}", labeled(brush), labeled("Select"))


def test_a_street(screen):
    screen.tab.visit("/?street=36")
    green, crimson = labeled("Green Zangbeto, counterclockwise"), labeled("Crimson Zangbeto, clockwise")
    screen.expect_choice("the Zangbeto that leads", green, crimson)
    screen.activate(green)
    screen.expect_to_see("the sound's switch", labeled("Sound"), lambda: screen.activate(labeled("Sound")))
    screen.expect_focus_everywhere("body")
    screen.tab.run("document.activeElement.blur()")
    water = labeled("Step right")
    screen.expect_to_see("the focus on water", water, lambda: screen.tab.run(f"document.querySelector({water!r}).focus()"))


def test_the_dialogs(screen):
    screen.tab.visit("/?street=1&workshop=paint")
    for button in [".fresh-start button:last-child", ".deeds button", ".share"]:
        screen.activate(button)
    screen.expect_focus_everywhere("dialog")
    screen.activate("dialog a")
    screen.activate(labeled("Streets"))
    screen.expect_focus_everywhere("dialog")

    name = "[aria-current] .street-name"
    screen.expect_to_see(
        "the current street's name",
        name,
        lambda: screen.tab.run(f"document.querySelector({name!r}).style.opacity = 0"),
        pixels=DIGIT * len("OneGoodTurn"),
    )
    tile = ".painted .entry"
    screen.expect_to_see(
        "which street is current",
        tile,
        lambda: screen.tab.run(f"document.querySelector({tile!r}).ariaCurrent = null"),
    )
    screen.activate(labeled("Remove One Good Turn"))
    screen.expect_focus_everywhere("dialog.confirm")


for theme in ["light", "dark"]:
    for width, height in [(1280, 800), (390, 800)]:
        with browser() as chromium:
            screen = Screen(chromium, theme, width, height)
            test_the_workshop(screen)
            test_a_street(screen)
            test_the_dialogs(screen)

assert not complaints, "\n".join(complaints)
