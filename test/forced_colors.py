#!/usr/bin/env -S python3 -B
"""With forced colors, as in Windows' contrast themes, each choice and the focus are plain to see.

Something is plain to see if enough pixels differ by a contrast of 3 to 1, with it and without it."""
from chromium import browser, labeled

CONTRASTING_PIXELS = """async (...pictures) => {
    const [one, other] = await Promise.all(pictures.map(async text => {
        const picture = await createImageBitmap(new Blob([Uint8Array.from(atob(text), it => it.charCodeAt(0))]))
        const pen = new OffscreenCanvas(picture.width, picture.height).getContext('2d')
        pen.drawImage(picture, 0, 0)
        return pen.getImageData(0, 0, picture.width, picture.height).data
    }))
    const luminance = (pixels, at) => [0.2126, 0.7152, 0.0722]
        .reduce((sum, weight, i) => sum + weight * (pixels[at + i] / 255) ** 2.2, 0.05)
    let count = 0
    for (let at = 0; at < one.length; at += 4) {
        const ratio = luminance(one, at) / luminance(other, at)
        if (ratio >= 3 || ratio <= 1 / 3) count += 1
    }
    return count
}"""

MARGIN = 10  # pixels round an element in which its mark may be
DIGIT = 15  # pixels by which two digits differ
complaints = []


class Screen:
    def __init__(self, chromium, theme, width, height):
        self.tab, self.name = chromium.open_tab(), f"{theme}, {width} by {height}"
        features = {"forced-colors": "active", "prefers-color-scheme": theme, "prefers-reduced-motion": "reduce"}
        self.tab.call("Emulation.setEmulatedMedia", features=[{"name": k, "value": v} for k, v in features.items()])
        self.tab.resize(width, height)

    def activate(self, selector):
        """Clicks by script, which moves neither the pointer nor the focus."""
        self.tab.run(f"document.querySelector({selector!r}).click()")
        self.tab.settle()

    def picture(self, selector):
        self.tab.run(f"document.querySelector({selector!r}).scrollIntoView({{block: 'center'}})")
        self.tab.settle()
        box, top = self.tab.box(selector), self.tab.run("scrollY")
        clip = {
            "x": max(0, box["x"] - MARGIN),
            "y": max(0, box["y"] + top - MARGIN),
            "width": box["width"] + 2 * MARGIN,
            "height": box["height"] + 2 * MARGIN,
            "scale": 1,
        }
        return self.tab.call("Page.captureScreenshot", clip=clip)["data"]

    def expect_to_see(self, what, selector, change, pixels=None):
        """Unless `pixels` is given, it takes as many as would make a line round the element."""
        box, before = self.tab.box(selector), self.picture(selector)
        change()
        seen = self.tab.run(f"({CONTRASTING_PIXELS})({before!r}, {self.picture(selector)!r})")
        if seen < (pixels or 2 * (box["width"] + box["height"])):
            complaints.append(f"{self.name}: {what} shows in only {seen} pixels")

    def expect_choice(self, what, selector, other):
        self.activate(selector)
        self.expect_to_see(what, selector, lambda: self.activate(other))

    def pick(self, selector, side):
        self.tab.run(f"""(field => {{ field.value = {side}; field.dispatchEvent(new Event('change', {{bubbles: true}})) }})
            (document.querySelector({selector!r}))""")


def test_the_workshop(screen):
    screen.tab.visit("/?street=36&workshop=paint")
    screen.activate(".fresh-start button:last-child")
    screen.expect_choice("the chosen square", "#square-3-2", "#square-8-6")
    screen.expect_choice("the Select brush", labeled("Select"), labeled("Water"))
    for what, field in [("Width", "label:nth-of-type(2) select"), ("Height", "label:nth-of-type(3) select")]:
        screen.expect_to_see(what, field, lambda: screen.pick(field, 8), pixels=DIGIT)


for theme in ["light", "dark"]:
    with browser() as chromium:
        test_the_workshop(Screen(chromium, theme, 1280, 800))

assert not complaints, "\n".join(complaints)
