#!/usr/bin/env python3
"""When the browser darkens the page, every drawn word can be read, and faces keep their colors."""
import sys

sys.dont_write_bytecode = True
from support.browser import Tab

LOOKS = {
    "dark high contrast": {"scheme": "dark", "forced": "active"},
    "light high contrast": {"forced": "active"},
    "automatic dark mode": {"scheme": "dark", "is_automatic": True},
    "automatic dark mode on a light device": {"is_automatic": True},
}

# A word's contrast is between its darkest and lightest pixels. A face's color is the average down
# its middle, which takes in some hair. A card with no place is faded into whatever is behind it.
MEASURE = """async png => {
  const bytes = Uint8Array.from(atob(png), it => it.charCodeAt(0))
  const picture = await createImageBitmap(new Blob([bytes]))
  const pen = new OffscreenCanvas(picture.width, picture.height).getContext("2d")
  pen.drawImage(picture, 0, 0)

  const middle = (element, across, down) => {
    const { x, y, width, height } = element.getBoundingClientRect()
    const box = [x + width * (1 - across) / 2, y + height * (1 - down) / 2, width * across, height * down]
    const { data } = pen.getImageData(...box.map(it => Math.round(it * devicePixelRatio)))
    return Array.from({ length: data.length / 4 }, (_, at) => data.slice(4 * at, 4 * at + 3))
  }
  const linear = byte => byte <= 10 ? byte / 3294.6 : ((byte / 255 + 0.055) / 1.055) ** 2.4
  const light = ([red, green, blue]) => 0.2126 * linear(red) + 0.7152 * linear(green) + 0.0722 * linear(blue)
  const all = selector => [...document.querySelectorAll(selector)]

  return {
    words: all("svg text").map(element => {
      const lights = middle(element, 1, 0.5).map(light).sort((a, b) => a - b)
      return {
        text: element.textContent,
        contrast: (lights.at(-1) + 0.05) / (lights[0] + 0.05),
        is_plain: element.matches(".person:not(.closed) .portrait text"),
      }
    }),
    faces: all("ellipse[ry='35']:not(.misfit *)").map(head => {
      const pixels = middle(head, 0.4, 0.9)
      return [0, 1, 2].map(part => pixels.reduce((sum, it) => sum + it[part], 0) / pixels.length)
    }),
  }
}"""

faults = []


def measure(tab, **look):
    tab.set_look(**look)
    tab.run("() => document.getAnimations().forEach(it => it.finish())")
    return tab.run(MEASURE, tab.call("Page.captureScreenshot", optimizeForSpeed=True)["data"])


def check(tab, screen):
    ordinary = measure(tab)
    assert ordinary["words"] and ordinary["faces"], screen
    for name, look in LOOKS.items():
        darkened = measure(tab, **look)
        for was, now in zip(ordinary["words"], darkened["words"], strict=True):
            # The margins here and below are for a drawing that has moved by part of a pixel.
            least = 4.5 if now["is_plain"] else min(4.5, 0.97 * was["contrast"])
            if now["contrast"] < least:
                faults.append(f"{screen}, {name}: {now['text']} is {now['contrast']:.1f} to 1")

        pairs = zip(ordinary["faces"], darkened["faces"], strict=True)
        changed = sum(any(abs(a - b) > 6 for a, b in zip(was, now)) for was, now in pairs)
        if changed:
            faults.append(f"{screen}, {name}: {changed} faces have changed color")


with Tab() as tab:
    tab.resize(1366, 800, pixel_ratio=2)
    tab.set_look()
    tab.visit()
    check(tab, "the first screen")

    tab.begin(231, """
        Ruth to Uma, Elena to Uma, Emeka to Uma with Ruth, Cleo to Uma with Ruth, Rosa to Emeka,
        Lars to Boris, Dev to Ruth, Dot to Uma with Ruth, Saul to Boris with Lars, Ezra to Robin,
        Esme to Elena, Anika to Boris""")
    check(tab, "no card held")
    tab.hold("June")
    check(tab, "June held")

    tab.choose("Robin")
    tab.click("#hand button:not(.misfit)")
    tab.choose("Anika")
    check(tab, "making room")

    tab.click(".prompt .primary")
    tab.click(".confirm-buttons :last-child")
    check(tab, "the photograph")
    tab.click(".segmented :last-child")
    check(tab, "the final tree")

sys.exit("\n".join(faults) or None)
