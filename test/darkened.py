#!/usr/bin/env python3
"""The tree can be read when the browser darkens the page."""
import sys

sys.dont_write_bytecode = True
from support.browser import Tab

LOOKS = {
    "dark high contrast": {"scheme": "dark", "forced": "active"},
    "automatic dark mode": {"scheme": "dark", "is_automatic": True},
}

# Each match's darkest and lightest pixels on the screen give its contrast.
MEASURE = """async (png, selector) => {
  const bytes = Uint8Array.from(atob(png), it => it.charCodeAt(0))
  const picture = await createImageBitmap(new Blob([bytes]))
  const pen = new OffscreenCanvas(picture.width, picture.height).getContext("2d")
  pen.drawImage(picture, 0, 0)
  const linear = byte => byte <= 10 ? byte / 3294.6 : ((byte / 255 + 0.055) / 1.055) ** 2.4
  return [...document.querySelectorAll(selector)].map(element => {
    const { x, y, width, height } = element.getBoundingClientRect()
    const { data } = pen.getImageData(...[x, y, width, height].map(it => it * devicePixelRatio))
    let darkest = 1, lightest = 0
    for (let at = 0; at < data.length; at += 4) {
      const [red, green, blue] = [0, 1, 2].map(part => linear(data[at + part]))
      const light = 0.2126 * red + 0.7152 * green + 0.0722 * blue
      darkest = Math.min(darkest, light)
      lightest = Math.max(lightest, light)
    }
    return { text: element.textContent, contrast: (lightest + 0.05) / (darkest + 0.05) }
  })
}"""

faults = []


def measure(tab, selector):
    found = tab.run(MEASURE, tab.call("Page.captureScreenshot")["data"], selector)
    assert found, f"nothing matches {selector}"
    return found


def check_robin(tab, screen):
    for look, settings in LOOKS.items():
        tab.set_look(**settings)
        for words in measure(tab, ".founder .portrait text"):
            if words["contrast"] < 4.5:
                faults.append(f"{screen}, {look}: {words['text']} is {words['contrast']:.1f} to 1")


with Tab() as tab:
    tab.resize(1366, 800, pixel_ratio=2)
    tab.set_look()
    tab.begin(231, """
        Ruth to Uma, Elena to Uma, Emeka to Uma with Ruth, Cleo to Uma with Ruth, Rosa to Emeka,
        Lars to Boris, Dev to Ruth, Dot to Uma with Ruth, Saul to Boris with Lars, Ezra to Robin,
        Esme to Elena, Anika to Boris""")
    check_robin(tab, "no card held")
    tab.hold("June")
    check_robin(tab, "June held")

sys.exit("\n".join(faults) or None)
