#!/usr/bin/env python3
"""Only a figure above zero is green."""
import sys

sys.dont_write_bytecode = True
from support.browser import Tab

# Each figure, and whether its ink or its badge is green.
FIGURES = """selector => [...document.querySelectorAll(selector)].map(element => {
  const badge = element.querySelector("rect")
  const color = badge ? getComputedStyle(badge).fill : getComputedStyle(element).color
  const [red, green, blue] = color.match(/[0-9.]+/g).map(Number)
  return [element.textContent, green > red && green > blue]
})"""

with Tab() as tab:
    tab.set_look()
    tab.begin(3, """
        Rufus to Flo, Rex to Flo, Anika to Robin, Kenji to Flo, June to Flo, Tomas to Leo,
        Vik to Flo with Kenji, Elena to Kenji, Maeve to Flo, Hazel to Maeve, Mina to Kenji,
        Nadia to Kenji, Noor to Hazel""")
    cards = tab.run(FIGURES, ".worth")
    assert cards == [["up to 0", False], ["up to −2", False], ["up to +2", True]], cards

    tab.hold("Cyrus")
    tab.choose("Noor")
    badges = tab.run(FIGURES, ".gain")
    assert badges == [["−2", False], ["−2", False]], badges
