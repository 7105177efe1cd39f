#!/usr/bin/env python3
"""Only a figure above zero is green."""
import re
import sys

sys.dont_write_bytecode = True
from support.browser import Tab

# Each text on the page that ends in a figure, with the colors of its ink and of any badge.
FIGURES = r"""() => [...document.querySelectorAll(".studio *")]
  .filter(it => !it.children.length && /([+−]\d+|^(★ ?)?(up to )?0)$/.test(it.textContent))
  .map(element => {
    const style = getComputedStyle(element)
    const paints = element.matches("text")
      ? [style.fill, getComputedStyle(element.parentNode.querySelector("rect")).fill]
      : [style.color, style.backgroundColor]
    return { text: element.textContent, paints }
  })"""

LABELS = "selector => [...document.querySelectorAll(selector)].map(it => it.ariaLabel)"
RINGS = "() => [...document.querySelectorAll('circle.halo')].map(it => getComputedStyle(it).stroke)"


def is_green(paint):
    red, green, blue = map(float, re.findall(r"[\d.]+", paint)[:3])
    return green > max(red, blue)


def names(tab, selector):
    return [label.split(",")[0] for label in tab.run(LABELS, selector)]


def colored(tab):
    return [(it["text"], any(map(is_green, it["paints"]))) for it in tab.run(FIGURES)]


def check_every_step(tab, choices):
    """Looks at the page now, and after each choice of who goes."""
    for text, is_shown_green in colored(tab):
        assert "+" in text or not is_shown_green, f"{text} is green, after {choices}"
    assert all(map(is_green, tab.run(RINGS))), f"a ring isn't green, after {choices}"

    for name in names(tab, ".asks-who-goes .open"):
        tab.choose(name)
        check_every_step(tab, choices + [name])
        tab.click(".keep")


def check_every_card(tab):
    for name in names(tab, "#hand button"):
        tab.hold(name)
        check_every_step(tab, [name])
        tab.hold(name)


with Tab() as tab:
    tab.set_look()
    tab.begin(3, """
        Rufus to Flo, Rex to Flo, Anika to Robin, Kenji to Flo, June to Flo, Tomas to Leo,
        Vik to Flo with Kenji, Elena to Kenji, Maeve to Flo, Hazel to Maeve, Mina to Kenji,
        Nadia to Kenji, Noor to Hazel""")
    check_every_card(tab)
    assert colored(tab)[:3] == [("up to 0", False), ("up to −2", False), ("up to +2", True)]
    tab.hold("Cyrus")
    tab.choose("Noor")
    assert colored(tab)[3:5] == [("−2", False), ("−2", False)]
    tab.hold("Yusuf")
    tab.choose("Rex")
    assert colored(tab)[3:6] == [("0", False), ("0", False), ("+2", True)]

    # Whole games, in which each pick is the first that's offered.
    for deal in [7, 130]:
        tab.begin(deal)
        while pack := names(tab, "#hand button"):
            check_every_card(tab)
            tab.hold((names(tab, "#hand button:not(.misfit)") + pack)[0])
            while offered := names(tab, ".open"):
                tab.choose(offered[0])
                if names(tab, ".couple"):
                    tab.click(".couple")
            if names(tab, "#hand [aria-pressed=true]"):
                tab.click(".prompt button:last-child")

        check_every_step(tab, ["the last pick"])
