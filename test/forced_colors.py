#!/usr/bin/env -S python3 -B
"""With forced colors on, in a light theme and in a dark one, the page can be read. This goes by its pixels."""
import functools
import itertools
import math

from support.chromium import open_first_round, play

faults = set()


def force_colors(tab, theme):
    tab.set_media({"forced-colors": "active", "prefers-color-scheme": theme})


@functools.cache
def luminance(pixel):
    parts = pixel.to_bytes(3, "little")
    red, green, blue = [it / 3294.6 if it <= 10 else ((it / 255 + 0.055) / 1.055) ** 2.4 for it in parts]
    return 0.2126 * red + 0.7152 * green + 0.0722 * blue


def contrast(pixels):
    """WCAG's ratio, between the lightest and the darkest."""
    levels = [luminance(pixel) for pixel in pixels]
    return (max(levels) + 0.05) / (min(levels) + 0.05)


def is_readable(picture):
    return contrast({pixel for row in picture for pixel in row}) >= 4.5


def look_different(one, other):
    """Whether a sixth of the picture is plainly lighter or darker. A change of hue doesn't count."""
    pairs = [pair for rows in zip(one, other) for pair in zip(*rows)]
    return sum(contrast(pair) >= 3 for pair in pairs) >= len(pairs) / 6


# This leaves out what's drawn in SVG, which keeps its colors, and what's disabled or not meant to be seen.
FIND_TEXTS = """(() => {
    const walker = document.createTreeWalker(document.querySelector(".page"), NodeFilter.SHOW_TEXT), found = [];
    while (walker.nextNode()) {
        const text = walker.currentNode, range = new Range();
        range.selectNode(text);
        const {x, y, width, height, bottom} = range.getBoundingClientRect();
        const is_left_out = text.parentElement.closest("svg, :disabled, .sr-only");
        if (/\\w/.test(text.data) && width && bottom < innerHeight && !is_left_out) {
            found.push([text.data, {x, y, width, height}]);
        }
    }
    return found;
})()"""


def check_texts(tab):
    texts, boxes = zip(*tab.run(FIND_TEXTS))
    assert "Pip" in texts
    for text, picture in zip(texts, tab.pictures(boxes)):
        if not is_readable(picture):
            faults.add(f"{theme}: {text} can't be read")


def check_dots(tab, kinds):
    dots = zip(kinds.split(), tab.pictures(tab.boxes(".pips > *")))
    for (kind, one), (other_kind, other) in itertools.combinations(dots, 2):
        if look_different(one, other) != (kind != other_kind):
            faults.add(f"{theme}: the dots for {kind} and {other_kind} can be mistaken")


def check_lane(tab):
    tabs = tab.boxes("[role=tab]")
    as_first_seen = tab.pictures(tabs)
    for chosen in [1, 2, 3, 4, 5, 0]:
        tab.press(f"[role=tab]:nth-of-type({chosen + 1})")
        tab.wait_for(f"[role=tab]:nth-of-type({chosen + 1})[aria-selected=true]")
        check_texts(tab)
        changed = [i for i, pair in enumerate(zip(as_first_seen, tab.pictures(tabs))) if look_different(*pair)]
        if changed != ([0, chosen] if chosen else []):
            faults.add(f"{theme}: the chosen neighbor isn't marked")


def check_portrait(tab):
    [forced] = tab.pictures(tab.boxes(".who svg"))
    tab.set_media({"prefers-color-scheme": theme})
    [usual] = tab.pictures(tab.boxes(".who svg"))
    force_colors(tab, theme)
    radius = len(usual) // 2
    inside = [(x, y) for x in range(2 * radius) for y in range(2 * radius) if math.dist((x, y), (radius, radius)) < radius - 2]
    if any(contrast([forced[y][x], usual[y][x]]) >= 3 for x, y in inside):
        faults.add(f"{theme}: something covers the portrait")


def play_round(tab, word):
    tab.wait_for("#word")
    check_texts(tab)
    play(tab, word)
    check_texts(tab)
    tab.press("#onward .move")
    tab.wait_for(".jotter")
    check_texts(tab)


for theme in ["light", "dark"]:
    with open_first_round() as tab:
        force_colors(tab, theme)
        play_round(tab, "")
        check_dots(tab, "lost now later")
        check_lane(tab)
        check_portrait(tab)

    with open_first_round() as tab:
        force_colors(tab, theme)
        play_round(tab, "anchor")
        tab.press("button.sunny")
        play_round(tab, "salad")
        tab.press("#build")
        play_round(tab, "")
        check_dots(tab, "tied won lost now later later later later")

assert not faults, "\n".join(["", *sorted(faults)])
