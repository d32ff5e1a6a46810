#!/usr/bin/env -S python3 -B
"""With forced colors on, in a light theme and in a dark one, the page can be read. This goes by its pixels."""
import itertools

from support.chromium import open_first_round, play

faults = []


def force_colors(tab, theme):
    tab.set_media({"forced-colors": "active", "prefers-color-scheme": theme})


def luminance(pixel):
    red, green, blue = [it / 3294.6 if it <= 10 else ((it / 255 + 0.055) / 1.055) ** 2.4 for it in pixel]
    return 0.2126 * red + 0.7152 * green + 0.0722 * blue


def contrast(pixels):
    """WCAG's ratio, between the lightest and the darkest."""
    levels = [luminance(pixel) for pixel in pixels]
    return (max(levels) + 0.05) / (min(levels) + 0.05)


def is_readable(picture):
    return contrast({tuple(pixel) for row in picture for pixel in row}) >= 4.5


def look_different(one, other):
    """Whether a sixth of the picture is plainly lighter or darker. A change of hue doesn't count."""
    pairs = [pair for rows in zip(one, other) for pair in zip(*rows)]
    return sum(contrast(pair) >= 3 for pair in pairs) >= len(pairs) / 6


def check_second_round():
    with open_first_round() as tab:
        play(tab, "")
        tab.press("#onward .move")
        tab.wait_for("button.sunny")
        for theme in ["light", "dark"]:
            force_colors(tab, theme)
            if not is_readable(tab.pictures(tab.boxes(".lane .name"))[0]):
                faults.append(f"{theme}: Pip's name can't be read")
            dots = tab.pictures(tab.boxes(".pips > *"))[:3]
            if not all(look_different(*pair) for pair in itertools.combinations(dots, 2)):
                faults.append(f"{theme}: the first three dots aren't all different")


check_second_round()
assert not faults, "\n".join(["", *faults])
