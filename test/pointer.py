#!/usr/bin/env -S python3 -B
"""While the player picks a side, only the sun and the cloud look as if they could be pressed."""
from support.chromium import open_first_round, play

with open_first_round() as tab:
    play(tab, "anchor")
    tab.press("#onward .move")
    tab.wait_for("button.sunny")
    [lawn] = tab.boxes(".garden")

    def middle(box):
        return box["x"] + box["width"] / 2, box["y"] + box["height"] / 2

    def cursor_at(x, y):
        return tab.run(f"getComputedStyle(document.elementFromPoint({x}, {y})).cursor")

    assert [cursor_at(*middle(gate)) for gate in tab.boxes(".gate")] == ["pointer", "pointer"]

    # These are on the apples, on the fence, and on the grass in front of each gate.
    points = [middle(box) for box in tab.boxes(".garden .skin, .grab, .post")]
    for gate in tab.boxes(".gate"):
        points.append([0.85 * far + 0.15 * near for far, near in zip(middle(gate), middle(lawn))])

    at_rest = tab.send("Page.captureScreenshot", clip={**lawn, "scale": 1})
    for x, y in points:
        tab.send("Input.dispatchMouseEvent", type="mouseMoved", x=x, y=y)
        is_lit = tab.send("Page.captureScreenshot", clip={**lawn, "scale": 1}) != at_rest
        assert (cursor_at(x, y), is_lit) == ("auto", False), f"cursor {cursor_at(x, y)}, lit {is_lit}"
