#!/usr/bin/env python3
"""Two fingers zoom the page, and one draws."""
from support.chromium import run

ON_5C, ON_5D, BETWEEN_THEM = (2.5, 3.5), (3.5, 3.5), (3, 3.5)


def in_view(tab, across, down):
    """A finger's point is measured from the corner of the part that's zoomed in on."""
    x, y = tab.place(across, down)
    return x - tab.ask("visualViewport.offsetLeft"), y - tab.ask("visualViewport.offsetTop")


def spread_and_lift(tab, left, right):
    tab.slide((left, (left[0] - 40, left[1])), (right, (right[0] + 40, right[1])))
    tab.lift()
    assert not tab.marks() and not tab.can_undo(), "the pinch made a mark"
    assert tab.ask("visualViewport.scale") > 1.1, "the pinch didn't zoom"


def a_pinch_on_the_tower_zooms_and_then_one_finger_taps(tab):
    tab.open("1-nocturne", is_phone=True)
    fingers = tab.place(*ON_5C), tab.place(*ON_5D)
    tab.touch(*fingers)
    spread_and_lift(tab, *fingers)

    tab.touch(in_view(tab, *BETWEEN_THEM))
    tab.lift()
    assert tab.marks() == {"1-nocturne": [{"seam": [{"first": 20, "second": 21}, "wall"]}]}


run(a_pinch_on_the_tower_zooms_and_then_one_finger_taps)
