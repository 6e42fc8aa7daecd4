#!/usr/bin/env python3
"""Two fingers zoom the page, and one draws."""
from support.chromium import run

ON_5C, ON_5D, BETWEEN_THEM = (2.5, 3.5), (3.5, 3.5), (3, 3.5)


def in_view(tab, across, down):
    """A finger's point is measured from the corner of the part that's zoomed in on."""
    x, y = tab.place(across, down)
    return x - tab.ask("visualViewport.offsetLeft"), y - tab.ask("visualViewport.offsetTop")


def spread_and_lift(tab, left, right):
    tab.slide((left, (left[0] - 80, left[1])), (right, (right[0] + 80, right[1])))
    tab.lift()
    assert not tab.marks() and not tab.can_undo(), "the pinch made a mark"
    assert tab.ask("visualViewport.scale") > 1.1, "the pinch didn't zoom"


def a_pinch_on_the_tower_zooms_and_then_one_finger_taps(tab):
    tab.open("1-nocturne", is_phone=True)
    fingers = tab.place(*ON_5C), tab.place(*ON_5D)
    tab.touch(*fingers)
    spread_and_lift(tab, *fingers)

    tab.touch(in_view(tab, *BETWEEN_THEM))
    tab.lift()
    assert tab.marks() == {"1-nocturne": [{"seam": [{"first": 20, "second": 21}, "wall"]}]}


def a_pinch_zooms_even_if_its_first_finger_had_begun_a_stroke(tab):
    tab.open("1-nocturne", is_phone=True)
    start, fingers = tab.place(2.5, 1.5), (tab.place(*ON_5C), tab.place(*ON_5D))
    tab.touch(start)
    tab.slide((start, fingers[0]))
    tab.touch(*fingers)
    spread_and_lift(tab, *fingers)


def zoomed_in_one_finger_draws_on_the_tower_and_scrolls_from_the_sky(tab):
    tab.open("1-nocturne", is_phone=True)
    tab.call("Emulation.setPageScaleFactor", pageScaleFactor=2)
    corner = "[visualViewport.pageLeft, visualViewport.pageTop]"
    for start, end in [((0, 1), (2, 1)), ((1, 2), (1, 0)), ((2, 2), (0, 2))]:
        tab.touch(in_view(tab, *start))
        tab.slide((in_view(tab, *start), in_view(tab, *end)))
        tab.lift()
    assert len(tab.marks()["1-nocturne"]) == 6 and tab.ask(corner) == [0, 0]

    x, y = in_view(tab, 1.5, -1.2)
    tab.touch((x, y))
    tab.slide(((x, y), (x - 60, y)))
    tab.lift()
    assert len(tab.marks()["1-nocturne"]) == 6 and tab.ask(corner)[0] > 0, "it didn't scroll"


run(
    a_pinch_on_the_tower_zooms_and_then_one_finger_taps,
    a_pinch_zooms_even_if_its_first_finger_had_begun_a_stroke,
    zoomed_in_one_finger_draws_on_the_tower_and_scrolls_from_the_sky,
)
