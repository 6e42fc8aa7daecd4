#!/usr/bin/env python3
"""Only a mouse's left and right buttons make a move."""
from support.chromium import run


def back_leaves_the_page_and_the_wall_under_the_pointer(tab):
    tab.open("2-lantern")
    tab.press(tab.middle("header button"))
    tab.press(tab.middle("[href$='=1-lantern']"))
    tab.wait_for_tower("1 Lantern Lane")
    tab.press(tab.place(0, 3), tab.place(4, 3))
    drawn = tab.marks()
    assert list(drawn) == ["1-lantern"] and len(drawn["1-lantern"]) == 4

    for button in ["middle", "forward", "back"]:
        tab.press(tab.place(1.5, 3), button=button)
        assert tab.marks() == drawn, f"the {button} button changed the marks"

    tab.wait_for_tower("2 Lantern Lane")
    tab.press(tab.place(1.5, 3), button="forward")
    tab.wait_for_tower("1 Lantern Lane")
    assert tab.marks() == drawn
    assert tab.text(".progress") == "1 of 5 walled in · 9 windows in the mist"

    tab.press(tab.place(0.5, 1.5), button="right")
    assert tab.marks() == {"1-lantern": drawn["1-lantern"] + [{"light": [0, 4, "dark"]}]}


run(back_leaves_the_page_and_the_wall_under_the_pointer)
