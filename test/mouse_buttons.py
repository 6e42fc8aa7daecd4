#!/usr/bin/env python3
"""Only a mouse's left and right buttons make a move."""
from support.chromium import run

# Each kind of move at 1 Lantern Lane, as the places that the pointer goes through.
MOVES = {
    "a light": [(0.5, 1.5)],
    "a gap": [(3, 0.5)],
    "a total": [(4.3, 2.5)],
    "a line of wall": [(0, 3), (4, 3)],
    "a line of links": [(0.5, 0.5), (2.5, 0.5)],
}


def back_leaves_the_page_and_the_wall_under_the_pointer(tab):
    tab.open("2-lantern")
    tab.press(tab.middle("header button"))
    tab.press(tab.middle("[href$='=1-lantern']"))
    tab.wait_for_tower("1 Lantern Lane")
    tab.press(tab.place(0, 3), tab.place(4, 3))
    drawn = tab.marks()
    assert list(drawn) == ["1-lantern"] and len(drawn["1-lantern"]) == 4

    for button in ["middle", "forward", "back"]:
        tab.press(tab.place(1.5, 3), button=button)
        assert tab.marks() == drawn, f"the {button} button changed the marks"

    tab.wait_for_tower("2 Lantern Lane")
    tab.press(tab.place(1.5, 3), button="forward")
    tab.wait_for_tower("1 Lantern Lane")
    assert tab.marks() == drawn
    assert tab.text(".progress") == "1 of 5 walled in · 9 windows in the mist"

    tab.press(tab.place(0.5, 1.5), button="right")
    assert tab.marks() == {"1-lantern": drawn["1-lantern"] + [{"light": [0, 4, "dark"]}]}


def every_move_takes_the_left_or_right_button(tab):
    tab.open("1-lantern")
    tab.call("Page.resetNavigationHistory")  # Back now has nowhere to go.
    for button in ["left", "right", "middle", "back", "forward"]:
        for move, places in MOVES.items():
            tab.press(*[tab.place(*it) for it in places], button=button)
            is_move = button in ["left", "right"]
            assert bool(tab.marks()) == tab.can_undo() == is_move, f"{move} by the {button} button"
            tab.press(tab.middle("[aria-label=Undo]"))


run(back_leaves_the_page_and_the_wall_under_the_pointer, every_move_takes_the_left_or_right_button)
