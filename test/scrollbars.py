#!/usr/bin/env python3
"""Drags on the built page in a Chromium whose scrollbars take up room. A page test's are hidden."""
import sys
from driver import open_tab

DIMMOCK_LINE = [(8, 12), (9, 12), (10, 10), (13, 10)]
COBNUT_LINE = [(8, 2), (13, 2)]
NEARLY_SOLVED = ["21 of 72 to spare", "50 of 64 on time"]
SOLVED = ["16 of 72 to spare", "64 of 64 on time"]


def nearly_solve(tab, width, height, is_asking):
    tab.open_monday(width, height)
    tab.turn_bygone(8)
    tab.drag(DIMMOCK_LINE)
    if is_asking:
        tab.click("Why? Cobnut → Dimmock")
    assert tab.tallies() == NEARLY_SOLVED, tab.tallies()


def last_drag_solves(tab):
    tab.drag(COBNUT_LINE, rest=0.5)
    assert tab.has_map(), "the GPU was lost, so the page didn't follow the map's size"
    after_drag = tab.tallies()
    tab.click("Undo")
    return after_drag == SOLVED and tab.tallies() == NEARLY_SOLVED


def lifting_unsolves(tab):
    tab.drag(COBNUT_LINE)
    tab.drag([(9.4, 2), (10.6, 2)], rest=0.5, button="right")
    return tab.tallies() == ["18 of 72 to spare", "50 of 64 on time"]


def hasty_drag_solves(tab):
    """The map has just changed size, and no frame has been drawn since. No move is reported."""
    tab.run("window.frames_due = []; window.next_frame = requestAnimationFrame;"
            "requestAnimationFrame = draw => frames_due.push(draw)")
    tab.run("new Promise(done => next_frame(() => next_frame(done)))")
    tab.run("document.documentElement.style.overflow = 'hidden'")
    start, end = tab.pixels_of(COBNUT_LINE)
    tab.mouse("mousePressed", start)
    tab.run("requestAnimationFrame = next_frame; frames_due.forEach(draw => next_frame(draw))")
    tab.settle()
    tab.mouse("mouseReleased", end)
    return tab.tallies() == SOLVED


def failures(tab):
    for width, height in [(720, 1295), (500, 1165), (500, 1395), (850, 1390)]:
        for is_asking in [False, True]:
            nearly_solve(tab, width, height, is_asking)
            if not last_drag_solves(tab):
                yield f"{width} by {height}, with {'a' if is_asking else 'no'} question open"

    # Whatever the fonts, these windows are a little too short for the page until it's solved.
    for width in [420, 860]:
        for is_asking in [False, True]:
            nearly_solve(tab, width, 1200, is_asking)
            height = tab.page_height() - 8
            for check in [last_drag_solves, lifting_unsolves, hasty_drag_solves]:
                nearly_solve(tab, width, height, is_asking)
                if not check(tab):
                    yield f"{width} by {height}, in {check.__name__}"


def main():
    with open_tab() as tab:
        failed = list(failures(tab))
    if failed:
        sys.exit("\n".join(f"The drag was lost at {window}." for window in failed))


if __name__ == "__main__":
    main()
