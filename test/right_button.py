#!/usr/bin/env python3
"""Drags with the right button on the built page. A page test can only click with it."""
from driver import open_tab

with open_tab() as tab:
    tab.open_monday(1280, 800)
    tab.drag([(6.3, 5), (8.7, 5)], button="right")
    assert tab.tallies() == ["30 of 72 to spare", "18 of 64 on time"], tab.tallies()
    chosen = tab.run("document.querySelector('.panel [aria-pressed=true]').textContent")
    assert chosen.strip() == "Lay", chosen
    tab.click("Undo")
    assert tab.tallies() == ["27 of 72 to spare", "50 of 64 on time"], tab.tallies()
