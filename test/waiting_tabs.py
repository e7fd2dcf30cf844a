#!/usr/bin/env python3
"""Has tabs wait for room in a real Chromium, where each reads a copy of storage that may be stale.

A page test's tabs take turns, so they can't overwrite each other. To run each case 20 times, from
the project's top: `stet build && SITE=site/tmp/site test/waiting_tabs.py 20`. TABS sets the size of
the crowd.
"""
import json
import os
import random
import sys
import tempfile
import time

sys.dont_write_bytecode = True
from chromium import Browser, Tab, serve, wait_until

FILL = """localStorage.setItem("filler", "x".repeat(
  5 * 1024 * 1024 - Object.entries(localStorage).flat().join("").length - "filler".length
))"""

STORED = "Object.entries(localStorage).sort().join()"


class Town(Tab):
    def __init__(self, browser, site, slug):
        self.slug = slug
        self.address = f"{site}/?town={slug}"
        super().__init__(browser, self.address)

    def build(self, towers):
        for tower in towers.split():
            self.click(f".cell[aria-label^='{tower[:2]}']")
            self.click(f"[aria-label='Exactly {tower[3:]}']")

    def is_warning(self):
        return any("couldn't be saved" in it for it in self.texts("[role=alert]"))

    def reload(self):
        self.visit(self.address)

    def undo_all(self):
        """Returns the plans that Undo goes through, beginning with the one that's showing."""
        plans = [self.heights()]
        while self.texts("[aria-label=Undo]:enabled"):
            self.click("[aria-label=Undo]")
            plans.append(self.heights())
        return plans


def wait_until_quiet(tabs):
    def is_quiet():
        before = tabs[0].evaluate(STORED)
        time.sleep(0.5)
        return all(it.evaluate(STORED) == before for it in tabs)

    wait_until(is_quiet, "the tabs stop saving")


def fill_storage(tabs):
    wait_until_quiet(tabs)
    tabs[0].evaluate(FILL)
    wait_until(lambda: all(it.evaluate("'filler' in localStorage") for it in tabs), "it's full")


def make_room(tabs):
    tabs[0].evaluate("delete localStorage.filler")
    wait_until_quiet(tabs)


def settle(tabs):
    time.sleep(2)
    wait_until(lambda: not any(it.is_warning() for it in tabs), "the warnings go")
    wait_until_quiet(tabs)


def plots(side):
    return [f"{column}{row + 1}" for row in range(side) for column in "ABCDEF"[:side]]


def expect(found, wanted):
    assert found == wanted, f"found {found}, but wanted {wanted}"


def a_waiting_tab_leaves_another_its_undo(browser, site):
    one = Town(browser, site, "hamlet-2")
    one.build("A1=5")
    two = Town(browser, site, "hamlet-3")
    fill_storage([one, two])
    two.build("B1=5")
    wait_until(two.is_warning, "it warns")
    make_room([one, two])
    one.build("B1=2")
    settle([one, two])
    one.reload()
    two.reload()
    expect([it[:2] for it in one.undo_all()], [["5", "2"], ["5", "1–5"], ["1–5", "1–5"]])
    expect([it[1] for it in two.undo_all()], ["5", "1–5"])


def two_waiting_tabs_keep_their_wins(browser, site):
    tabs = [Town(browser, site, f"hamlet-{number}") for number in [2, 3, 5]]
    tabs[0].build("A1=5")
    fill_storage(tabs)
    for tab, answer in zip(tabs[1:], ["451422512", "311355512"]):
        for plot, height, shown in zip(plots(3), answer, tab.heights()):
            if shown != height:
                tab.build(f"{plot}={height}")
        wait_until(tab.is_warning, "it warns")
    make_room(tabs)
    tabs[0].build("B1=2")
    settle(tabs)
    for tab in tabs:
        tab.reload()
        expect(tab.texts(".wins, .unaided"), ["2", "2 unaided"])
    expect(["".join(it.heights()) for it in tabs[1:]], ["451422512", "311355512"])
    expect(tabs[0].heights()[:2], ["5", "2"])
    expect([len(it.undo_all()) > 1 for it in tabs], [True] * 3)


def a_crowd_loses_nothing_while_the_player_plays_on(browser, site):
    """Half of the tabs share a city, with a plot each, and the rest have a hamlet each."""
    count = int(os.environ.get("TABS", 6))
    player = Town(browser, site, "village-1")
    player.build("A1=1")
    sharers = [Town(browser, site, "city-7") for _ in range(count // 2)]
    loners = [Town(browser, site, f"hamlet-{number + 1}") for number in range(count // 2)]
    tabs = [player] + sharers + loners
    fill_storage(tabs)

    city, hints, plans = sharers[0].heights(), {}, {}
    free = [index for index, shown in enumerate(city) if "–" in shown]
    for tab in random.sample(sharers + loners, len(tabs) - 1):
        fresh = tab.heights()
        index = free.pop() if tab in sharers else fresh.index("1–5")
        plans[tab] = [fresh]
        for height in random.sample("12345", random.randint(1, 3)):
            tab.build(f"{plots(6 if tab in sharers else 3)[index]}={height}")
            plans[tab].insert(0, tab.heights())
            tab.click("#hint")
            hints[tab.slug] = hints.get(tab.slug, 0) + 1
        if tab in sharers:
            city[index] = height
        wait_until(tab.is_warning, "it warns")

    make_room(tabs)
    heights = ["2", "3"] * 10
    for height in heights:
        player.click(f"[aria-label='Exactly {height}']")
        player.click("#hint")
        time.sleep(random.random() / 20)
    hints[player.slug] = len(heights)
    settle(tabs)

    save = json.loads(player.evaluate("localStorage['stet-account/:unsent/progress']"))
    counts = {"{level}-{number}".format(**it["town"]): it["aid"]["hints"] for it in save["visits"]}
    expect(counts, hints)
    expect([it["town"]["level"] for it in save["places"]][2:], ["village"])
    for tab in tabs:
        tab.reload()
    expect(sharers[0].heights(), city)
    expect([it[0] for it in player.undo_all()], heights[::-1] + ["1", "1–6"])
    for tab in loners:
        expect(tab.undo_all(), plans[tab])


CASES = [
    a_waiting_tab_leaves_another_its_undo,
    two_waiting_tabs_keep_their_wins,
    a_crowd_loses_nothing_while_the_player_plays_on,
]


def main():
    site = serve(os.environ["SITE"])
    for case in CASES * int(sys.argv[1] if sys.argv[1:] else 1):
        with tempfile.TemporaryDirectory(ignore_cleanup_errors=True) as profile:
            with Browser(profile) as browser:
                case(browser, site)
        print(f"ok: {case.__name__}", flush=True)


if __name__ == "__main__":
    main()
