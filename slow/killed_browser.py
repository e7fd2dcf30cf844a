"""Plays in Chromium, kills it, and checks that every move is there when it's started again.

A page test can't kill its browser. This waits on real time, so the gate leaves it out. From the
project's top: `stet build && python3 slow/killed_browser.py`.
"""
import sys
import tempfile
import time

sys.dont_write_bytecode = True
sys.path.append("test")
from chromium import Browser, Tab, serve


def open_tab(browser, address):
    tab = Tab(browser, address)
    time.sleep(4)
    return tab


def click(tab, selector):
    tab.click(selector)
    time.sleep(0.3)


def follow_hints(tab, count):
    for _ in range(3 * count):
        click(tab, "#hint")


def survives(site, level):
    with tempfile.TemporaryDirectory() as profile:
        with Browser(profile) as browser:
            # Chromium writes a site's first save to disk soon, and holds later ones for a minute.
            tab = open_tab(browser, f"{site}/?town=hamlet-1")
            follow_hints(tab, 1)
            time.sleep(5)

            click(tab, f".levels [aria-label={level}]")
            fresh = tab.heights()
            follow_hints(tab, 4)
            played, address = tab.heights(), tab.evaluate("location.href")
            assert played != fresh
            time.sleep(2)

        with Browser(profile) as browser:
            found = open_tab(browser, address).heights()

    print(f"{level}: " + ("kept" if found == played else f"played {played}, but found {found}"))
    return found == played


def main():
    site = serve("site/tmp/site")

    # The hamlet is in the save that reached the disk, and the city isn't.
    results = [survives(site, level) for level in ["Hamlet", "City"]]
    return 0 if all(results) else 1


if __name__ == "__main__":
    sys.exit(main())
