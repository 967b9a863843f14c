#!/usr/bin/env python3
"""Presses Draft before the code of Requests has come, as happens on a slow first visit."""
import os
import sys
import time

sys.dont_write_bytecode = True
from support.browser import Host, fresh_tab

# Stet ignores a second press that comes sooner than this.
PAUSE = 0.7


def slow_host():
    return Host(os.environ["SITE"], held="Nobody has been asked for anything yet")


def expect(found, wanted):
    assert found == wanted, f"found {found}, and not {wanted}"


def a_second_press_drafts_nothing():
    host = slow_host()
    with fresh_tab() as tab:
        tab.send("Network.enable")
        speed = {"downloadThroughput": 50_000, "uploadThroughput": 50_000}
        tab.send("Network.emulateNetworkConditions", offline=False, latency=2000, **speed)
        tab.send("Page.navigate", url=host.url)
        spot = tab.click(".commit button")
        time.sleep(PAUSE)
        tab.press(spot)
        said = tab.texts(".drafted h2")

        host.released.set()
        expect(tab.wait_for(".letter .name"), ["Poppy Lang", "Greta Hoffman", "Rafael Duarte"])
        expect(tab.texts(".workload .allowance"), ["1 of 2 left", "2 of 3 left", "2 of 3 left"])
        expect(said, ["Drafted 3 requests"])

        tab.click("nav a")
        expect(tab.wait_for(".open .names"), ["Maya → Poppy → Omar → Dev"])
        expect(tab.texts(".chain .allowance"), ["2 of 3 left", "2 of 2 left", "2 of 2 left"])
        time.sleep(PAUSE)
        tab.click(".commit button")
        expect(
            tab.wait_for(".introduction h2"),
            ["Maya Okafor → Dev Malhotra", "Maya Okafor → Rafael Duarte"],
        )


def nothing_on_routes_drafts_again(address, letters):
    host = slow_host()
    with fresh_tab() as tab:
        tab.send("Page.navigate", url=host.url + address)
        tab.click(".commit button")
        saved = tab.run("localStorage.ledger")

        # Each round presses every button, and then makes the page look for other routes.
        for other in [".wedge.field-law .rim", "#dot-hugo-delacroix", "#dot-kenji-mori", None]:
            time.sleep(PAUSE)
            tab.run("document.querySelectorAll('main button').forEach(one => one.click())")
            assert tab.run("localStorage.ledger") == saved, f"{address} drafted again"
            expect(tab.texts(".drafted h2"), [f"Drafted {letters}"])
            if other:
                tab.click(other)

        host.released.set()
        expect(len(tab.wait_for(".introduction")), 1)


def going_back_offers_the_routes_again():
    host = slow_host()
    with fresh_tab() as tab:
        tab.send("Page.navigate", url=host.url)
        tab.click(".commit button")
        tab.wait_for(".drafted")
        tab.run("history.back()")
        expect(tab.wait_for(".open .names"), ["Maya → Poppy → Omar → Dev"])
        expect(tab.texts(".drafted"), [])


a_second_press_drafts_nothing()
nothing_on_routes_drafts_again("/", "3 requests")
nothing_on_routes_drafts_again("/?seeker=samir-haddad&goal=poppy-lang", "1 request")
going_back_offers_the_routes_again()
