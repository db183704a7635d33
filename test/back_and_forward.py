#!/usr/bin/env python3
"""Drafts under Back and Forward. The page tests' browser has no back/forward cache, so this drives
a real one."""
import functools
import http.server
import os
import sys
import threading

sys.dont_write_bytecode = True
from support import chromium

BACK, FORWARD = -1, 1


class QuietHandler(http.server.SimpleHTTPRequestHandler):
    def log_message(self, *_):
        pass


def serve_site():
    handler = functools.partial(QuietHandler, directory=os.environ["SITE"])
    server = http.server.ThreadingHTTPServer(("127.0.0.1", 0), handler)
    threading.Thread(target=server.serve_forever, daemon=True).start()
    return server.server_address[1]


def expect_draft(tab, counts):
    """`counts` is None for a palace that has no draft."""
    forecast = """document.querySelector("#moving") &&
        (document.querySelector(".forecast")?.textContent.split(".")[0] ?? "no draft")"""
    tab.expect(forecast, f"Draft: {counts}" if counts else "no draft")


def draft_halls(tab, *cells):
    """Cell 1 is E1, and -1 is W1."""
    tab.click("Hall")
    for cell in cells:
        # A pointer that leaves the picture drops the aim, and the first arrow then starts it at E1.
        tab.evaluate("""document.querySelector("#moving").dispatchEvent(new PointerEvent("pointerleave"))""")
        arrows = ["ArrowRight"] * cell if cell > 0 else ["ArrowRight"] + ["ArrowLeft"] * (3 - cell)
        tab.press(*arrows, "Enter")


def back_shows_the_newer_draft(tab, game, elsewhere):
    tab.click("Draft")
    draft_halls(tab, 1)
    expect_draft(tab, "1 bright, 0 dim and 0 dark")
    tab.visit(elsewhere)
    tab.visit(game)
    draft_halls(tab, 2, 3, 4, 5, 6, 7)
    expect_draft(tab, "2 bright, 5 dim and 0 dark")
    tab.go(BACK, BACK)
    expect_draft(tab, "2 bright, 5 dim and 0 dark")
    draft_halls(tab, -1)
    tab.reload()
    expect_draft(tab, "3 bright, 5 dim and 0 dark")


def another_palaces_draft_erases_nothing(tab, game, elsewhere):
    tab.visit(elsewhere)
    tab.visit(game)
    tab.click("Draft")
    draft_halls(tab, 1, 2, 3, 4, 5, 6, 7)
    expect_draft(tab, "2 bright, 5 dim and 0 dark")
    tab.go(BACK, BACK)
    tab.click("Phaistos", "Knossos", "Draft", "Knossos", "Phaistos")
    tab.reload()
    expect_draft(tab, "2 bright, 5 dim and 0 dark")


def each_page_has_the_others_steps(tab, game, elsewhere):
    tab.click("Draft")
    tab.visit(elsewhere)
    tab.visit(game)
    for cell, way in [(1, BACK), (2, FORWARD), (3, BACK)]:
        draft_halls(tab, cell)
        counts = f"{min(cell, 2)} bright, {max(cell - 2, 0)} dim and 0 dark"
        expect_draft(tab, counts)
        tab.go(way, way)
        expect_draft(tab, counts)


def a_closed_draft_stays_closed(tab, game, elsewhere):
    for closing in [["Discard", "Discard the draft"], ["Build it"]]:
        tab.click("Draft")
        draft_halls(tab, 1)
        tab.visit(elsewhere)
        tab.visit(game)
        tab.click(*closing)
        expect_draft(tab, None)
        tab.go(BACK, BACK)
        expect_draft(tab, None)
    tab.expect("""document.querySelector(".tally li").textContent""", "1 room")


CASES = [
    back_shows_the_newer_draft,
    another_palaces_draft_erases_nothing,
    each_page_has_the_others_steps,
    a_closed_draft_stays_closed,
]


def main():
    if not chromium.find():
        with open(os.environ["SKIP_FILE"], "w") as reason:
            reason.write("Chromium wasn't found.")
        return

    port = serve_site()
    game = f"http://127.0.0.1:{port}/"

    # After a page of another site, Chromium opens the game in a new process. Without messages, it
    # stands in for a browser that never drops a sleeping page.
    same_site, other_site = f"{game}icon.svg", f"http://localhost:{port}/icon.svg"
    for elsewhere, has_messages in [(same_site, True), (other_site, True), (same_site, False)]:
        for case in CASES:
            print(case.__name__, "by way of", elsewhere, "with messages:", has_messages, flush=True)
            with chromium.Chromium() as tab:
                tab.open_tab()
                if not has_messages:
                    tab.run_in_each_page("BroadcastChannel.prototype.postMessage = () => {}")
                tab.visit(game)
                tab.click("Build your own")
                case(tab, game, elsewhere)


main()
