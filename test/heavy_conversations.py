#!/usr/bin/env python3
# A day's messages that are full of formulas mustn't freeze their reader's tab.
# Only the built server draws a first screen, and only a real clock shows how long that takes.
import statistics
import time

from support.browser import open_tab
from support.circle import joined, posted, server, signed_in_leader

LONGEST_WAIT, LONGEST_KEY = 8, 0.25  # seconds


def press_key(key):
    start = time.monotonic()
    tab.send("Input.dispatchKeyEvent", type="keyDown", key=key, text=key)
    tab.send("Input.dispatchKeyEvent", type="keyUp", key=key)
    tab.wait_for_frame()
    return time.monotonic() - start


# The preview only comes once the page's script has taken over.
def check_ready(how, open_it):
    start = time.monotonic()
    open_it()
    tab.wait_until("document.querySelector('.messages li') && document.querySelector('textarea')")
    tab.evaluate("document.querySelector('textarea').focus()")
    press_key("$")
    tab.wait_until("document.querySelector('.preview')")
    wait = time.monotonic() - start
    key = statistics.median(press_key(key) for key in "Please stop")
    print(f"{how}: ready in {wait:.1f} s, and {key * 1_000:.0f} ms for a key")
    assert wait < LONGEST_WAIT and key < LONGEST_KEY


def follow_link(address):
    tab.visit("/questions")
    tab.evaluate(f"document.querySelector('a[href=\"{address}\"]').click()")


# Someone sends Ann a day's 200 messages, in turns about this many hints. Returns one's address.
def flood(name, text, hint_count=1):
    member = joined(name)
    member_id = member.call("account/me")["id"]
    for number in range(hint_count):
        if number % 20 == 0:
            puzzle_id = posted(ann)
        hint_id = ann.call("hints/write", puzzle_id=puzzle_id, text="Start small.")
        member.call("opening/open_next", puzzle_id=puzzle_id, shown_count=number % 20, was_warned=True)
        for _ in range(200 // hint_count):
            member.call("questions/send", hint_id=hint_id, asker_id=member_id, text=text)
    return f"/questions/{hint_id}/{member_id}"


def check_every_way_in(address):
    check_ready("by its address", lambda: tab.visit(address))
    check_ready("by a reload", lambda: tab.load("Page.reload"))
    check_ready("by its link", lambda: follow_link(address))


# Returns how many messages were reached, each of which has to read the same as the newest.
def go_back_to_the_start():
    tab.evaluate("window.reached = new Set()")
    while True:
        texts = tab.evaluate("[...document.querySelectorAll('.messages .prose')].map(it => (reached.add(it), it.textContent))")
        assert len(set(texts)) == 1
        start = time.monotonic()
        if not tab.evaluate("(button => (button?.click(), !!button))(document.querySelector('.thread > button:first-child'))"):
            return tab.evaluate("reached.size")
        tab.wait_until("!reached.has(document.querySelector('.messages .prose'))")
        assert time.monotonic() - start < LONGEST_WAIT


with server(), open_tab() as tab:
    ann = signed_in_leader()
    tab.sign_in(ann)
    tab.resize(1_280)
    for name, text in [("di", "$" + "a^b" * 666 + "$"), ("ed", "$a^2+b_n$ " * 190)]:
        check_every_way_in(flood(name, text))
        assert tab.evaluate("document.querySelector('.messages li:last-child .prose').innerText") == text.strip()
        assert go_back_to_the_start() == 200
        check_ready("at its start", lambda: None)

    # These are as heavy as a message can be and still be typeset.
    heaviest = "$" + "a^b" * 332 + "$"
    check_every_way_in(flood("flo", heaviest))
    check_every_way_in(flood("gil", heaviest, hint_count=200))
