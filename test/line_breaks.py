#!/usr/bin/env python3
# A typeset formula wraps at its signs, and never inside a number or between a base and its script.
# A scene's tab only measures whole elements, so this measures each character of the built page.
import re

from support.browser import open_tab
from support.circle import server, signed_in_leader
from support.drawn import drawn, is_on_one_line, text_of

PHONES = [360, 375, 390]
HUGE = "80658175170943878571660636856403766975289505440883277824000000000000"


def post(statement):
    wording = {"title": "Stairs", "statement": statement, "heat": "mild", "answer_key": ""}
    return leader.call("posting/post", typed=wording)


def check_whole(formula, pattern):
    matches = list(re.finditer(pattern, text_of(formula)))
    assert matches, (pattern, text_of(formula))
    for match in matches:
        assert is_on_one_line(formula[match.start() : match.end()]), f"a line breaks in {match[0]} of {match.string}"


def check_page_fits():
    assert tab.evaluate("document.documentElement.scrollWidth <= document.documentElement.clientWidth")


def long_sums_wrap_between_their_numbers():
    total, product = "1+10+45+120+210+252+210+120+45+10+1=1024", r"10!=10\cdot9\cdot8\cdot7\cdot6\cdot5\cdot4\cdot3\cdot2\cdot1=3628800"
    tab.visit("/puzzles/" + post(f"${total}$\n${product}$"))
    for width in PHONES:
        tab.resize(width)
        for formula in drawn(tab, ".statement .prose")[0].formulas:
            assert not is_on_one_line(formula)
            check_whole(formula, r"\d+")


def a_huge_number_is_scrolled_in_its_place():
    tab.visit("/puzzles/" + post(f"Shuffles: $52!={HUGE}$"))
    for width in PHONES:
        tab.resize(width)
        check_page_fits()
        for turn, end in [(-5_000, -len(HUGE)), (5_000, -1)]:
            [before] = drawn(tab, ".statement .prose")
            check_whole(before.formulas[0], HUGE)
            tab.send("Input.dispatchMouseEvent", type="mouseWheel", x=width / 2, y=before.formulas[0][-1].middle, deltaX=turn, deltaY=0)
            tab.evaluate("new Promise(done => setTimeout(done, 500))")
            [after] = drawn(tab, ".statement .prose")
            assert 0 < after.formulas[0][end].left < after.formulas[0][end].right < width
            assert after.words == before.words


def a_base_keeps_its_script():
    terms = "+".join(f"a_{i}" if i < 10 else f"a_{{{i}}}" for i in range(1, 15))
    leader.call("hints/write", puzzle_id=post("How many?"), text=rf"Not Catalan, but $${terms}=\binom{{2n}}{{n}}$$")
    tab.visit("/?search=catalan")
    for width in [390, 1_280]:
        tab.resize(width)
        check_whole(drawn(tab, "blockquote .prose")[0].formulas[0], r"a\d+")

    tab.visit("/puzzles/" + post("\n".join("i " * count + "There are $2^{n-1}$ ways" for count in range(45))))
    for width in PHONES:
        tab.resize(width)
        for formula in drawn(tab, ".statement .prose")[0].formulas:
            check_whole(formula, "2n−1")


with server(), open_tab() as tab:
    leader = signed_in_leader()
    tab.sign_in(leader)
    long_sums_wrap_between_their_numbers()
    a_huge_number_is_scrolled_in_its_place()
    a_base_keeps_its_script()
