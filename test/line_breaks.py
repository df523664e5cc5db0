#!/usr/bin/env python3
# A typeset formula wraps at its signs, and never inside a number or between a base and its script.
# A scene's tab only measures whole elements, so this measures each character of the built page.
import random
import re

from support.browser import open_tab
from support.circle import posted, server, signed_in_leader
from support.drawn import drawn, is_on_one_line, text_of

PHONES = [360, 375, 390]
HUGE = "80658175170943878571660636856403766975289505440883277824000000000000"


def check_whole(formula, pattern):
    matches = list(re.finditer(pattern, text_of(formula)))
    assert matches, (pattern, text_of(formula))
    for match in matches:
        assert is_on_one_line(formula[match.start() : match.end()]), f"a line breaks in {match[0]} of {match.string}"


def check_page_fits():
    assert tab.evaluate("document.documentElement.scrollWidth <= document.documentElement.clientWidth")


def long_sums_wrap_between_their_numbers():
    total, product = "1+10+45+120+210+252+210+120+45+10+1=1024", r"10!=10\cdot9\cdot8\cdot7\cdot6\cdot5\cdot4\cdot3\cdot2\cdot1=3628800"
    tab.visit("/puzzles/" + posted(leader, f"${total}$\n${product}$"))
    for width in PHONES:
        tab.resize(width)
        for formula in drawn(tab, ".statement .prose")[0].formulas:
            assert not is_on_one_line(formula)
            check_whole(formula, r"\d+")


def a_huge_number_is_scrolled_in_its_place():
    address = "/puzzles/" + posted(leader, f"Shuffles: $52!={HUGE}$")
    for width in PHONES:
        tab.resize(width)
        tab.visit(address)
        check_page_fits()
        [before] = drawn(tab, ".statement .prose")
        check_whole(before.formulas[0], HUGE)
        first = before.formulas[0][-len(HUGE)]
        tab.send("Input.synthesizeScrollGesture", x=first.right, y=first.middle, xDistance=-1_000, speed=5_000)
        tab.wait_for_frame()
        [after] = drawn(tab, ".statement .prose")
        assert 0 < first.left < width and 0 < after.formulas[0][-1].right < width
        assert after.words == before.words


def a_base_keeps_its_script():
    terms = "+".join(f"a_{i}" if i < 10 else f"a_{{{i}}}" for i in range(1, 15))
    leader.call("hints/write", puzzle_id=posted(leader, "How many?"), text=rf"Not Catalan, but $${terms}=\binom{{2n}}{{n}}$$")
    tab.visit("/?search=catalan")
    for width in [390, 1_280]:
        tab.resize(width)
        check_whole(drawn(tab, "blockquote .prose")[0].formulas[0], r"a\d+")

    tab.visit("/puzzles/" + posted(leader, "\n".join("i " * count + "There are $2^{n-1}$ ways" for count in range(45))))
    for width in PHONES:
        tab.resize(width)
        for formula in drawn(tab, ".statement .prose")[0].formulas:
            check_whole(formula, "2n−1")


# Each is typed and then drawn. None may be broken, and none is as wide as a line.
TERMS = [
    ("7", "7"), ("3628800", "3628800"), ("479001600479001600", "479001600479001600"), ("3.14159", "3.14159"),
    ("3{,}14159", "3,14159"), ("3,14159", "3,14159"), ("3,628,800", "3,628,800"), (r"3\,628\,800", "3628800"),
    (r"3\ 628\;800", "3628800"), (r"\text{3 628 800}", "3628800"), ("٣٦٢٨٨٠٠", "٣٦٢٨٨٠٠"), ("(-120)", "(−120)"),
    ("a_{12}", "a12"), ("2^{n-1}", "2n−1"), ("x_i^{10}", "x10i"), ("2^2^n", "22n"), ("(ab)^{n+1}", "(ab)n+1"),
    (r"\sum_{k=0}^n", "∑nk=0"), (r"\log_2", "log2"), (r"\sqrt{120}^3", "1203"), (r"\text{ways}_k", "waysk"),
    (r"a\,^2", "a2"), ("+^2b", "+2b"),
]
JOINTS = [("+", "+"), ("-", "−"), ("=", "="), (r"\cdot ", "·"), (r"\le ", "≤"), ("−", "−"), ("×", "×"), (";", ";")]


def any_long_formula_wraps_between_its_terms():
    pick = random.Random(1)
    for fence in ["$", "$$"] * 3:
        formulas = []
        for joint in JOINTS * 2:
            formulas.append([part for term in pick.choices(TERMS, k=12) for part in [joint, term]][1:])
        lines = ["i " * pick.randrange(30) + fence + "".join(typed for typed, _ in parts) + fence for parts in formulas]
        tab.visit("/puzzles/" + posted(leader, "\n".join(lines)))
        for width in [*range(360, 420, 7), 700]:
            tab.resize(width)
            check_page_fits()
            for parts, formula in zip(formulas, drawn(tab, ".statement .prose")[0].formulas, strict=True):
                assert all(it.right < width for it in formula), text_of(formula)
                for _, shown in parts:
                    term, formula = formula[: len(shown)], formula[len(shown) :]
                    assert text_of(term) == shown, f"{shown} is drawn as {text_of(term)}"
                    assert is_on_one_line(term), f"a line breaks in {shown} at {width}"


def punctuation_stays_with_its_formula():
    lines = ["i " * count + "($1+479001600479001600$), or ($2+n$)," for count in range(50)]
    tab.visit("/puzzles/" + posted(leader, "\n".join(lines)))
    tab.resize(360)
    [statement] = drawn(tab, ".statement .prose")
    closing = [it for it in statement.words if it.text == ")"]
    assert all(is_on_one_line([formula[-1], mark]) for formula, mark in zip(statement.formulas, closing, strict=True))


def lists_and_words_wrap_too():
    numbers = [str(number) for number in range(1, 60)]
    formulas = [",".join(numbers), ", ".join(numbers), "(10,20)" * 20, r"n\;" * 60, r"\text{%s}" % ("120 ways " * 20)]
    tab.visit("/puzzles/" + posted(leader, "\n".join(f"${formula}$" for formula in formulas)))
    for width in PHONES:
        tab.resize(width)
        for formula in drawn(tab, ".statement .prose")[0].formulas:
            assert all(it.right < width for it in formula), text_of(formula)
            check_whole(formula, r"\d+|n")


with server(), open_tab() as tab:
    leader = signed_in_leader()
    tab.sign_in(leader)
    long_sums_wrap_between_their_numbers()
    a_huge_number_is_scrolled_in_its_place()
    a_base_keeps_its_script()
    any_long_formula_wraps_between_its_terms()
    punctuation_stays_with_its_formula()
    lists_and_words_wrap_too()
