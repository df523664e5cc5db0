#!/usr/bin/env python3
# A formula reads from left to right, with no word inside it, whatever language is around it.
# A scene's tab only measures whole elements, so this measures each character of the built page.
import random
import unicodedata

from support.browser import open_tab
from support.circle import joined, posted, server, signed_in_leader
from support.drawn import drawn, is_level, text_of


def is_right_to_left(character):
    return character.text.isalpha() and unicodedata.bidirectional(character.text) in ("R", "AL")


# Only the letters of a Hebrew or Arabic word go the other way, and the word keeps its place.
def check_formula(formula, words):
    is_in_word = [i > 0 and is_right_to_left(it) and is_right_to_left(formula[i - 1]) for i, it in enumerate(formula)]
    for i, first in enumerate(formula):
        for j, second in enumerate(formula[i + 1 :], i + 1):
            is_in_order = (second.left < first.left) == all(is_in_word[i + 1 : j + 1])
            assert is_in_order or not is_level(first, second), f"{text_of(formula)} is out of order"
    for word in words:
        beside = [it.left for it in formula if is_level(it, word)]
        assert not beside or not min(beside) < word.left < max(beside), f"a word is inside {text_of(formula)}"


def visible(text):
    return "".join(char for char in text if not char.isspace() and unicodedata.category(char) != "Cf")


# Each line is the words before its formula, how that's typed and drawn, and the words after it.
def check_everywhere(lines):
    text = "\n".join(before + typed + after for before, typed, _, after in lines)
    puzzle_id = posted(leader, text, title="מדרגות")
    hint_id = leader.call("hints/write", puzzle_id=puzzle_id, text=text)
    di.call("opening/open_next", puzzle_id=puzzle_id, shown_count=0, was_warned=True)
    di.call("questions/send", hint_id=hint_id, asker_id=di_id, text=text)

    for address, selector in [
        (f"/puzzles/{puzzle_id}", ".statement .prose, .opened .prose"),
        (f"/questions/{hint_id}/{di_id}", ".messages .prose, .inbox [aria-current] p"),
    ]:
        tab.visit(address)
        for prose in drawn(tab, selector):
            assert [text_of(it) for it in prose.formulas] == [shown for _, _, shown, _ in lines]
            assert text_of(prose.words).endswith(visible("".join(line[0] + line[3] for line in lines)))
            for formula in prose.formulas:
                check_formula(formula, prose.words)


# Words in each direction, with the digits, signs and unseen marks that steer what's beside them.
WORDS = ["יש", "דרכים", "الجواب", "ދިވެހި", "ways", "12", "٣٤", "(", ")", "-", ",", " ", " ", "\u200f", "\u202b", "\u202e", "\u2067", "\u2069"]

# Each is typed and then drawn. A formula may have any of those in it too.
TERMS = [
    ("10", "10"), ("2n", "2n"), ("5!", "5!"), ("(1)", "(1)"), ("2^{10}", "210"), ("٣٤", "٣٤"), ("۱۲", "۱۲"), ("١؛٢", "١؛٢"),
    ("א", "א"), ("س", "س"), ("2^{א-1}", "2א−1"), ("x_{סוף}", "xסוף"), (r"\sqrt{١-٢}", "١−٢"), (r"\text{או גם}", "אוגם"),
    ("\u200f7", "7"), ("\u202e12", "12"), ("\u206712", "12"), ("7\u2069", "7"), ("7\u2029", "7"),
]


def random_line(pick):
    before, after = ("".join(pick.choices(WORDS, k=pick.randrange(4))) for _ in range(2))
    terms = pick.choices(TERMS, k=3)
    typed = " - ".join(typed for typed, _ in terms)
    if pick.random() < 0.5:
        return before, f"${typed}$", "−".join(shown for _, shown in terms), after
    return before, rf"${typed} \foo$", visible(rf"${typed} \foo$"), after


with server(), open_tab() as tab:
    leader, di = signed_in_leader(), joined("di")
    di_id = di.call("account/me")["id"]
    tab.sign_in(di)
    tab.resize(1_280)
    check_everywhere([
        ("الجواب هو ", "$10 - 3$", "10−3", " نعم"),
        ("התשובה היא ", "$2^{10} - 1$", "210−1", " כן"),
        ("יש ", "$2n+1$", "2n+1", " דרכים"),
        ("יש ", "$5!$", "5!", " דרכים"),
        ("יש ", "$2^(n+1)$", "$2^(n+1)$", " דרכים"),
    ])

    pick = random.Random(1)
    for _ in range(60):
        check_everywhere([random_line(pick) for _ in range(3)])
