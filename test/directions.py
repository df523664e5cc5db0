#!/usr/bin/env python3
# A formula reads from left to right, with no word inside it, whatever language is around it.
# A scene's tab only measures whole elements, so this measures each character of the built page.
from support.browser import open_tab
from support.circle import joined, server, signed_in_leader
from support.drawn import drawn, is_level, text_of


def check_formula(formula, words):
    for before, after in zip(formula, formula[1:]):
        assert before.left < after.left or not is_level(before, after), f"{text_of(formula)} is out of order"
    for word in words:
        beside = [it.left for it in formula if is_level(it, word)]
        assert not beside or not min(beside) < word.left < max(beside), f"a word is inside {text_of(formula)}"


# Each line is the words before its formula, how that's typed and drawn, and the words after it.
def check_everywhere(lines):
    text = "\n".join(before + typed + after for before, typed, _, after in lines)
    wording = {"title": "מדרגות", "statement": text, "heat": "mild", "answer_key": ""}
    puzzle_id = leader.call("posting/post", typed=wording)
    hint_id = leader.call("hints/write", puzzle_id=puzzle_id, text=text)
    di.call("opening/open_next", puzzle_id=puzzle_id, shown_count=0, was_warned=True)
    di.call("questions/send", hint_id=hint_id, asker_id=di_id, text=text)

    for address, selector in [
        (f"/puzzles/{puzzle_id}", ".statement .prose, .opened .prose"),
        (f"/questions/{hint_id}/{di_id}", ".messages .prose, .inbox [aria-current] p"),
    ]:
        tab.visit(address)
        for prose in drawn(tab, selector):
            assert [text_of(it) for it in prose.formulas] == [shown for _, _, shown, _ in lines]
            assert text_of(prose.words).endswith("".join(line[0] + line[3] for line in lines).replace(" ", ""))
            for formula in prose.formulas:
                check_formula(formula, prose.words)


with server(), open_tab() as tab:
    leader, di = signed_in_leader(), joined("di")
    di_id = di.call("account/me")["id"]
    tab.sign_in(di)
    tab.resize(1_280)
    check_everywhere([
        ("الجواب هو ", "$10 - 3$", "10−3", " نعم"),
        ("התשובה היא ", "$2^{10} - 1$", "210−1", " כן"),
        ("יש ", "$2n+1$", "2n+1", " דרכים"),
        ("יש ", "$5!$", "5!", " דרכים"),
        ("יש ", "$2^(n+1)$", "$2^(n+1)$", " דרכים"),
    ])
