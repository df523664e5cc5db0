# Where Chromium has drawn each character of a member's text. Spaces are left out, and so are the
# words for a screen reader.
import json
from dataclasses import dataclass

MEASURE = """selector => [...document.querySelectorAll(selector)].map(prose => [...prose.childNodes].map(child => {
  const found = [], walker = document.createTreeWalker(child, NodeFilter.SHOW_TEXT), range = new Range()
  for (let node = child; node; node = walker.nextNode()) {
    if (node.nodeType != Node.TEXT_NODE || node.parentElement.closest(".sr-only")) continue
    for (const match of node.data.matchAll(/[^\\s\\p{Cf}]/gu)) {
      range.setStart(node, match.index)
      range.setEnd(node, match.index + match[0].length)
      const box = range.getBoundingClientRect()
      found.push([match[0], box.left, box.right, (box.top + box.bottom) / 2])
    }
  }
  return [child.nodeType == Node.ELEMENT_NODE, found]
}))"""


@dataclass
class Character:
    text: str
    left: float
    right: float
    middle: float  # from the top


@dataclass
class Prose:
    formulas: list  # each a list of characters, in the order that they were typed
    words: list  # the characters outside them


def drawn(tab, selector):
    found = []
    for children in tab.evaluate(f"({MEASURE})({json.dumps(selector)})"):
        parts = [(is_formula, [Character(*it) for it in characters]) for is_formula, characters in children]
        formulas = [characters for is_formula, characters in parts if is_formula]
        found.append(Prose(formulas, [it for is_formula, characters in parts if not is_formula for it in characters]))
    assert found, f"nothing matches {selector}"
    return found


def text_of(characters):
    return "".join(it.text for it in characters)


# A script is less than this many pixels above or below its base, and the next line is further off.
def is_level(first, second):
    return abs(first.middle - second.middle) < 20


def is_on_one_line(characters):
    first = characters[0]
    return all(is_level(first, it) and it.left >= first.left - 4 for it in characters)
