// A conversation draws a bounded amount at a time, and every message of it can be reached.
// The page's elements stand for the time that it takes, since they're the same on every run.
import test_tabs { BrowserTab, css }
import server/scenarios { becomes_true, move_clock, wait }
import ./hints { written }
import ./main { play }
import ./opening { open_one }
import ./posting { posted }
import ./questions
import ./rows { MessageText }
import ./setups { Pupils }

with scenarios

// In Chromium, the first of these takes under a second to appear, and with the second on the
// screen a key takes about 60 ms.
const most_at_first = 12_000
const most_ever = 45_000

const earlier = "Show earlier messages"
const later = "Show later messages"

// Ann and Bo take turns, and each message begins with its number.
fn talk(pupils: Pupils, texts: [Text]) -> BrowserTab {
  for i, text in texts {
    if i % 300 == 299 { move_clock(24h) }
    pupils.say(if i % 2 == 0 { pupils.bo } else { pupils.ann }, MessageText("{i + 1}: {text}"))
  }

  pupils.ann.open_tab("/questions/{pupils.hint.id}/{pupils.bo_id}")
}

// The numbers of the first and last messages shown, once it's checked that all between are.
fn shown_range(tab: BrowserTab) -> (Int, Int) {
  expect tab.count(css("*")) <= most_ever
  numbers = tab.texts(css(".messages .prose")).map(text => text.cut(':').0.to_int() else 0)
  expect numbers == List.filled_by(numbers.size, i => numbers[0] + i)
  (numbers[0], numbers[numbers.size - 1])
}

// Goes back to the first message and on to the last, and no press may skip one.
fn check_all_reached(tab: BrowserTab, count: Int) {
  expect tab.count(css("*")) <= most_at_first
  var range = shown_range(tab)
  expect range.1 == count
  while range.0 > 1 {
    tab.click(earlier)
    next = shown_range(tab)
    expect next.0 < range.0 <= next.1
    range = next
  }

  expect not tab.is_visible(earlier)
  while range.1 < count {
    tab.click(later)
    next = shown_range(tab)
    expect next.0 <= range.1 < next.1
    range = next
  }

  expect not tab.is_visible(later)
}

// Each of these draws many elements for its length, and is repeated to fill a message.
table Filler | before: Str | unit: Str  | after: Str {
  scripts    | "$"         | "a^b"      | "$"
  letters    | "$"         | "a"        | "$"
  sums       | "$"         | "1+"       | "1$"
  fractions  | "$"         | `\frac12`  | "$"
  roots      | "$"         | `\sqrt2^2` | "$"
  formulas   | ""          | "$a$ "     | ""
  mistyped   | ""          | "$^$ "     | ""
  arabic     | `$\foo `    | "٣"        | "$"
  hebrew     | "$"         | "א1"       | "$"
}

fn Filler.filling(self, length: Int) -> Text {
  "{@before}{@unit.repeat((length - 6) / @unit.char_count())}{@after}"
}

test "whatever fills its messages, a conversation draws a bounded amount, and all are reached"
    with test_tabs {
  set_time_limit(10m)
  filler = Filler.all[each(0..Filler.all.size)]
  play(() => {
    lengths = [1_000, 1_990, 300, 1_000, 1_000]
    tab = talk(Pupils(), List.filled_by(45, i => filler.filling(lengths[i % lengths.size])))
    check_all_reached(tab, 45)
  })
}

test "nor does the list beside it draw more, whatever ends its other conversations" with test_tabs {
  set_time_limit(10m)
  filler = each(Filler.scripts, Filler.formulas, Filler.arabic)
  play(() => {
    pupils = Pupils()
    for number in 0..60 {
      puzzle_id = posted(pupils.leader)
      hint = written(pupils.leader, puzzle_id, "Draw it.")
      open_one(pupils.bo, puzzle_id)
      text = filler.filling(if number % 2 == 0 { 1_000 } else { 1_990 })
      pupils.bo.send(Server.questions.send(hint.id, pupils.bo_id, MessageText(text)))
    }

    tab = pupils.leader.open_tab("/questions")
    expect tab.count(css(".inbox li")) == 60 and tab.count(css("*")) <= most_at_first
  })
}

test "the list typesets 3,000 characters of formula from the top, and skips a line that won't fit"
    with test_tabs {
  play(() => {
    Pupils { leader, bo, bo_id, .. } = Pupils()
    for length in [1_000, 1_000, 900, 200, 100].reversed() {
      puzzle_id = posted(leader)
      hint = written(leader, puzzle_id, "Draw it.")
      open_one(bo, puzzle_id)
      wait(1m)
      bo.send(Server.questions.send(hint.id, bo_id, MessageText("${"n".repeat(length - 2)}$")))
    }

    tab = leader.open_tab("/questions")
    expect List.filled_by(5, i => tab.count(css(".inbox li:nth-child({i + 1}) p i")))
      == [998, 998, 898, 0, 98]
    expect tab.texts(css(".inbox .as-typed")) == ["${"n".repeat(79)}…"]
    expect tab.texts(css(".inbox ul p"))[3] == "Stairs: ${"n".repeat(79)}…"
  })
}

test "999 ordinary messages are all reached and typeset, and the next shows by itself"
    with test_tabs {
  set_time_limit(10m)
  play(() => {
    pupils = Pupils()
    tab = talk(pupils, List.filled(999, Text(`is it $\binom{n}{2}$ or $2^{n-1}$?`)))
    check_all_reached(tab, 999)
    expect tab.count(css(".messages .binomial")) == 999 and tab.count(css(".messages sup")) == 999
    pupils.say(pupils.bo, "1000: Bye.")
    expect becomes_true(15s, () => shown_range(tab) == (1, 1_000))
  })
}

test "a message is typeset up to 1,000 characters of formula, and past that is whole as typed"
    with test_tabs {
  (extra, typeset) = each(("", 250), ("$1$", 0))
  play(() => {
    text: Text = "{"$2ő$, ".repeat(250)}{extra} \\$5"
    tab = talk(Pupils(), [text])
    tab.paste("Your message", text)
    for place in [".messages", ".preview"] { expect tab.count(css("{place} .formula")) == typeset }
    if typeset == 0 {
      expect tab.texts(css(".messages .prose")) == ["1: {text}"]
      expect tab.texts(css(".inbox ul p")) == ["Stairs: 1: {text.first_chars(77)}…"]
    }
  })
}

test "a reader who has gone far back keeps their place until they write, and misses nothing"
    with test_tabs {
  set_time_limit(5m)
  play(() => {
    pupils = Pupils()
    tab = talk(pupils, List.filled(20, Filler.letters.filling(1_000)))
    tab.type("Your message", "22: Please stop.")
    while tab.is_visible(earlier) { tab.click(earlier) }
    place = shown_range(tab)
    pupils.say(pupils.bo, "21: Hello?")
    wait(15s)
    expect shown_range(tab) == place and tab.texts(css("nav .count")) == ["1"]

    tab.click("Send")
    expect becomes_true(15s, () => shown_range(tab).1 == 22 and tab.count(css("nav .count")) == 0)
  })
}

test "messages that flood an open conversation push out the earliest" with test_tabs {
  set_time_limit(5m)
  play(() => {
    pupils = Pupils()
    tab = talk(pupils, ["How small?"])
    for number in 2..=40 {
      pupils.say(pupils.bo, MessageText("{number}: {Filler.letters.filling(1_000)}"))
    }

    expect becomes_true(30s, () => shown_range(tab).1 == 40) and tab.is_visible(earlier)
  })
}
