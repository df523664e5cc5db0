// What the list of puzzles shows of a search that's found in hints.
import calls { Edit, Seen }
import test_tabs { BrowserTab, css }
import server/scenarios { wait }
import ./account { joined }
import ./comparing { judged }
import ./hints { written }
import ./main { play }
import ./opening { open_one }
import ./posting { posted }
import ./rows { HintText }
import ./setups { Shelf }

with scenarios

fn search(tab: BrowserTab, words: Str) {
  tab.type("Search the puzzles", words)
  wait(1s)
}

// Each card's heading, and then any quote and any count of further hints.
fn cards(tab: BrowserTab) -> List<Text> {
  List.filled_by(tab.count(css(".puzzles > li")), i => {
    tab.texts(css(".puzzles > li:nth-child({i + 1}) :is(h2, blockquote, small)")).join(" | ")
  })
}

test "a card quotes its matching hint, with the formula typeset" with test_tabs {
  play(() => {
    Shelf { leader, ann, .. } = Shelf()
    for tab in [ann.open_tab("/"), leader.open_tab("/")] {
      search(tab, "catalan")
      [handshakes, paths] = cards(tab) else panic("two puzzles are found")
      expect handshakes == "3. Catalan handshakes"
      expect paths.starts_with("2. Lattice paths | These are Catalan numbers:")
      expect tab.count(css("blockquote .fraction")) == 1
      expect tab.count(css("blockquote .binomial")) == 1
      expect not paths.has('$') and tab.count(css(".matching-hint small")) == 0

      search(tab, "TUKROZD ")
      expect cards(tab) == ["2. Lattice paths | Tükrözd az utat."]
      expect tab.value("Search the puzzles") == "TUKROZD "
      search(tab, "utat. These")
      expect cards(tab) == [] and tab.is_visible("No puzzles match.")
      for empty in ["   ", ""] {
        search(tab, empty)
        expect cards(tab) == ["3. Catalan handshakes", "2. Lattice paths", "1. Dominoes"]
      }
    }
  })
}

test "the results follow what's judged, written, reworded and withdrawn elsewhere" with test_tabs {
  play(() => {
    Shelf { ann, dominoes, paths, a, b, c, .. } = Shelf()
    tab = ann.open_tab("/")
    search(tab, "small")
    expect cards(tab) == ["1. Dominoes | {a.text} | 1 more hint matches"]
    judged(ann, dominoes, a, b)
    wait(5s)
    expect cards(tab) == ["1. Dominoes | {b.text} | 1 more hint matches"]

    _ = written(ann, dominoes, "Smaller still.")
    _ = ann.send(Server.hints.reword(c.id, Edit.of(c.text, "Draw small paths.")))
    wait(5s)
    expect cards(tab)
      == ["2. Lattice paths | Draw small paths.", "1. Dominoes | {b.text} | 2 more hints match"]

    ann.send(Server.hints.withdraw(Seen.of(b)))
    wait(5s)
    expect cards(tab)[1] == "1. Dominoes | {a.text} | 1 more hint matches"
  })
}

test "a stuck member's search finds a hint once they've opened it" with test_tabs {
  play(() => {
    (Shelf { dominoes, b, .. }, di) = (Shelf(), joined("di"))
    open_one(di, dominoes)
    tab = di.open_tab("/")
    search(tab, "column")
    expect cards(tab) == [] and tab.is_visible("No puzzles match.")
    open_one(di, dominoes)
    wait(5s)
    expect cards(tab) == ["1. Dominoes | {b.text}"]
    tab.click("To solve")
    expect cards(tab) == ["1. Dominoes | {b.text}"]
    tab.click("Solved")
    expect cards(tab) == []
  })
}

test "the pages are of what's found" with test_tabs {
  play(() => {
    leader = Shelf().leader
    for number in 4..=33 {
      id = posted(leader)
      _ = written(leader, id, HintText("Think of parity in {number}."))
      _ = written(leader, id, "Parity settles it.")
    }

    expected = List
      .filled_by(30, i => 33 - i)
      .map(number => Text("{number}. Stairs | Think of parity in {number}. | 1 more hint matches"))
    tab = leader.open_tab("/")
    search(tab, "parity")
    expect cards(tab) == expected[..24]
    tab.click("Next page")
    expect cards(tab) == expected[24..] and tab.is_disabled("Next page")
  })
}

test "on a phone, the longest hint fits its card whole, and a tap on it opens the puzzle"
    with test_tabs {
  play(() => {
    Shelf { ann, paths, .. } = Shelf()
    _ = written(ann, paths, HintText("{"w".repeat(300)} {"Mirror it. ".repeat(63)}$n^2$."))
    tab = ann.open_tab("/")
    tab.resize(360, 2_000)
    search(tab, "mirror")
    expect tab.texts(css("blockquote"))[0].split_text("Mirror it.").size == 64
    (card, quote) = (tab.bounding_box(css(".card")), tab.bounding_box(css("blockquote .prose")))
    expect card.x + card.width <= 360.0 and not tab.overflows_horizontally(css("blockquote .prose"))
    expect quote.x + quote.width <= card.x + card.width
    expect quote.y + quote.height <= tab.bounding_box(css(".facts")).y

    tab.point_at(css(".card"), card.width / 2.0, quote.y - card.y + 20.0)
    tab.pointer_down()
    tab.pointer_up()
    expect tab.address() == "/puzzles/{paths}"
  })
}
