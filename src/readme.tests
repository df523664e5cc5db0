// Follows the example in README.md, step by step. A scene has its own settings and its own mail.
import test_tabs { css, open_tab }
import server/scenarios { checkpoint, wait }
import ./account { mailed_code, sign_in_by_form }
import ./main { play }

test "README.md's example ends with the gentler of two hints open" with scenarios, test_tabs {
  play(() => {
    tab = open_tab("/")
    sign_in_by_form(tab, "admin", "a-password")

    tab.click("Post a puzzle")
    tab.type("Title", "Stairs")
    tab.type("Puzzle", "How many ways are there to climb $10$ stairs, one or two at a time?")
    tab.click("Post")

    (stronger, gentler) = ("It's a Fibonacci number.", "Try three stairs first.")
    for hint in [stronger, gentler] {
      tab.type("What would have nudged you along?", hint)
      tab.click("Add hint")
      wait(1s)
    }

    tab.click("Compare hints")
    side = if tab.texts(css(".duel .prose"))[0] == stronger { "first" } else { "second" }
    tab.click("This gives away more: the {side} hint")

    tab.click("Your account")
    tab.click("Sign out")

    tab.click("Create an account")
    tab.type("Email", "di@example.com")
    tab.type("Name", "Di")
    tab.type("Password", "another-long-password")
    since = checkpoint()
    tab.click("Join")
    tab.type("Code", mailed_code("di", since))
    tab.click("Join")

    tab.click("Stairs")
    tab.click("Open the gentlest hint")
    expect tab.texts(css(".opened .prose")) == [gentler]
    expect tab.is_visible("1 hint left to open.") and tab.is_visible("Send to the leader")
    expect not tab.screen().contains("Fibonacci")
  })
}
