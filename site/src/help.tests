import test_tabs { open_tab, role }
import ./playing { fresh_hamlet, heights }

test "keys don't reach the plan while the help is open" with test_tabs {
  tab = open_tab("/")
  tab.click("How to play")
  expect tab.has_text(role(:dialog), "A1 rises above the ray, so C1 is shaded.")
  tab.press("3")
  tab.click("Back to the square")
  expect tab.count(role(:dialog)) == 0 and heights(tab) == fresh_hamlet
}

test "the help explains the plan's tags, and the signs' keys" with test_tabs {
  tab = open_tab("/")
  tab.click("How to play")
  tab.click("Keys")
  for words in [
    "“≥+1” means at least 1 floor taller than that roof, and “≤+0” means no taller.",
    "At least 3 floors",
    "Cancel > or <",
  ] {
    expect tab.has_text(role(:dialog), words)
  }
}

test "the help explains ticks, places, kept moves, hints and unaided wins" with test_tabs {
  tab = open_tab("/")
  tab.click("How to play")
  for words in [
    "A mark gets a tick once your plan meets it",
    "A size's button takes you back to your place",
    "Undo and Redo stay with their town, even after a reload",
    "“Go back” undoes them and names the slip",
    "A win is unaided if you never pressed Hint in that town before it.",
  ] {
    expect tab.has_text(role(:dialog), words)
  }
}
