import test_tabs { BrowserTab, css, open_tab }
import ./playing { build, cell, fresh_hamlet, heights, open_town, played_in, solve_hamlet }

with test_tabs

fn message(tab: BrowserTab) -> Text { tab.texts(css(".message p")).join("") }

fn offers(tab: BrowserTab) -> List<Text> { tab.texts(css(".guide button")) }

fn is_selected(tab: BrowserTab, name: Str) -> Bool {
  tab.attribute(cell(name), "aria-pressed") == "true"
}

fn ask_in_full(tab: BrowserTab) {
  for label in ["Hint", "Tell me more"] { tab.click(label) }
}

test "a hint says only what its mark is, until the player asks for more" {
  tab = open_town("hamlet-1")
  tab.click("Hint")
  expect is_selected(tab, "C2") and message(tab) == "C2 is sunny in the morning."
  expect tab.texts(css(".message h3")) == ["Look at C2"] and offers(tab) == ["Tell me more"]
  tab.click("Tell me more")
  expect message(tab).ends_with("C2 needs at least 4 floors.") and offers(tab) == ["Set C2 to 4–5"]
}

test "a mistake's plot is neither named nor selected, until the player asks for more" {
  tab = played_in("hamlet-1", "A2=2 A3=5")
  tab.click("Hint")
  expect is_selected(tab, "A3") and not tab.has_text(css(".guide"), "A2")
  tab.click("Tell me more")
  expect is_selected(tab, "A2") and tab.is_visible("A2 has gone astray")
}

test "the keyboard goes from hint to hint, all the way to a win" {
  set_time_limit(2m)
  tab = played_in("hamlet-1", "A1=2")
  tab.focus("Hint")
  for _ in 0..3 * 13 {
    expect tab.is_focused(css("#hint"))
    tab.press("enter")
  }

  expect tab.is_visible("The town stands again")
}

test "a hint turns to its mark, and changes nothing until it's followed" {
  tab = open_tab("/")
  build(tab, "A1=4 A2=1 C2=4 A3=5 B3=3 C3=2")
  tab.click("Hint")
  expect tab.attribute(cell("A1"), "aria-pressed") == "true" and tab.value("Sun") == "30"
  for target in [cell("C3"), css("#sketch-noon")] { tab.click(target) }
  tab.click("Tell me more")
  expect message(tab).starts_with("A1 is shaded in the evening, and has 4 floors. Only B1")
  expect tab.attribute(cell("A1"), "aria-pressed") == "true" and tab.value("Sun") == "30"
  expect heights(tab) == "4 1–5 1 1 5 4 5 3 2"
  tab.click("Set B1 to 5")
  expect tab.is_visible("The town stands again") and not tab.is_visible("Hint")
}

test "a win in the last town offers no next one" {
  tab = played_in("hamlet-9999", "A1=3 B1=1 C1=5 B2=4 C2=4 B3=2 C3=1")
  expect tab.texts(css(".message h3")) == ["The town stands again"]
  expect offers(tab) == ["Play the day"]
}

test "a broken mark is reported, and a hint offers to erase the mistake" {
  tab = open_tab("/")
  build(tab, "C2=2")
  expect message(tab) == "C2 is sunny in the morning, but with your heights it can't be."
  ask_in_full(tab)
  expect message(tab) == "It doesn't have 2 floors."
  tab.click("Erase C2")
  expect heights(tab) == fresh_hamlet
}

test "a hint goes as soon as the plan changes" {
  tab = open_tab("/")
  build(tab, "C2=2")
  ask_in_full(tab)
  expect tab.is_visible("Erase C2")
  tab.click(each("Undo", "Exactly 4", "Start over"))
  expect tab.is_visible("Hint") and not tab.is_visible("Erase C2")
}

test "a hint goes when another tab changes the plan, or another town is opened" {
  set_time_limit(2m)
  (one, two) = (open_tab("/"), open_tab("/"))
  one.click("Hint")
  expect not one.is_visible("Hint")
  build(two, "C2=2")
  ask_in_full(one)
  expect one.is_visible("Erase C2")
  one.click("Next number")
  expect one.is_visible("Hint")
}

test "going back names the slip, and Redo brings the whole plan back" {
  set_time_limit(2m)
  tab = open_town("hamlet-1")
  tab.click(cell("C2"))
  for key in [">", "4"] { tab.press(key) }
  build(tab, "A2=2 A1=5 A3=5")
  spoiled = heights(tab)
  tab.click("Hint")
  expect tab.texts(css(".message > *"))
    == ["Your plan went astray 3 moves ago", "You can go back to just before the slip."]
  expect is_selected(tab, "A3") and offers(tab) == ["Go back 3 moves", "Tell me more"]

  tab.press_in("Go back 3 moves", "enter")
  expect heights(tab) == "1–5 1–5 1 1–5 5 4–5 1–5 1–5 1–5" and is_selected(tab, "A2")
  expect tab.is_visible("Setting A2 to 2 was the slip") and tab.is_focused("Hint")
  for _ in 0..3 { tab.click("Redo") }
  expect heights(tab) == spoiled and not tab.is_visible("Setting A2 to 2 was the slip")

  ask_in_full(tab)
  expect tab.is_visible("A1 has gone astray") and offers(tab) == ["Go back 3 moves", "Erase A1"]
}

test "going back passes over a slip that was mended, unless another came first" {
  (towers, offer, left, slip) = each(
    ("A1=2 A1=4 B1=5 A2=2", "Go back 1 move", "4 5 1 1–5 5 1–5 1–5 1–5 1–5", "A2 to 2"),
    ("A1=2 B1=3 A1=4", "Go back 3 moves", fresh_hamlet, "A1 to 2"),
  )

  tab = open_town("hamlet-1")
  build(tab, towers)
  for label in ["Hint", offer] { tab.click(label) }
  expect heights(tab) == left and tab.is_visible("Setting {slip} was the slip")
  tab.click("Hint")
  expect not tab.is_visible("Setting {slip} was the slip") and offers(tab) == ["Tell me more"]
}

test "going back stops at a new start, and is saved as Undo is" {
  tab = played_in("hamlet-1", "A1=2")
  tab.click("Start over")
  build(tab, "B1=3")
  for label in ["Hint", "Go back 1 move"] { tab.click(label) }
  tab.reload()
  expect heights(tab) == fresh_hamlet and tab.is_enabled("Redo")
  tab.click("Undo")
  expect heights(tab) == "2 1–5 1 1–5 5 1–5 1–5 1–5 1–5"
}

test "going back to a town that was won still names the slip, and keeps the focus" {
  tab = open_town("hamlet-1")
  solve_hamlet(tab)
  build(tab, "C3=1")
  tab.click("Hint")
  tab.press_in("Go back 1 move", "enter")
  expect tab.is_visible("The town stands again") and tab.is_visible("Setting C3 to 1 was the slip.")
  expect tab.is_focused(css(".guide"))
}

test "with no sound plan to go back to, a hint only says that there's a mistake" {
  (one, two) = (open_town("hamlet-1"), open_town("hamlet-1"))
  build(two, "A1=2")
  build(one, "B1=5")
  one.click("Hint")
  expect one.is_visible("There's a mistake in your plan") and offers(one) == ["Tell me more"]
}
