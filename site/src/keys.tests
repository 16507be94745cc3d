import test_tabs { BrowserTab, css }
import ./helpers { open_still_page }
import ./rules/census { people }

with test_tabs

test "the keys can push a dent back out" {
  tab = open_still_page(address: "/?bowl=7")
  tab.press("d")
  expect tab.texts(css("b.clay")) != ["the clay 108"]
  tab.press("o")
  expect tab.texts(css("b.clay")) == ["the clay 108"]
}

test "the keys can lift an ordinary citizen" {
  tab = open_still_page()
  tab.press("n")
  tab.press("up")
  expect helpers.bulletin(tab).ends_with("lifted by collar")
  expect tab.count(css(".notables [aria-pressed=true]")) == 0
}

test "pointing begins on the near side, goes both ways, and ends with Escape" {
  tab = open_still_page()
  steps = [
    ("n", "Myrtle Pipkin"),  // She lives at 91 degrees.
    ("n", "Rupert Kettle"),
    ("b", "Myrtle Pipkin"),
    ("b", "Lavinia Sherd"),
    ("escape", "Drag anyone"),
    ("up", "Drag anyone"),
  ]

  for (key, caption) in steps {
    tab.press(key)
    expect tab.texts(css(".stage figcaption"))[0].starts_with(caption)
  }
}

// scene/reach.tests goes the whole way round.
test "going either way round, the keys name, weigh and lift one citizen after another" {
  set_time_limit(120s)
  tab = open_still_page()
  onward = each("n", "b")
  var lifted = Set<Int>()
  for _ in 0..12 {
    tab.press(onward)
    tag = tab.texts(css(".stage figcaption b"))[0]
    person = people.first_where(it => tag.starts_with("{it.name}, ")) else panic("nobody is named")
    expect tag == "{person.name}, {person.trade.title}, {person.trade.weight} grains."
    tab.press("up")
    expect tab.has_text(css("figcaption"), "You have {person.name} by the collar.")
    tab.press("escape")
    _ = lifted.add(person.id)
  }

  expect lifted.size == 12
}

test "every key is listed, even in a window that's narrow, or zoomed in" {
  tab = helpers.open_page()
  tab.resize(500, 400)
  for command in all { expect tab.is_visible(command.label) }
}

fn hold(tab: BrowserTab, key: Str, repeats: Int) {
  tab.key_down(key)
  for _ in 0..repeats { tab.key_repeat(key) }
  tab.key_up(key)
}

test "a key that's held lifts or resumes just once, but goes on pushing" {
  tab = open_still_page(address: "/?bowl=7")
  hold(tab, "1", 3)
  expect helpers.bulletin(tab) == "Local cow lifted by collar"
  tab.press("escape")
  hold(tab, "p", 3)
  tab.click("Pause")
  tab.click("Jug")
  hold(tab, "o", 2)
  expect helpers.remark(tab) == "Paused, so the count is held."
}

test "while someone is held, the keys neither dent nor point" {
  tab = open_still_page(address: "/?bowl=7")
  for key in ["1", "d", "o", "o", "n"] { tab.press(key) }
  expect tab.texts(css("b.clay")) == ["the clay 108"]
  expect tab.has_text(css("figcaption"), "You have Agnes Noggin by the collar.")
  tab.press("escape")
  expect tab.texts(css(".stage figcaption"))[0].starts_with("Drag anyone by the collar")
}
