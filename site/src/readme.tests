// Holds README.md's example to what the page really does.
import test_tabs { open_blank_tab }
import ./views/browsing { go_to, kitchen_field, reminders_in, spoiling_in, sunday_zone }

with test_tabs

const readme: Str = embed "../../README.md"

// Each fenced block, with the last word before it.
fn blocks() -> List<(Text, Text)> {
  parts = readme.split_text("```").list()
  List.filled_by(parts.size / 2, i => {
    lead =
      parts[2 * i].trim().trim_suffix(":").words().list().last() else panic("a block has no lead")
    ("{lead}", "{parts[2 * i + 1].trim()}")
  })
}

test "the README's example comes out as it's shown" {
  [kitchen, first, second, third, list, reminders, spoiling] =
    blocks()[..] else panic("the example has a kitchen, three dinners and three results")
  tab = open_blank_tab()
  tab.set_time_zone(sunday_zone)
  tab.visit("/")
  tab.click("Start my own week")
  tab.type(kitchen_field, kitchen.1)
  for (night, ingredients) in [first, second, third] {
    tab.click("{night}: add a dinner")
    tab.type("Ingredients", ingredients)
  }

  go_to(tab, "Shop")
  expect tab.is_visible("There's nothing to ask. The list is ready.")
  tab.click("Copy")
  expect tab.copied() == list.1
  expect reminders_in(tab).join("\n") == reminders.1
  expect spoiling_in(tab).join("\n") == spoiling.1
}
