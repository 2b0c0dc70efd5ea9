import test_tabs { BrowserTab, css }

import ../rules/gifts { Demand, Gift, Habit }
import ../rules/samples
import ../steps { open_after }
import ../words/demands
import ../words/names

with test_tabs

test "with only the keys, you can find out that the harp in her palace needs quiet" {
  tab = open_after(samples.eve_of_victory())
  tab.press_in("How to play", "enter")
  expect tab.texts(css("#needs-quiet")) == ["Needed by: peacock, harp, python, poet"]
}

// The keys can't reach a tooltip on the floor or on a disabled card, and can always open the guide.
test "every tooltip says just what the guide says of some gift, at every stage of a match" {
  tab = open_after(samples.whole_catalog()[..each(37, 38, 39, 40)])
  tab.press_in("How to play", "enter")
  explained = Gift.all.sum(gift => tab.count(css("[data-tip='{read_from_guide(tab, gift)}']")))
  expect explained >= Gift.all.size and explained == tab.count(css("[data-tip]"))
}

fn read_from_guide(tab: BrowserTab, gift: Gift) -> Text {
  needs = Demand.all.filter(demand => is_listed(tab, "needs-{demand.name}", gift))
  habits = Habit.all.filter(habit => is_listed(tab, "is-{habit.name}", gift))
  labels = needs.map(demand => demands.demand_label(demand).lower_ascii())
    + habits.map(habit => demands.habit_label(habit).lower_ascii())
  said = if labels.is_empty() { "needs only a path from the door" } else { labels.join(", and ") }
  "The {names.noun(gift)} {said}."
}

fn is_listed(tab: BrowserTab, id: Str, gift: Gift) -> Bool {
  tab.texts(css("#{id}")).any(line => line.contains(names.noun(gift)))
}

test "the guide explains seasons" {
  tab = open_after([:send(:giraffe)])
  tab.click("How to play")
  expect ["1 to 999", "heirloom", "sold out", "fifteen"].all(
    words => tab.has_text(css("#seasons"), words)
  )
}

test "the guide explains links" {
  tab = open_after([:send(:giraffe)])
  tab.click("How to play")
  expect ["Copy link", "friend", "none of your moves"].all(
    words => tab.has_text(css("#links"), words)
  )
}
