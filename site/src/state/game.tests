import json
import test_tabs { css, open_tab, wait }

import ../rules/samples { exchanging, put }
import ../steps {
  heading, held, open_after, place_giraffe, press_keys, send, status, store_match, stored_match,
  warning,
}
import ../rules/rival { Rival }

with test_tabs

test "nothing can be sent until the present is placed, and then only what hasn't been sent" {
  tab = open_tab("/")
  expect tab.is_disabled("Organ")
  place_giraffe(tab)
  expect not tab.is_disabled("Organ")
  expect tab.is_disabled("Giraffe") and tab.is_disabled("Send it")
}

test "she displays what you send, and sends something back" {
  set_time_limit(120s)
  tab = open_tab("/")
  place_giraffe(tab)
  tab.click("Cake")
  tab.click("Organ")
  tab.double_click("Send it")
  expect heading(tab) == "You have sent her an organ"

  // Nothing that you press during her turn has any effect.
  press_keys(tab, "up r enter")
  wait(3s)
  expect tab.name_of(css("#floor-rival .display")).starts_with("Organ at")
  expect heading(tab) == "She has sent you a chandelier"
  expect held(tab) == "Holding: Chandelier at column 5, row 6"
  expect tab.texts(css(".gone .caption")) == ["Giraffe", "Organ", "Chandelier"]
  expect tab.texts(css(".gone i")) == ["sent to you", "sent to her", "sent to you"]
}

test "she pauses before each of her moves, and the desk says what she's doing" {
  tab = open_tab("/")
  place_giraffe(tab)
  send(tab, "Organ")
  for (title, words) in [
    ("You have sent her an organ", "She is looking for somewhere to put it…"),
    ("She has found it a place", "Now she is studying what’s left of your floor…"),
  ] {
    expect heading(tab) == title and status(tab) == words
    wait(1100ms)
    expect heading(tab) == title
    wait(150ms)
  }

  expect heading(tab) == "She has sent you a chandelier"
}

test "a present can be placed again until you've sent one back" {
  tab = open_tab("/")
  place_giraffe(tab)
  tab.click("Organ")
  tab.click("Place again")
  expect tab.count(css(".display")) == 0 and not tab.is_checked("Organ")
  press_keys(tab, "right enter")
  expect tab.name_of(css(".display")) == "Giraffe at column 5, row 4"
  tab.click("Send it")
  expect not tab.is_visible("Place again")
}

// The second placement would become lawful if only the first were dropped.
test "one press takes a placement back, though unlawful moves were saved after it" {
  set_time_limit(120s)
  (resending, moving) = (Move.send(:giraffe), Move.place(put(:giraffe, 4, 3)))
  for unlawful in [[resending][..], [moving][..], [moving, resending][..]] {
    tab = open_after(exchanging([put(:giraffe, 3, 3)]) + unlawful)
    tab.click("Place again")
    expect heading(tab) == "She has sent you a giraffe" and tab.count(css(".display")) == 0
    tab.reload()
    expect heading(tab) == "She has sent you a giraffe"
    tab.close()
  }
}

test "a reload keeps the match, even while she's thinking" {
  tab = open_tab("/")
  place_giraffe(tab)
  tab.click("Organ")
  tab.click("Send it")
  tab.reload()
  wait(3s)
  expect tab.count(css(".display")) == 2
  expect heading(tab) == "She has sent you a chandelier"
}

test "two tabs show one match, and she moves just once between them" {
  (first, second) = (open_tab("/"), open_tab("/"))
  place_giraffe(first)
  second.click("Organ")
  second.click("Send it")
  wait(10s)
  for tab in [first, second] { expect heading(tab) == "She has sent you a chandelier" }
  expect stored_match(first).moves.size == 5
}

test "a tab that missed another's move can't unsend the gift, or send a second" {
  tab = open_after(exchanging([put(:giraffe, 3, 3)]))
  tab.click("Cake")
  var newer = stored_match(tab)
  newer.moves.push(:send(:organ))
  store_match(tab, newer, is_heard: false)

  tab.click(each("Place again", "Send it"))
  expect stored_match(tab) == newer
  expect heading(tab) == "You have sent her an organ"
}

test "a rival who missed the start of a new match makes no move in it" {
  tab = open_after(exchanging([put(:giraffe, 3, 3)]) + [:send(:organ)])
  newer = Record(for_a_first_visit, 2)
  store_match(tab, newer, is_heard: false)
  wait(5s)
  expect stored_match(tab) == newer
  expect heading(tab) == "She has sent you a giraffe"
}

test "a tab that still shows an old defeat warns before it ends another tab's match" {
  tab = open_after(samples.defeat())
  newer = samples.another_tabs_match()
  store_match(tab, newer, is_heard: false)
  for target in ["Play again", "Begin"] { tab.click(target) }
  expect stored_match(tab) == newer and tab.is_visible(warning)

  tab.click("Begin")
  expect heading(tab) == "She has sent you a giraffe" and tab.count(css("dialog")) == 0
}

// The stages are placing, choosing, her placing, her choosing and your defeat.
test "whatever is pressed in a tab that's out of date, a match is lost only after a warning" {
  set_time_limit(120s)
  moves = samples.defeat()[..each(1, 2, 3, 4, 5)]
  newer = samples.another_tabs_match()
  tab = open_after(moves)
  older = stored_match(tab)
  for button in tab.texts(css("button")).filter(label => not label.is_empty()) {
    store_match(tab, older)
    tab.reload()
    if tab.is_visible("Place it here") { tab.press("up") }
    if tab.is_visible("Send it") { tab.click("Cake") }

    store_match(tab, newer, is_heard: false)
    tab.click(css("button", text: button))
    was_warned = tab.is_visible(warning)
    if tab.is_visible("Begin") { tab.click("Begin") }
    wait(2s)
    expect (stored_match(tab) != newer) == was_warned
  }
}

// Each of the three would put the cannon somewhere different.
test "it's the rival whom you chose who places her present" {
  set_time_limit(120s)
  moves = samples.whole_catalog()[..10] + [:send(:cannon)]
  replies = Rival.all.filter_map(rival => rival.next_move(samples.after(moves), 1))
  expect Set.of(replies).size == 3
  for i, rival in Rival.all {
    tab = open_after(moves, rival: rival)
    wait(2s)
    expect stored_match(tab).moves == moves + [replies[i]]
    tab.close()
  }
}

test "a saved match that's damaged, or that cheats, breaks no rule" {
  tab = open_after(exchanging([put(:giraffe, 7, 3), put(:giraffe, 3, 3)]))
  expect tab.name_of(css(".display")) == "Giraffe at column 4, row 4"
  tab.store(:local, "match", "not a match")
  tab.reload()
  expect heading(tab) == "She has sent you a giraffe"
}

test "the match goes on when the browser won't save it" {
  tab = open_tab("/")
  tab.set_storage_full(true)
  place_giraffe(tab)
  tab.click("Organ")
  tab.click("Send it")
  wait(3s)
  expect heading(tab) == "She has sent you a chandelier"
}

test "a new match begins when the last is unreadable, or the browser won't save it" {
  tab = open_after(samples.defeat())
  if each(true, false) {
    tab.store(:local, "match", "not a match", is_heard: false)
  } else {
    tab.set_storage_full(true)
  }

  for target in ["Play again", "The Folly", "Begin"] { tab.click(target) }
  expect heading(tab) == "She has sent you a tapestry" and tab.count(css("dialog")) == 0
}

test "the gift that you last sent isn't still chosen on your next turn" {
  tab = open_tab("/")
  place_giraffe(tab)
  tab.click("Organ")
  tab.click("Send it")
  wait(3s)
  press_keys(tab, "r r up up up up enter")
  expect heading(tab) == "Return the compliment" and tab.is_disabled("Send it")
}

test "a match that was saved before there were seasons goes on as Classic" {
  tab = open_tab("/")
  tab.store(:local, "match", samples.saved_before_seasons)
  tab.reload()
  expect heading(tab) == "She has sent you a gondola" and tab.is_visible("Queen Hortensia")
  expect tab.count(css(".entry:not(.gone)")) == 17 and tab.count(css(".season")) == 0
  expect tab.texts(css("#entry-chandelier .count")) == ["4", "14"]
}

test "a save with an impossible season is unreadable, so a Classic match begins" {
  tab = open_after([:send(:harp)], season: 999)
  expect tab.count(css(".season")) == 1
  tab.store(:local, "match", json.encode(stored_match(tab)).replace("999", each("0", "1000")))
  tab.reload()
  expect heading(tab) == "She has sent you a giraffe" and tab.count(css(".season")) == 0
}

test "a tab that missed your first gift warns before it ends that match" {
  tab = open_after([], season: 999, first_sender: :you)
  newer = Record { ..stored_match(tab), moves: [:send(:harp)] }
  store_match(tab, newer, is_heard: false)
  steps.begin_match(tab, [])
  expect stored_match(tab) == newer and tab.is_visible(warning)
}
