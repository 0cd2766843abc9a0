import test_tabs { BrowserTab, css }
import ../rules/diary { Hosted }
import ../steps { host, open_on, pour_from, seat, step, sweeten, wait_until }

with test_tabs

fn hint(tab: BrowserTab) -> Text { tab.texts(css(".hint p")).join("") }

test "doing what the aunt says leads to a first glass" {
  tab = host("A quiet Tuesday")
  expect hint(tab).starts_with("Ousmane is at the gate.")
  seat(tab, "Ousmane", 5)
  expect hint(tab).starts_with("Put Awa beside Ousmane, since they both love the sea.")
  seat(tab, "Awa", 6)
  expect hint(tab) == "Put the blue pot on the coals."
  tab.click(step("green"))
  expect hint(tab).starts_with("Ndank ndank.")
  wait_until(tab, "16:40")
  expect hint(tab).starts_with("Put Fatou beside Awa, since they both love cooking.")
  seat(tab, "Fatou", 7)
  expect hint(tab).starts_with("The green pot has boiled.")
  sweeten(tab, "green")
  expect hint(tab).starts_with("Pour from the green pot.")
  pour_from(tab, "green")
  expect hint(tab).starts_with("Fatou's glass is ready.")
}

test "the aunt names the pot that she means" {
  (pot, name) = each((0, "blue pot"), (1, "red pot"), (2, "green pot"))
  for chore in [
    Chore.brew(pot),
    :sweeten(pot),
    :pour(pot, :thick),
    :tip_out(pot),
    :change_leaves(pot),
  ] {
    expect words_for_chore(chore).contains(name)
  }
}

test "the aunt goes on advising after the last guest has come" {
  tab = host("A quiet Tuesday")
  wait_until(tab, "17:23")
  expect tab.is_visible("Nobody left to come") and hint(tab).starts_with("Binta is at the gate.")
  tab.click("Seat Lamine")
  expect hint(tab).starts_with("Choose a seat for Lamine.")
}

test "once a seat is kept, the aunt says whether she means a kept one" {
  (seats_kept, which) = each((1, "a seat that isn't kept"), (7, "the seat kept for Aïda"))
  var hosted = Hosted(:sunday, 0)
  hosted.make(:seat(:lamine, 2))
  for i, seat in [3, 0, 4, 1, 5, 6, 7][..seats_kept] {
    hosted.make(:plan(:keep_seat(hosted.afternoon.expected[i].who, seat)))
  }

  expect hint(open_on(hosted))
    == "Put Ndèye beside Lamine, since they both love wrestling. Press the name, then {which}."
}
