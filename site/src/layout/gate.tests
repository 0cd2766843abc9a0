// The guests at the gate, from one to six.
import test_tabs { css }
import ../rules/positions { hosted_by_advice, with_seats_kept, with_six_at_the_gate }
import ../steps { open_on, seat, step }
import ./measuring {
  are_apart, boxes, essentials, expect_all_in_view, expect_news_covers_nothing, expect_on_screen,
  five_sizes, laptop, phones,
}

with test_tabs

test "with four at the gate on a laptop, their tags are as large as a seated guest's" {
  tab = open_on(hosted_by_advice(:sunday, 15, 0))
  tab.click("Seat Lamine")
  at_gate = tab.bounding_box(css("[data-guest=Lamine] .name"))
  tab.click("Seat 1")
  seated = tab.bounding_box(css("[data-guest=Lamine] .name"))
  expect (at_gate.height - seated.height).abs() < 0.5 and (at_gate.width - seated.width).abs() < 0.5
}

test "however many are at the gate, each tag is at full size, and clear of all the others" {
  // Nobody is seated, and with no word sent, no day has more than four at the gate.
  (minutes, crowd) = each((22, 1), (0, 2), (5, 3), (15, 4))
  (width, height) = each(laptop, (1366, 650))
  tab = open_on(hosted_by_advice(:sunday, minutes, 0), width: width, height: height)
  at_gate = boxes(tab, ".gateway .tag")
  expect at_gate.size == crowd and are_apart(at_gate + boxes(tab, ".bench"))

  seat(tab, tab.texts(css(".name"))[0], 1)
  seated = tab.bounding_box(css(".bench .tag"))
  expect at_gate.all(tag => (tag.width - seated.width).abs() < 0.5)
  expect at_gate.all(tag => (tag.height - seated.height).abs() < 0.5)
}

test "on a phone, four guests at the gate show along with the pots and the news" {
  (width, height) = each(phones)
  tab = open_on(hosted_by_advice(:sunday, 15, 0), width: width, height: height)
  for color in ["blue", "red", "green"] { tab.click(step(color)) }
  expect tab.texts(css(".name")) == ["Lamine", "Ndèye", "Coumba", "Modou"]
  expect tab.texts(css(".patience")) == ["7 min", "3 min", "4 min", "18 min"]
  expect_on_screen(tab, "{essentials}, .piece", width, height)
  expect_news_covers_nothing(tab)
}

test "six at the gate show at full size along with all the rest, and each can be picked up" {
  set_time_limit(2m)
  (width, height) = each(five_sizes)
  tab = open_on(with_seats_kept(with_six_at_the_gate()), width: width, height: height)
  for color in ["blue", "red", "green"] { tab.click(step(color)) }
  names = ["Lamine", "Ndèye", "Coumba", "Pape", "Modou", "Aïda"]
  expect tab.texts(css(".gateway .name")) == names.map(name => "{name}")
  expect tab.texts(css(".patience")) == [5, 1, 2, 17, 16, 14].map(minutes => "{minutes} min")
  expect tab.texts(css(".to-come")) == ["9 to come: Moussa in 23 min"]
  expect_news_covers_nothing(tab)
  expect_all_in_view(tab, width, height)
  six = boxes(tab, ".tag")
  expect are_apart(six + boxes(tab, ".bench, .game > header"))
  for name in names {
    tab.click("Seat {name}")
    expect tab.texts(css(".picked .name")) == [name]
  }

  // That leaves five.
  tab.click("Seat 4")
  expect_all_in_view(tab, width, height)
  expect are_apart(boxes(tab, ".tag"))
  seated = tab.bounding_box(css(".bench .tag"))
  expect six.all(
    tag => (tag.width - seated.width).abs() < 0.5 and (tag.height - seated.height).abs() < 0.5
  )
}
