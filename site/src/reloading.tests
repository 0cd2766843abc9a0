import test_tabs { BrowserTab, css, open_blank_tab, open_tab, role, wait }
import ./steps {
  close_list, condition_of, host, host_until_tea_is_ready, kept_seats, listed, open_list, patience,
  pour_from, seat, step, time, tray, wait_until,
}

with test_tabs

fn is_paused(tab: BrowserTab) -> Bool { tab.count(role(:dialog)) == 1 }

fn is_first_screen(tab: BrowserTab) -> Bool { tab.texts(css("h1")) == ["Three Glasses Each"] }

test "a reload in the middle of a pour brings the afternoon back, paused, with no tea lost" {
  tab = host_until_tea_is_ready()
  wait_until(tab, "16:41")
  pour_from(tab, "blue")
  tab.click("Serve Awa")
  wait_until(tab, "16:43")
  tab.click(step("red"))
  wait(700ms)
  tab.reload()
  for _ in 0..2 {
    expect is_paused(tab) and time(tab) == "16:43"
    wait(10s)
  }

  tab.click("Carry on")
  expect ["Ousmane", "Awa"].map(name => patience(tab, name)) == ["55 min", "57 min"]
  expect tab.texts(css(".gateway .name, .gateway .patience")) == ["Fatou", "15 min"]
  expect condition_of(tab, "blue") == "2 glasses of first round, hot for 22 min."
  expect condition_of(tab, "red") == "3 glasses of first round, hot for 22 min."
  expect tray(tab) == ["With a guest", "Clean", "Clean", "Clean"]
  expect tab.count(css(".close-up")) == 0

  wait_until(tab, "16:45")
  expect tray(tab)[0] == "With a guest"
  wait_until(tab, "16:46")
  expect tray(tab)[0] == "Rinse"
  wait_until(tab, "16:59")
  expect tab.is_visible("0 friendships")
  wait_until(tab, "17:00")
  expect tab.name_of(css(".heart")) == "Awa and Ousmane are friends"
}

test "a finished afternoon comes back as its picture, until another day is chosen" {
  tab = host("Any other day")
  wait(7m)
  ending = tab.screen()
  expect ending.contains("Any other day: 0 of 12 stayed")
  tab.reload()
  expect tab.screen() == ending
  tab.click("Choose another day")
  tab.reload()
  expect is_first_screen(tab)
}

test "the random day's guests come as they would have without a reload" {
  set_time_limit(2m)
  tab = host("Any other day")
  wait_until(tab, "16:00")
  tab.click("Pause and help")
  reloaded = open_tab("/")
  for each_tab in [tab, reloaded] { each_tab.click("Carry on") }

  // The first tab is up to half a second further into each minute.
  wait(1s)
  for _ in 0..180 {
    expect reloaded.texts(css("h1, [role=timer], .tag")) == tab.texts(css("h1, [role=timer], .tag"))
    wait(2s)
  }

  expect tab.is_visible("Host it again") and reloaded.screen() == tab.screen()
}

test "a move is kept at once, and whatever was in hand is put down" {
  tab = host("A quiet Tuesday")
  seat(tab, "Ousmane", 3)
  tab.click("Seat Awa")
  tab.close()
  wait(9m)
  later = open_tab("/")
  later.click("Carry on")
  expect time(later) == "16:30" and later.texts(css("[data-seat='3'] .name")) == ["Ousmane"]
  expect later.count(css(".picked")) == 0
}

test "an afternoon that's abandoned is forgotten, even if storage is full" {
  tab = host("A quiet Tuesday")
  tab.click("Pause and help")
  tab.set_storage_full(each(false, true))
  tab.click("Abandon this afternoon")
  tab.reload()
  expect is_first_screen(tab)
}

test "hosting it again replaces a picture that has come back, and isn't paused" {
  tab = host("A quiet Tuesday")
  wait(3m)
  tab.reload()
  tab.click("Host it again")
  expect not is_paused(tab)
  tab.reload()
  expect is_paused(tab) and time(tab) == "16:30"
}

test "hosting a random day again brings the same guests at their first times, with nothing planned" {
  set_time_limit(2m)
  tab = host("Any other day")
  open_list(tab)
  (at_gate, first_list) = (tab.texts(css(".name")), listed(tab))
  last = first_list[10].cut(' ').0
  for target in ["Keep a seat for {last}", "Seat 4", "Ask {last} to come later"] {
    tab.click(target)
  }

  expect listed(tab) != first_list and kept_seats(tab) == ["4 For {last}"]
  close_list(tab)
  wait(7m)
  tab.reload()
  tab.click("Host it again")
  open_list(tab)
  expect listed(tab) == first_list and tab.texts(css(".name")) == at_gate and kept_seats(tab) == []
  expect tab.is_visible("Your nephew is here, with 3 errands left.")

  // From the first screen, it's drawn afresh.
  close_list(tab)
  for target in ["Pause and help", "Abandon this afternoon", "Any other day"] { tab.click(target) }
  open_list(tab)
  expect listed(tab).size == 11 and listed(tab) != first_list
}

test "once storage is full, play goes on in silence, and a reload can't take any of it back" {
  tab = host("A quiet Tuesday")
  wait_until(tab, "16:33")
  tab.set_storage_full(true)
  seat(tab, "Awa", 1)
  wait_until(tab, "16:36")
  expect tab.count(css(".piece")) == 0 and tab.count(role(:alert)) == 0
  tab.reload()
  expect is_first_screen(tab)
}

test "the whole afternoon is kept again once there's room" {
  tab = host("A quiet Tuesday")
  tab.set_storage_full(true)
  seat(tab, "Awa", 1)
  tab.set_storage_full(false)
  wait_until(tab, "16:31")
  tab.reload()
  expect time(tab) == "16:31" and tab.texts(css(".bench .name")) == ["Awa"]
}

test "two tabs each play their own afternoon, and a reload gives whichever changed last" {
  (one, other) = (open_tab("/"), open_tab("/"))
  for (tab, day) in [(one, "A quiet Tuesday"), (other, "Wrestling Sunday")] { tab.click(day) }
  one.click("Turn the sound off")
  wait(4500ms)
  expect time(one) == "16:32" and time(other) == "15:32"

  // Pausing, or opening the page, is no change.
  (last, first, kept) = each((one, other, "16:32"), (other, one, "15:32"))
  for tab in [first, last] { tab.click(step("red")) }
  for tab in [last, first] { tab.click("Pause and help") }
  for tab in [first, last] {
    tab.reload()
    expect time(tab) == kept and tab.texts(step("red")) == ["Brewing…"]
  }
}

// A browser with settings and a best score from before afternoons were kept, and this afternoon.
fn open_with(kept: Str) -> BrowserTab {
  tab = open_blank_tab()
  tab.store(:local, "settings", `{"pace":"slow","shows_hints":false,"has_sound":false}`)
  tab.store(:local, "best", `{"friday":{"finished":7,"friendships":3}}`)
  tab.store(:local, "afternoon", kept)
  tab.visit("/")
  tab
}

const seats_awa = `{"move":{"seat":["awa",2]}}`

fn tuesday_of(entries: Str) -> Text { `{"day":"tuesday","seed":0,"entries":[` + entries + "]}" }

test "what this version keeps still opens, and its seed still brings the same guest" {
  tab = open_with(tuesday_of(`"minute",` + seats_awa))
  expect time(tab) == "16:31" and tab.texts(css("[data-seat='3'] .name")) == ["Awa"]
  tab.store(:local, "afternoon", `{"day":"any_day","seed":7,"entries":[]}`)
  tab.reload()
  expect tab.texts(css(".name")) == ["Aïda"]
}

test "plans are kept in this form, so that a later version can read them" {
  plans = [
    `{"keep_seat":["fatou",2]}`,
    `{"keep_seat":["ibou",4]}`,
    `{"give_up_seat":"fatou"}`,
    `{"send_word":["ibou","sooner"]}`,
  ]
  tab = open_with(tuesday_of(plans.map(plan => `{"move":{"plan":` + plan + "}}").join(",")))
  tab.click("Carry on")
  open_list(tab)
  expect kept_seats(tab) == ["5 For Ibou"] and listed(tab)[1] == "Ibou 16:46"
}

test "what can't be read, or breaks the rules, gives the first screen and loses nothing else" {
  tab = open_with(
    each(
      "[oops",
      "",
      "null",
      "\{}",
      tuesday_of(seats_awa).replace("tuesday", "monday"),
      tuesday_of(seats_awa.replace("2", "8")),
      tuesday_of(seats_awa.replace("awa", "yacine")),
      tuesday_of(`{"move":{"serve":[0,"awa"]}}`),
    )
  )
  expect is_first_screen(tab) and tab.texts(css(".best"))[1] == "Best: 7 of 10, and 3 friendships"
  tab.click("A quiet Tuesday")
  wait(7500ms)
  expect time(tab) == "16:32" and tab.count(css(".hint")) == 0
}
