// A press that was meant for the game can land on the closing picture, which has just replaced it.
import test_tabs { BrowserTab, css, wait }
import ./rules/diary { Hosted }
import ./rules/positions { hosted_by_advice, make_moves, pass_until }
import ./rules/tea { Round }
import ./steps { open_on, patience, time }

with test_tabs

// Nobody has been seated, so this Tuesday ends at 17:46, two seconds from now.
fn in_its_last_minute(width: Int, height: Int) -> BrowserTab {
  open_on(hosted_by_advice(:tuesday, 75, 0), width: width, height: height)
}

fn shows_the_picture(tab: BrowserTab) -> Bool { tab.is_visible(css("#portrait")) }

test "a tap that's too late for the pause leaves the picture, and after a reload a tap works at once" {
  tab = in_its_last_minute(844, 390)
  pause = tab.bounding_box("Pause and help")
  wait(2s + 150ms)
  expect tab.bounding_box("Choose another day").overlaps(pause)
  tab.finger_down(css("main"), pause.x + pause.width / 2.0, pause.y + pause.height / 2.0)
  tab.finger_up()
  expect shows_the_picture(tab)
  tab.reload()
  expect shows_the_picture(tab)
  tab.tap("Choose another day")
  expect tab.is_visible("Three Glasses Each")
}

test "hosting it again does nothing half a second after the end, and works after 1.2 seconds" {
  tab = in_its_last_minute(844, 390)
  wait(2s + 500ms)
  tab.tap("Host it again")
  expect shows_the_picture(tab)
  wait(700ms)
  tab.tap("Host it again")
  expect tab.texts(css("h1")) == ["A quiet Tuesday"] and time(tab) == "16:30"
}

test "half a second after the end, the picture can be saved, though it can't be hosted again" {
  tab = in_its_last_minute(1280, 800)
  expect time(tab) == "17:45"
  wait(2s + 500ms)
  tab.click("Save the picture")
  expect tab.downloads().size == 1 and tab.downloads()[0].text().contains("0 of 6 stayed")
  tab.click("Host it again")
  expect shows_the_picture(tab)
}

// Ousmane is asked to come later, and is the only one to be seated. He has two rounds with thick
// foam, at 17:56 and 18:04. It's now 18:58, and his third is on the tray.
fn before_a_last_glass_at_sunset() -> Hosted {
  var hosted = Hosted(:sunday, 0)
  hosted.make(:plan(:send_word(:ousmane, :later)))
  for glass, (hour, minute) in [(17, 56), (18, 4), (18, 58)] {
    pass_until(edit hosted, hour, minute - Round.all[glass].brew_minutes)
    hosted.make(:chore(:brew(0)))
    pass_until(edit hosted, hour, minute)
    make_moves(edit hosted, [:chore(:sweeten(0)), :chore(:pour(0, :thick)), :chore(:tip_out(0))])
    if glass == 0 { hosted.make(:seat(:ousmane, 0)) }
    if glass < 2 { hosted.make(:serve(glass, :ousmane)) }
  }

  hosted
}

test "a guest who's still sipping at sunset has had all three, and the wait follows a sunset too" {
  tab = open_on(before_a_last_glass_at_sunset())
  expect time(tab) == "18:58" and patience(tab, "Ousmane") == "2 min"
  tab.click("Serve Ousmane")

  // This minute runs its course. With no more tea to make, the next takes a quarter of a second.
  wait(2s + 200ms)
  expect time(tab) == "18:59" and tab.is_visible(css("[data-guest=Ousmane] .raised-arm"))
  wait(50ms + 150ms)
  tab.click("Choose another day")
  expect tab.name_of(css("#portrait"))
    == "Wrestling Sunday: 1 of 15 stayed for all three, and 0 friendships began."
  wait(900ms)
  tab.click("Choose another day")
  expect tab.is_visible("Three Glasses Each")
}

type Means = mouse | finger | enter | space

fn press(tab: BrowserTab, label: Str, means: Means) {
  match means {
    :mouse => tab.click(label)
    :finger => tab.tap(label)
    :enter | :space => tab.press_in(label, means.name)
  }
}

test "for a second after the end, no button loses the picture or what's kept, however it's pressed" {
  set_time_limit(2m)
  (width, height) = each((844, 390), (360, 640), (1280, 800))
  tab = in_its_last_minute(width, height)
  wait(2s)
  (picture, kept) = (tab.screen(), tab.stored(:local, "afternoon"))
  expect shows_the_picture(tab)
  for delay in [0s, 500ms, 450ms] {
    wait(delay)
    for label in tab.texts(css(".ending header button")) {
      for means in Means.all {
        press(tab, label, means)
        expect tab.stored(:local, "afternoon") == kept and tab.screen() == picture
      }
    }
  }

  // Those presses haven't lengthened the wait.
  wait(100ms)
  tab.click("Choose another day")
  expect tab.is_visible("Three Glasses Each")
}
