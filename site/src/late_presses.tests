// A press that was meant for the game can land on the closing picture, which has just replaced it.
import test_tabs { BrowserTab, css, wait }
import ./steps { hosted_by_advice, open_on, time }

with test_tabs

// Nobody has been seated, so this Tuesday ends at 17:46, two seconds from now.
fn in_its_last_minute(width: Int, height: Int) -> BrowserTab {
  open_on(hosted_by_advice(:tuesday, 75, 0), width: width, height: height)
}

fn shows_the_picture(tab: BrowserTab) -> Bool { tab.is_visible(css("#portrait")) }

test "a tap that's too late for the pause leaves the picture, and after a reload a tap works at once" {
  tab = in_its_last_minute(844, 390)
  pause = tab.bounding_box("Pause and help")
  wait(2s + 150ms)
  expect tab.bounding_box("Choose another day").overlaps(pause)
  tab.finger_down(css("main"), pause.x + pause.width / 2.0, pause.y + pause.height / 2.0)
  tab.finger_up()
  expect shows_the_picture(tab)
  tab.reload()
  expect shows_the_picture(tab)
  tab.tap("Choose another day")
  expect tab.is_visible("Three Glasses Each")
}

test "hosting it again does nothing half a second after the end, and works after 1.2 seconds" {
  tab = in_its_last_minute(844, 390)
  wait(2s + 500ms)
  tab.tap("Host it again")
  expect shows_the_picture(tab)
  wait(700ms)
  tab.tap("Host it again")
  expect tab.texts(css("h1")) == ["A quiet Tuesday"] and time(tab) == "16:30"
}

type Means = mouse | finger | enter | space

fn press(tab: BrowserTab, label: Str, means: Means) {
  match means {
    :mouse => tab.click(label)
    :finger => tab.tap(label)
    :enter | :space => tab.press_in(label, means.name)
  }
}

test "for a second after the end, no button loses the picture or what's kept, however it's pressed" {
  set_time_limit(2m)
  (width, height) = each((844, 390), (360, 640), (1280, 800))
  tab = in_its_last_minute(width, height)
  wait(2s)
  (picture, kept) = (tab.screen(), tab.stored(:local, "afternoon"))
  expect shows_the_picture(tab)
  for delay in [0s, 500ms, 450ms] {
    wait(delay)
    for label in tab.texts(css(".ending header button")) {
      for means in Means.all {
        press(tab, label, means)
        expect tab.stored(:local, "afternoon") == kept and tab.screen() == picture
      }
    }
  }

  // Those presses haven't lengthened the wait.
  wait(100ms)
  tab.click("Choose another day")
  expect tab.is_visible("Three Glasses Each")
}
