// Makes any move through the page's own controls.
import test_tabs { BrowserTab, css, in_row, wait }
import ./art/kitchen { enamel_of }
import ./rules/afternoon { Afternoon, Move }
import ./rules/latecomer { Plan }
import ./rules/tea { Foam }
import ./rules/tea_set { GlassIndex }
import ./screen { expect_forecasts, expect_glass_in_hand, expect_list }
import ./steps { close_list, keep_seat, pour_from, step }

// Some moves can be made in two ways. The usual one is to press a pot's button, or to press a guest
// and let the page choose their glass. The other is to use the pot's key, or to pick the glass up.
pub type Way = usual | other

// The afternoon is the one that the page should be showing. It may refuse the move.
pub fn act_out(tab: BrowserTab, afternoon: Afternoon, move: Move, way: Way) {
  match move {
    :seat(who, seat) => {
      tab.click(css("#tag-{who.name}"))
      expect_forecasts(tab, afternoon, who)
      if tab.is_visible("Seat {seat + 1}") { tab.click("Seat {seat + 1}") }
    }
    :serve(glass, who) => {
      if way is :other { pick_up_glass(tab, afternoon, glass) }
      tab.click("Serve {who.label}")
    }
    :chore(:brew(pot) | :sweeten(pot)) if way is :usual => tab.click(step(enamel_of(pot).name))
    :chore(:brew(pot) | :sweeten(pot)) => {
      tab.press("{pot + 1}")
      wait(300ms)
    }
    :chore(:pour(pot, foam)) => pour_from(tab, enamel_of(pot).name, held: hold_for(foam))
    :chore(:tip_out(pot)) => tab.click(in_row(enamel_of(pot).label, "Tip out"))
    :chore(:change_leaves(pot)) => tab.click(in_row(enamel_of(pot).label, "New leaves"))
    :chore(:rinse(glass)) => {
      tab.click("Glass {glass + 1}")
      is_full = afternoon.tea_set.glasses[glass].tea() is not none
      expect tab.is_visible("Pour away") == is_full
      if is_full { tab.click("Pour away") }
    }
    :chore(:pour_back(glass)) => {
      pick_up_glass(tab, afternoon, glass)
      tab.click("Pour back")
    }
    :plan(plan) => {
      tab.press("g")
      expect_list(tab, afternoon)
      act_out_plan(tab, plan)
      close_list(tab)
    }
  }
}

fn act_out_plan(tab: BrowserTab, plan: Plan) {
  match plan {
    :keep_seat(who, seat) => keep_seat(tab, who, seat + 1)
    :give_up_seat(who) => {
      give_up = "Give up {who.label}'s seat"
      if tab.is_visible(give_up) { tab.click(give_up) }
    }
    :send_word(who, shift) => tab.click("Ask {who.label} to come {shift.name}")
  }
}

fn pick_up_glass(tab: BrowserTab, afternoon: Afternoon, glass: GlassIndex) {
  tab.click("Glass {glass + 1}")
  expect_glass_in_hand(tab, afternoon, glass)
}

table hold_for(foam: Foam) -> Duration {
  :flat  => 400ms
  :thin  => 750ms
  :thick => 1150ms
}
