// Each pot has one main control, which does whatever that pot needs next.
import ./hosting
import ./rules/tea_set { PotIndex }

pub fn press(index: PotIndex) {
  pot = hosting.tea_set.pots[index]
  match pot.stage {
    :idle if pot.next_round() is none => hosting.attempt(:chore(:change_leaves(index)))
    :idle => hosting.attempt(:chore(:brew(index)))
    :brewing(_, _, _) => hosting.attempt(:chore(:sweeten(index)))
    :sweetened(_, _) => hosting.attempt(:chore(:pour(index, :flat)))
  }
}
