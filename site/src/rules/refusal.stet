// Why the host can't do something, in the words that the page shows.
pub table Refusal  | message: Str {
  leaves_spent     | "These leaves have given three rounds. The pot needs fresh ones."
  pot_in_use       | "That pot still has tea in it."
  not_boiled       | "That pot hasn't boiled yet."
  nothing_to_pour  | "That pot has no sweetened tea in it."
  burners_busy     | "Both burners are taken. Sweetening a boiled pot frees one."
  no_clean_glass   | "There's no clean glass. A used one has to be rinsed first."
  nothing_to_rinse | "That glass can't be rinsed just now."
  nothing_to_serve | "There's no tea in that glass."
  pot_moved_on     | "That tea can't go back. Its pot has since been brewed again, or given new leaves."
  not_here         | "That guest has gone."
  not_seated       | "Nobody drinks standing at the gate. Find them a seat first."
  still_sipping    | "They're still sipping their last glass."
  out_of_order     | "That isn't their next round. Everyone drinks the three in order."
  had_all_three    | "They've had their three glasses."
  seat_taken       | "That seat is taken. Only someone who has finished all three will give theirs up."
  not_expected     | "That guest isn't on the list."
  no_errands_left  | "Your nephew has no errands left this afternoon."
  already_asked    | "They've been asked already, and nobody can be asked twice."
  nearly_here      | "They're less than 5 minutes away, so it's too late to ask."
  too_soon         | "Their new time has to be at least 5 minutes away."
  nephew_is_out    | "Your nephew is out, and can't go again until he's back."
  afternoon_over   | "The afternoon is over."
}
