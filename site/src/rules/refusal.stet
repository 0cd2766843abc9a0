// Why the host can't do something, in the words that the page shows.
pub table Refusal | message: Str {
  leaves_spent    | "These leaves have given three rounds. The pot needs fresh ones."
  pot_in_use      | "That pot still has tea in it."
  not_boiled      | "That pot hasn't boiled yet."
  nothing_to_pour | "That pot has no sweetened tea in it."
}
