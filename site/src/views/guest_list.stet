// The list of everyone who's still to come.
import extra/data_table
import widgets/dialog
import ../art/topics { TopicBadge }
import ../hosting
import ../planning
import ../rules/afternoon { clock_time }
import ../rules/latecomer { Latecomer, Shift, shift_minutes }
import ../rules/neighbors { Neighbor }
import ../rules/refusal { Refusal }

pub view GuestList() {
  // News isn't shown over the list, so this says why word couldn't be sent.
  var refusal: Refusal? = none

  fn send_word(latecomer: Latecomer, shift: Shift) {
    @refusal = hosting.afternoon.objection(latecomer, shift)
    if @refusal is none { hosting.attempt(:plan(:send_word(latecomer.who, shift))) }
  }

  <dialog.AlertDialog
    class="guest-list"
    role="dialog"
    aria-label="Still to come"
    on.close={planning.close_list()}
  >
    <header>
      <h2>"Still to come at {clock_time(hosting.afternoon.now)}"</h2>
      <button class="primary" autofocus on.click={planning.close_list()}>"Close the list"</button>
    </header>
    <div role="status">
      <p class="nephew">{nephew_in_words()}</p>
      <p class="note" class.refusal={@refusal is not none}>
        {
          @refusal?.message
            else "He can ask a guest to come {shift_minutes} minutes sooner or later, and that can't be undone."
        }
      </p>
    </div>
    <Latecomers on.ask={send_word(value.0, value.1)}/>
  </dialog.AlertDialog>
}

fn nephew_in_words() -> Text {
  nephew = hosting.afternoon.nephew
  place = if hosting.afternoon.is_nephew_out() {
    "back at {clock_time(nephew.back_at)}"
  } else {
    "here"
  }

  "Your nephew is {place}, with {nephew.errands_left.with_noun("errand", "errands")} left."
}

// The rules give the order, so no column can be sorted.
view Latecomers(on.ask: (Latecomer, Shift)) {
  live columns = [
    data_table.column("who", "Guest", sortable: false),
    data_table.column("time", "Comes at", has_data: false),
    data_table.column("topics", "Topics", cell_class: "topics-cell", has_data: false),
    data_table.column("spare", "Spare time", has_data: false),
    data_table.column("seat", "Seat", cell_class: "seat-cell", has_data: false),
    data_table.column("word", "Ask to come", has_data: false),
  ]
  live table = data_table.table(hosting.afternoon.to_come(), line => line.who.name, @columns)

  <data_table.Table
    table={@table}
    label="Guests"
    empty="Nobody is left to come."
    class="latecomers"
  >
    view cell(line, field) {
      who = line.who
      match field {
        "who" => <b class="who">{who.label}</b>
        "time" => <span class="time">{clock_time(line.at)}</span>
        "topics" => <Topics who={who}/>
        "spare" => <span class="spare">"{who.spare_minutes} min"</span>
        "seat" => <SeatControls latecomer={line}/>
        else => <WordControls latecomer={line} on.ask={on.ask((line, value))}/>
      }
    }
  </data_table.Table>
}

view Topics(who: Neighbor) {
  <span class="loves">
    <span class="badges" aria-hidden="true">
      <TopicBadge topic={who.topic}/><TopicBadge topic={who.other_topic}/>
    </span>
    "{who.topic.label} and {who.other_topic.label}"
  </span>
}

view SeatControls(latecomer: Latecomer) {
  live who = latecomer.who

  fn give_up() {
    hosting.attempt(:plan(:give_up_seat(@who)))
    Window.focus("keep-{@who.name}")
  }

  <span class="buttons">
    <button
      id="keep-{@who.name}"
      class="small"
      class.keeping={latecomer.kept_seat is not none}
      on.click={planning.choose_seat_for(@who)}
    >
      if latecomer.kept_seat is some(seat) { "Seat {seat + 1} kept" } else { "Keep a seat" }
      <span class="sr-only">" for {@who.label}"</span>
    </button>
    if latecomer.kept_seat is not none {
      <button class="small" aria-label="Give up {@who.label}'s seat" on.click={give_up()}>
        "Give up"
      </button>
    }
  </span>
}

// An errand that would be refused is dimmed, but can still be pressed to see why. None can be
// undone, so none is run by the second half of a double click that brought the list up.
view WordControls(latecomer: Latecomer, on.ask: Shift) {
  <span class="buttons">
    for shift in Shift.all {
      <button
        class="small"
        class.refused={hosting.afternoon.objection(latecomer, shift) is not none}
        aria-label="Ask {latecomer.who.label} to come {shift.name}"
        on.click={if event.click_count < 2 { on.ask(shift) }}
      >
        {shift.name}
      </button>
    }
  </span>
}
