// The list of everyone who's still to come.
import extra/data_table
import widgets/dialog
import ../art/topics { TopicBadge }
import ../hosting
import ../rules/afternoon { clock_time }
import ../rules/latecomer { Latecomer }
import ../rules/neighbors { Neighbor }

pub view GuestList() {
  <dialog.AlertDialog
    class="guest-list"
    role="dialog"
    aria-label="Still to come"
    on.close={hosting.close_list()}
  >
    <header>
      <h2>"Still to come"</h2>
      <button class="primary" autofocus on.click={hosting.close_list()}>"Close the list"</button>
    </header>
    <Latecomers/>
  </dialog.AlertDialog>
}

// The rules give the order, so no column can be sorted.
view Latecomers() {
  live columns = [
    data_table.column("who", "Guest", sortable: false),
    data_table.column("at", "Comes at", sortable: false),
    data_table.column("topics", "Topics", has_data: false),
    data_table.column("spare", "Spare time", has_data: false),
    data_table.column("kept_seat", "Seat", sortable: false),
  ]
  live table = data_table.table(hosting.afternoon.to_come(), line => line.who.name, @columns)

  <data_table.Table
    table={@table}
    label="Guests"
    empty="Nobody is left to come."
    class="latecomers"
  >
    view cell(line, field) {
      who = line.who
      match field {
        "who" => <b class="who">{who.label}</b>
        "at" => <span class="time">{clock_time(line.at)}</span>
        "topics" => <Topics who={who}/>
        "spare" => <span class="spare">"{who.spare_minutes} min"</span>
        else => <SeatControls latecomer={line}/>
      }
    }
  </data_table.Table>
}

view Topics(who: Neighbor) {
  <span class="loves">
    <span class="badges" aria-hidden="true">
      <TopicBadge topic={who.topic}/><TopicBadge topic={who.other_topic}/>
    </span>
    "{who.topic.label} and {who.other_topic.label}"
  </span>
}

view SeatControls(latecomer: Latecomer) {
  live who = latecomer.who

  fn give_up() {
    hosting.attempt(:plan(:give_up_seat(@who)))
    Window.focus("keep-{@who.name}")
  }

  <span class="buttons">
    <button
      id="keep-{@who.name}"
      class="small"
      class.keeping={latecomer.kept_seat is not none}
      on.click={hosting.choose_guest(@who)}
    >
      if latecomer.kept_seat is some(seat) { "Seat {seat + 1} kept" } else { "Keep a seat" }
      <span class="sr-only">" for {@who.label}"</span>
    </button>
    if latecomer.kept_seat is not none {
      <button class="small" aria-label="Give up {@who.label}'s seat" on.click={give_up()}>
        "Give up"
      </button>
    }
  </span>
}
