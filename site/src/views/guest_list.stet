// The list of everyone who's still to come.
import fields
import extra/data_table
import widgets/dialog
import ../art/topics { TopicBadge }
import ../hosting
import ../rules/afternoon { clock_time }
import ../rules/neighbors { Neighbor }

data Line { who: Neighbor, at: Int }
Line is fields.Fields

pub view GuestList() {
  <dialog.AlertDialog
    class="guest-list"
    role="dialog"
    aria-label="Still to come"
    on.close={hosting.close_list()}
  >
    <header>
      <h2>"Still to come"</h2>
      <button class="primary" autofocus on.click={hosting.close_list()}>"Close the list"</button>
    </header>
    <Latecomers/>
  </dialog.AlertDialog>
}

// The rules give the order, so no column can be sorted.
view Latecomers() {
  live columns = [
    data_table.column("who", "Guest", sortable: false),
    data_table.column("at", "Comes at", sortable: false),
    data_table.column("topics", "Topics", has_data: false),
    data_table.column("spare", "Spare time", has_data: false),
  ]
  live lines = hosting.afternoon.expected.map(arrival => Line { who: arrival.who, at: arrival.at })
  live table = data_table.table(@lines, line => line.who.name, @columns)

  <data_table.Table
    table={@table}
    label="Guests"
    empty="Nobody is left to come."
    class="latecomers"
  >
    view cell(line, field) {
      who = line.who
      match field {
        "who" => <b class="who">{who.label}</b>
        "at" => <span class="time">{clock_time(line.at)}</span>
        "topics" => <Topics who={who}/>
        else => <span class="spare">"{who.spare_minutes} min"</span>
      }
    }
  </data_table.Table>
}

view Topics(who: Neighbor) {
  <span class="loves">
    <span class="badges" aria-hidden="true">
      <TopicBadge topic={who.topic}/><TopicBadge topic={who.other_topic}/>
    </span>
    "{who.topic.label} and {who.other_topic.label}"
  </span>
}
