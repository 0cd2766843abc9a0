// Three Glasses Each, a game about hosting an afternoon's attaya in a Dakar courtyard.
import widgets/tooltips
import ./announcing
import ./clock
import ./dragging
import ./hosting
import ./keys
import ./pausing
import ./picture_guard
import ./planning
import ./rules/afternoon { Afternoon }
import ./rules/tea_set { TeaSet }
import ./sound
import ./views/courtyard { Courtyard }
import ./views/ending { Ending }
import ./views/guest_list { GuestList }
import ./views/mat { Mat }
import ./views/news_strip { NewsStrip }
import ./views/pause { PauseDialog }
import ./views/top_bar { TopBar }
import ./views/welcome { Welcome }

// An afternoon is begun, played and timed in one place each, whatever handler is added later. All
// three are done again to bring it back after a reload.
claim never uses Afternoon.new except [hosting.begin, hosting.bring_back]
claim never uses Afternoon.make except [hosting.attempt, hosting.bring_back]
claim never uses Afternoon.pass_minute except [hosting.pass_minute, hosting.bring_back]

// The claims on a move and a minute cover all the work that's done with the tea set.
claim never uses TeaSet.work except [Afternoon.make]
claim never uses TeaSet.pass_minute except [Afternoon.pass_minute]

// Only the clock passes a minute, and only a new afternoon sets it back.
claim never uses hosting.pass_minute except [clock.keep_time]
claim never uses clock.reset except [hosting.begin]

// Only an afternoon's end makes the picture's buttons wait.
claim never uses picture_guard.start except [hosting.pass_minute]

// Only a new afternoon sweeps away the news that's waiting for its turn.
claim never uses announcing.clear except [hosting.begin]

// Every note goes through the switch for the sound.
claim never uses sound.play except [sound.ring]

view Page() {
  <main
    class="light"
    class.playing={
      hosting.is_under_way and not pausing.is_paused and planning.stage is not :reading
    }
    on.dragend={dragging.end()}
    on.keydown={keys.key_down(event)}
    on.keyup={keys.key_up(event)}
  >
    if hosting.day is some(day) and hosting.afternoon.is_over() {
      <Ending day={day}/>
    } else if hosting.day is some(day) {
      <div class="game">
        <TopBar day={day}/>
        <Courtyard/>
        <Mat/>
      </div>
      if pausing.is_paused {
        <PauseDialog/>
      } else if planning.stage is :reading {
        <GuestList/>
      }
    } else {
      <Welcome/>
    }
    <NewsStrip/>
    <tooltips.Tooltips/>
  </main>
}
