// The clock and the score so far.
import icons { Icon }
import ../clock
import ../hosting
import ../pausing
import ../planning
import ../rules/afternoon { clock_time, sunset }
import ../rules/days { Day }
import ../saved

pub view TopBar(day: Day) {
  live score = hosting.score

  <header>
    <h1>{day.title}</h1>
    <p>
      <Icon name={if clock.is_ticking { icons.sun } else { icons.pause }}/>
      <b role="timer">{clock_time(hosting.afternoon.now)}</b>
      <span class="aside">"sunset at {clock_time(sunset)}"</span>
    </p>
    <button class="small to-come" aria-haspopup="dialog" on.click={planning.open_list()}>
      <Icon name={icons.footprints}/>{who_is_next()}
    </button>
    <ul class="tally">
      <li>
        <Icon name={icons.glass_water}/>"{@score.finished} of {day.guest_count} had all three"
      </li>
      <li><Icon name={icons.heart}/>{@score.friendships_in_words()}</li>
    </ul>
    <div class="controls">
      <button
        class="small"
        aria-label={if saved.has_sound { "Turn the sound off" } else { "Turn the sound on" }}
        on.click={saved.set_has_sound(not saved.has_sound)}
      >
        <Icon name={if saved.has_sound { icons.volume_2 } else { icons.volume_x }}/>
      </button>
      <button class="small" aria-label="Pause and help" on.click={pausing.pause()}>
        <Icon name={icons.pause}/><span class="wide-only">"Pause and help"</span>
      </button>
    </div>
  </header>
}

fn who_is_next() -> Text {
  to_come = hosting.afternoon.to_come()
  next = to_come.first() else return "Nobody left to come"
  "{to_come.size} to come: {next.who.label} in {next.at - hosting.afternoon.now} min"
}
