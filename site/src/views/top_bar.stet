// The clock and the score so far.
import icons { Icon }
import ../hosting
import ../rules/afternoon { clock_time, sunset }
import ../rules/days { Day }

pub view TopBar(day: Day) {
  live finished = hosting.gathering.finished().size
  live friendships = hosting.gathering.bonds.friendships().size

  <header>
    <h1>{day.title}</h1>
    <p>
      <Icon name={if hosting.is_ticking { icons.sun } else { icons.pause }}/>
      <b role="timer">{clock_time(hosting.afternoon.now)}</b>
      <span class="aside">"sunset at {clock_time(sunset)}"</span>
    </p>
    <ul class="tally">
      <li><Icon name={icons.footprints}/>"{hosting.afternoon.expected.size} to come"</li>
      <li><Icon name={icons.glass_water}/>"{@finished} of {day.guest_count} had all three"</li>
      <li><Icon name={icons.heart}/>{@friendships.with_noun("friendship", "friendships")}</li>
    </ul>
    <button class="small" aria-label="Pause and help" on.click={hosting.pause()}>
      <Icon name={icons.pause}/><span class="wide-only">"Pause and help"</span>
    </button>
  </header>
}
