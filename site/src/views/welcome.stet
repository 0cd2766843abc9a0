// The first screen.
import icons { Icon }
import ../art/person { Person }
import ../art/scenery { Bench, Scenery }
import ../hosting
import ../rules/days { Day }
import ../rules/neighbors { Neighbor }
import ../rules/tea { Round }
import ../saved

pub view Welcome() {
  <div class="welcome">
    <Cover/>
    <div class="invitation">
      <hgroup>
        <h1>"Three Glasses Each"</h1>
        <p>
          "You're making attaya in a Dakar courtyard. One set of leaves gives three rounds, and "
          "everyone drinks them in order. But the neighbors come when they come, so seat the late "
          "ones in good company until a first round comes again."
        </p>
      </hgroup>
      <div class="days" role="group" aria-label="Choose an afternoon to host">
        for day in Day.all { <DayCard day={day}/> }
      </div>
    </div>
  </div>
}

view DayCard(day: Day) {
  <button
    class="plain day"
    class.suggested={day == :tuesday}
    aria-label={day.title}
    aria-describedby="about-{day.name}"
    on.click={hosting.begin_afresh(day)}
  >
    <b>{day.title} <Icon name={icons.arrow_right}/></b>
    <span id="about-{day.name}">"{day.guest_count} guests. {day.blurb}"</span>
    <small class="best">
      if saved.best_score(day) is some(best) {
        "Best: {best.finished} of {day.guest_count}, and {best.friendships_in_words()}"
      } else if day == :tuesday {
        "Start here"
      } else {
        "Not hosted yet"
      }
    </small>
  </button>
}

view Cover() {
  <svg
    class="cover"
    viewBox="-640 30 1280 460"
    preserveAspectRatio="xMidYMax slice"
    role="img"
    aria-label="Neighbors talk over tea under a mango tree, as one more comes in at the gate."
  >
    <Scenery dusk={0.2}/>
    <g transform="translate(-345 460) scale(1.15)">
      <Trio left={:ousmane} middle={:awa} right={:fatou}/>
    </g>
    <g transform="translate(0 440) scale(1.05)">
      <Person who={:moussa} mood={:happy} is_standing={true} gaze={1}/>
    </g>
    <g transform="translate(345 460) scale(1.15)">
      <Trio left={:ibou} middle={:ndeye} right={:pape}/>
    </g>
  </svg>
}

view Trio(left: Neighbor, middle: Neighbor, right: Neighbor) {
  <Bench width={350}/>
  <g transform="translate(-110 0)"><Person who={left} mood={:happy} gaze={1}/></g>
  <Person who={middle} mood={:happy} glass={Round.second}/>
  <g transform="translate(110 0)">
    <Person who={right} mood={:calm} gaze={-1} glass={Round.first}/>
  </g>
}
