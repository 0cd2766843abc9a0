// The closing picture. Those who had all three sit with a glass raised, the others are pale, and a
// garland hangs between each pair of friends.
import icons { Icon }
import ../rules/bonds { Pair }
import ../rules/gathering { Gathering }
import ../rules/guest { Guest }
import ../rules/lineup { line_up }
import ../rules/neighbors { Neighbor }
import ../rules/tea { Round }
import ./person { Person }
import ./scenery { Bench, Scenery }
import ./tea_glass { TeaGlass }
import ./topics { topic_color, topic_icon }

const floor_y = 462.0

fn spacing(line: [Guest]) -> F64 { min(1220.0 / F64(max(line.size, 1)), 150.0) }

fn size_of(line: [Guest]) -> F64 { min(spacing(line) / 86.0, 1.3) }

fn x_of(who: Neighbor, line: [Guest]) -> F64 {
  place = line.find_where(guest => guest.who == who) else panic("every guest is in the line")
  (F64(place) - F64(line.size - 1) / 2.0) * spacing(line)
}

pub view Portrait(gathering: Gathering, title: Str) {
  live friendships = gathering.bonds.friendships()
  live line = line_up(gathering.guests, @friendships)

  // A long garland is drawn before the short ones, so that it doesn't cover their lanterns.
  live widest_first =
    @friendships.sorted_by(pair => -(x_of(pair.one, @line) - x_of(pair.other, @line)).abs())

  <svg
    id="portrait"
    viewBox="-640 20 1280 550"
    width="1280"
    height="550"
    role="img"
    aria-label={title}
    font-family="Palatino, Georgia, serif"
    text-anchor="middle"
  >
    // The sea is level with the guests' heads, so a boat anywhere on it could pass for a hat.
    <Scenery dusk={1.0} has_pirogue={false}/>
    for i, pair in @widest_first key i {
      <Garland
        pair={pair}
        from={x_of(pair.one, @line)}
        to={x_of(pair.other, @line)}
        y={floor_y - 186.0 * size_of(@line)}
      />
    }
    for guest in @line key guest.who {
      <g
        class="sitter"
        data-guest={guest.who.label}
        transform="translate({x_of(guest.who, @line).to_fixed(0)} {floor_y.to_fixed(0)})"
      >
        <Sitter guest={guest} size={size_of(@line)}/>
      </g>
    }
    <rect x="-640" y="528" width="1280" height="42" fill="#fff7e6"/>
    <text y="556" font-size="20" font-style="italic" fill="#35201a">{title}</text>
  </svg>
}

view Sitter(guest: Guest, size: F64) {
  if guest.has_had_all_three() {
    <g class="stayed" transform="scale({size})">
      <Bench width={96}/>
      <Person who={guest.who} mood={:happy} glass={Round.third}/>
    </g>
  } else {
    <g transform="scale({size * 0.9})" opacity="0.4">
      <Person who={guest.who} mood={:calm} is_standing={true}/>
    </g>
  }
  <text y="25" font-size="17" font-weight="bold" fill="#35201a">{guest.who.label}</text>
  for round in Round.all {
    has_had = guest.drunk.has(round)
    <g
      transform="translate({(round.number - 2) * 21} 57) scale(0.42)"
      opacity={if has_had { 1.0 } else { 0.45 }}
    >
      <TeaGlass round={if has_had { round } else { none }}/>
    </g>
  }
}

// A string of lights, with a lantern at its top for the topic that made the friendship.
view Garland(pair: Pair, from: F64, to: F64, y: F64) {
  live middle = (from + to) / 2.0
  live rise = min(5.0 * (to - from).abs().sqrt(), 170.0)
  live sweep = if from < to { 1 } else { 0 }
  live arch =
    "M{from.to_fixed(0)} {y}A{(to - from).abs() / 2.0} {@rise} 0 0 {@sweep} {to.to_fixed(0)} {y}"

  <g class="garland" data-topic={pair.topic.name}>
    <path
      class="cord"
      d={@arch}
      fill="none"
      stroke={topic_color(pair.topic)}
      stroke-width="10"
      stroke-linecap="round"
    />
    <path
      d={@arch}
      fill="none"
      stroke="#ffe9a3"
      stroke-width="5.5"
      stroke-linecap="round"
      stroke-dasharray="0.1 12"
    />
    <circle
      cx={@middle}
      cy={y - @rise}
      r="18"
      fill={topic_color(pair.topic)}
      stroke="#ffe9a3"
      stroke-width="3"
    />
    <svg
      x={@middle - 11.0}
      y={y - @rise - 11.0}
      width="22"
      height="22"
      color="white"
      font-size="22"
    >
      <Icon name={topic_icon(pair.topic)} width="22" height="22"/>
    </svg>
  </g>
}
