// A neighbor's head, centered on the origin.
import ./looks { Look }

const black: Literal = "#1d1412"

pub table Mood | mouth: Str                              | teeth: Literal | brows: Str {
  calm         | "M-5 10q5 4 10 0"                       | "none"         | "M-11-7q4-2 7 0M4-7q3-2 7 0"
  happy        | "M-6 9.5q6 2 12 0q-2 4.5-6 4.5t-6-4.5z" | "white"        | "M-11-8q4-3 7-1M4-9q3-2 7 1"
  restless     | "M-4 13q4-3 8 0"                        | "none"         | "M-11-6l7-3M4-9l7 3"
}

// `gaze` is -1 to look left, 1 to look right, and 0 to look at the host.
pub view Head(look: Look, mood: Mood, gaze: Int) {
  <HairBehind look={look}/>
  <ellipse rx="18" ry="21" fill={look.skin}/>
  if look.hair != :scarf {
    <path d="M-18 0v3M18 0v3" stroke={look.skin} stroke-width="7" stroke-linecap="round"/>
  }
  if look.extras.has(:earrings) {
    for x in [-20, 20] {
      <circle cx={x} cy="10" r="4" fill="none" stroke="#ffd23f" stroke-width="1.8"/>
    }
  }
  if look.extras.has(:beard) or look.extras.has(:white_beard) {
    <path
      d="M-17 6q5 12 17 12t17-12q0 19-17 20q-17-1-17-20z"
      fill={if look.extras.has(:beard) { black } else { "#ddd8d0" }}
    />
  }
  <g transform="translate({gaze * 3} 0)">
    <Face mood={mood} has_glasses={look.extras.has(:glasses)} gaze={gaze}/>
  </g>
  <HairInFront look={look}/>
}

view Face(mood: Mood, has_glasses: Bool, gaze: Int) {
  for x in [-7, 7] {
    <path d="M{x - 4} -0.5q4-4 8 0q-4 3-8 0z" fill="#f1e2cf"/>
    <path d="M{x - 4} -0.5q4-4.5 8 0" fill="none" stroke={black} stroke-width="1.2"/>
    <circle cx={x + gaze} cy="-1" r="2" fill={black}/>
    if has_glasses {
      <circle cx={x} cy="-1" r="6" fill="none" stroke="#e7c377" stroke-width="1.1"/>
    }
  }
  <g stroke={black} stroke-width="1.4" stroke-linecap="round" stroke-linejoin="round" fill="none">
    <path d={mood.brows}/>
    <path d="M-3 5q3 2 6 0" opacity="0.55"/>
    <path d={mood.mouth} fill={mood.teeth}/>
  </g>
}

view HairBehind(look: Look) {
  match look.hair {
    :scarf => <path d="M-23 0q0-27 23-27t23 27q0 18 8 30q-31 24-62 0q8-12 8-30z" fill={look.trim}/>
    :braids | :locs => <path
      d="M-13-17q-13 10-12 46M13-17q13 10 12 46M-18 0v34M18 0v34"
      fill="none"
      stroke={black}
      stroke-width="6"
      stroke-linecap="round"
      stroke-dasharray={if look.hair == :braids { "0.5 4.5" } else { "none" }}
    />
    :bun => <circle cy="-27" r="14" fill={black}/>
    else => {}
  }
}

view HairInFront(look: Look) {
  match look.hair {
    :headwrap => {
      <path d="M4-30q4-18 22-17q0 10-6 14q10-4 15 3q-8 9-22 8z" fill={look.trim}/>
      <path d="M-19-4q-15-20-2-29q20-12 40 0q12 10 0 29q-7-9-19-11q-12 2-19 11z" fill={look.cloth}/>
      <path
        d="M-22-14q16-14 38-15M-22-24q10-8 24-9M4-19q10 0 17 5"
        fill="none"
        stroke={look.trim}
        stroke-width="2"
        stroke-linecap="round"
      />
    }
    :scarf => <path d="M-20 0q0-24 20-24t20 24q-6-14-20-15q-14 1-20 15z" fill={look.trim}/>
    :kufi => <path d="M-17-11l2-17q15-6 30 0l2 17q-17-5-34 0z" fill={look.trim}/>
    :cap => <path d="M-18-10q0-18 18-18t18 15q12 0 14 6q-26-8-50-3z" fill={look.trim}/>
    :beanie => {
      <path d="M-18-13q0-20 18-20t18 20z" fill={look.cloth}/>
      <path d="M-19-9v-8q19-6 38 0v8q-19-6-38 0z" fill={look.trim}/>
    }
    :braids | :locs | :bun => <path
      d="M-19-1q-3-24 19-24t19 24q-4-12-19-16q-15 4-19 16z"
      fill={black}
    />
    :short => <path d="M-18-4q-4-23 18-23t18 23l-4-10h-28z" fill={black}/>
  }
}
