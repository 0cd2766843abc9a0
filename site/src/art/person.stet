// A neighbor, about 100 wide, with their feet on the origin. A bench's seat is at y = -46.
import ../rules/neighbors { Neighbor }
import ../rules/tea { Round }
import ./head { Head, Mood }
import ./looks { Look, look_of }
import ./tea_glass { TeaGlass }

pub view Person(
  who: Neighbor,
  mood: Mood,
  is_standing: Bool = false,
  gaze: Int = 0,
  glass: Round? = none,
) {
  live look = look_of(who)

  <ellipse rx="40" ry="5" fill="#5b2d1c" opacity="0.2"/>
  <path d="M-11-4h-10M11-4h10" stroke={@look.skin} stroke-width="9" stroke-linecap="round"/>
  <Legs look={@look} is_standing={is_standing}/>
  <g transform="translate(0 {if is_standing { -22 } else { 0 }})">
    <Torso look={@look}/>
    // The delay keeps a row of guests from nodding in unison.
    <g transform="translate(0 -134)">
      <g class="head" style.animation-delay="{Int(who) * -430}ms">
        <Head look={@look} mood={mood} gaze={gaze}/>
      </g>
    </g>
    <Arms skin={@look.skin} gaze={gaze} glass={glass}/>
  </g>
}

view Legs(look: Look, is_standing: Bool) {
  if look.garment == :shirt {
    <path
      d={if is_standing { "M-14-72v54M14-72v54" } else { "M-8-52l-13 6l6 28M8-52l13 6l-6 28" }}
      fill="none"
      stroke="#3a3545"
      stroke-width="23"
      stroke-linecap="round"
      stroke-linejoin="round"
    />
  } else {
    robe = if is_standing {
      "M-31-76l-2 68q33 5 66 0l-2-68z"
    } else {
      "M-31-58q-13 8-8 22l7 28q32 5 64 0l7-28q5-14-8-22z"
    }
    <path d={robe} fill={look.cloth}/>
    <path d={robe} opacity="0.1"/>
    <path
      d="M-31-16q31 5 62 0"
      fill="none"
      stroke={look.trim}
      stroke-width="4"
      stroke-dasharray="5 3"
    />
    if look.garment == :wax_print {
      <Rosettes color={look.trim} centers={[(-21, -36), (0, -32), (21, -36)]}/>
    }
  }
}

view Torso(look: Look) {
  <path
    d={
      if look.garment == :shirt {
        "M-10-112q-24 2-28 16l-4 18l14 3v26q28 6 56 0v-26l14-3l-4-18q-4-14-28-16z"
      } else {
        "M-10-112q-24 2-29 16l-8 28l15 4v15q32 8 64 0v-15l15-4l-8-28q-5-14-29-16z"
      }
    }
    fill={look.cloth}
  />
  <g fill="none" stroke={look.trim} stroke-width="2.5">
    match look.garment {
      :wax_print => <Rosettes
        color={look.trim}
        centers={[(-23, -96), (23, -96), (0, -88), (-18, -72), (18, -72)]}
      />
      :stripes => <path d="M-24-107v59M-12-110v64M0-104v59M12-110v64M24-107v59"/>
      :embroidered => <path d="M-15-110q0 16 15 26q15-10 15-26M0-84l7 8l-7 8l-7-8z"/>
      :shirt => <path d="M-28-90l28 9l28-9" stroke-width="7"/>
    }
  </g>
  <path d="M-8-120v9q8 13 16 0v-9z" fill={look.skin}/>
}

view Rosettes(color: Literal, centers: [(Int, Int)]) {
  for i, (x, y) in centers key i {
    <circle
      cx={x}
      cy={y}
      r="6.5"
      fill="none"
      stroke={color}
      stroke-width="2.5"
      stroke-dasharray="3 2.1"
    />
    <circle cx={x} cy={y} r="2.5" fill={color} stroke="none"/>
  }
}

// A guest who's talking opens a hand toward whoever they're looking at.
view Arms(skin: Literal, gaze: Int, glass: Round?) {
  <g fill="none" stroke={skin} stroke-width="10" stroke-linecap="round" stroke-linejoin="round">
    <path d={if gaze < 0 { "M-34-74q-2 12-9 6l-7-16" } else { "M-36-72q2 16 25 19" }}/>
    if glass is none {
      <path d={if gaze > 0 { "M34-74q2 12 9 6l7-16" } else { "M36-72q-2 16-25 19" }}/>
    }
  </g>
  if glass is some(round) {
    <g class="raised-arm">
      <path
        d="M36-70q-8-4-13-24"
        fill="none"
        stroke={skin}
        stroke-width="10"
        stroke-linecap="round"
      />
      <g transform="translate(18 -92) scale(0.4)"><TeaGlass round={round}/></g>
    </g>
  }
}
