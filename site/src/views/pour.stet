// The close-up of a pour, with a scale that shows where to let go.
import ../art/tea_glass { TeaGlass, tea_color }
import ../rules/pouring { foam_from, full_reach, splash_from, thick_from, thin_from }
import ../rules/tea { Round }

// Where the lip of the upper glass is drawn, for a pour from this height.
fn lip_y(height: Int) -> F64 { -66.0 - 1.7 * F64(height) }

pub view PourCloseUp(round: Round, height: Int) {
  live foam = foam_from(height)
  live is_splashing = height >= splash_from

  <div class="close-up" class.perfect={@foam == :thick}>
    <svg class="picture" viewBox="-70 -290 180 298" aria-hidden="true">
      <rect
        x="-70"
        y={lip_y(splash_from)}
        width="180"
        height={lip_y(thick_from) - lip_y(splash_from)}
        fill="#ffc93c"
        opacity="0.35"
      />
      <Scale height={height}/>
      <path
        d="M6 {lip_y(height)}q-6 2-6 20V-30"
        fill="none"
        stroke={tea_color(round)}
        stroke-width="4"
        stroke-linecap="round"
      />
      <TeaGlass round={round} foam={@foam}/>
      if @is_splashing {
        <path
          d="M-8-60q-18-24-28 20M8-60q22-28 34 24M12-56q14-4 18 40"
          fill="none"
          stroke={tea_color(round)}
          stroke-width="4"
          stroke-linecap="round"
          stroke-dasharray="1 10"
        />
      }
      <g transform="translate(6 {lip_y(height)})"><PouringHand round={round}/></g>
    </svg>
    <svg class="flat-scale" viewBox="58 -60 186 26" preserveAspectRatio="none" aria-hidden="true">
      <g transform="rotate(90)"><Scale height={height}/></g>
    </svg>
    <b>
      if @is_splashing { "too high!" } else { "{@foam.label}" }
    </b>
  </div>
}

view Scale(height: Int) {
  <Band from={0} to={thin_from} color="#e5d6b8"/>
  <Band from={thin_from} to={thick_from} color="#f3dc9a"/>
  <Band from={thick_from} to={splash_from} color="#f5ad00"/>
  <Band from={splash_from} to={full_reach} color="#c22f1e"/>
  <path d="M-46 {lip_y(height)}l12-7v14z" fill="#35201a"/>
}

view Band(from: Int, to: Int, color: Literal) {
  <path
    d="M-54 {lip_y(from).to_fixed(1)}V{lip_y(to).to_fixed(1)}"
    stroke={color}
    stroke-width="12"
  />
}

// A hand that tips a glass, whose lip is at the origin.
view PouringHand(round: Round) {
  <g transform="rotate(-8)">
    <path
      d="M58-20q24-2 60 26"
      fill="none"
      stroke="#70432a"
      stroke-width="24"
      stroke-linecap="round"
    />
    <g transform="translate(50 -18) rotate(-90) scale(0.9)"><TeaGlass round={none}/></g>
    <path d="M0 0l46-4v-6l-46-1z" fill={tea_color(round)}/>
    <path
      d="M62-24q-8-16-26-12M62-14q-6 16-24 14"
      fill="none"
      stroke="#70432a"
      stroke-width="10"
      stroke-linecap="round"
    />
  </g>
}
