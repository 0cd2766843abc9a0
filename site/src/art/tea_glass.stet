// A small tea glass, 40 wide and 56 high, standing on the origin.
import ../rules/tea { Foam, Round }

const outline = "M-20-56h40l-4 52q0 4-4 4h-24q-4 0-4-4z"

// The tea gets paler as the leaves tire.
pub table tea_color(round: Round) -> Literal {
  :first  => "#5b2410"
  :second => "#b4561a"
  :third  => "#e8a521"
}

table foam_depth(foam: Foam) -> Int {
  :flat  => 2
  :thin  => 9
  :thick => 20
}

pub view TeaGlass(round: Round?, foam: Foam = :thick, is_numbered: Bool = false) {
  <path
    d={outline}
    fill="#e4f3f6"
    fill-opacity="0.75"
    stroke="#6d8791"
    stroke-width="1.6"
    stroke-linejoin="round"
  />
  if round is some(poured) {
    <rect
      class="foam"
      x="-16"
      y={-32 - foam_depth(foam)}
      width="32"
      height={foam_depth(foam) + 4}
      rx="3"
      fill="#fdecc4"
      stroke="#dfbd7d"
    />
    <path class="tea" d="M-16.5-32h33l-2 26h-29z" fill={tea_color(poured)}/>
    if is_numbered {
      <text
        y="-10"
        text-anchor="middle"
        font-size="24"
        font-weight="bold"
        fill={if poured == :third { "#35201a" } else { "white" }}
      >
        "{poured.number}"
      </text>
    }
  }
  <path d="M-13-48l2.5 36" stroke="white" stroke-width="2.5" stroke-linecap="round" opacity="0.55"/>
}

pub view MissingGlass() {
  <path d={outline} fill="none" stroke="#e4f3f6" stroke-dasharray="3 4" opacity="0.6"/>
}

pub view Dregs() {
  <TeaGlass round={none}/>
  <path
    d="M-17-46q9 7 17 1t17 2l-1 14q-6 8-11-1q-4 14-10 2q-6 4-11-1z"
    fill="#c59a5a"
    opacity="0.75"
  />
  <path d="M-15-11q16-4 30 1l-1 5h-28z" fill="#6b3a1a"/>
}

pub view Basin() {
  <g transform="translate(-8 -8) rotate(28) scale(0.8)"><TeaGlass round={none}/></g>
  <path d="M-31-24q8-9 16 0q8-9 15 0q8-9 16 0q8-9 15 0z" fill="#9fe0f5"/>
  <path d="M-34-24h68l-9 24h-50z" fill="#f08a2c"/>
  <path d="M-34-24h68M-22-12h44" stroke="#ffd23f" stroke-width="4" stroke-linecap="round"/>
  <g fill="none" stroke="#c9f0ff" stroke-width="1.5">
    <circle cx="-22" cy="-38" r="4"/>
    <circle cx="-13" cy="-51" r="2.5"/>
  </g>
}
