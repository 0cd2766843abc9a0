// A small tea glass, 40 wide and 56 high, standing on the origin.
import ../rules/tea { Foam, Round }

// The tea gets paler as the leaves tire.
pub table tea_color(round: Round) -> Literal {
  :first  => "#5b2410"
  :second => "#b4561a"
  :third  => "#e8a521"
}

table foam_depth(foam: Foam) -> Int {
  :flat  => 2
  :thin  => 9
  :thick => 20
}

pub view TeaGlass(round: Round?, foam: Foam = :thick) {
  <path
    d="M-20-56h40l-4 52q0 4-4 4h-24q-4 0-4-4z"
    fill="#e4f3f6"
    fill-opacity="0.75"
    stroke="#6d8791"
    stroke-width="1.6"
    stroke-linejoin="round"
  />
  if round is some(poured) {
    <rect
      class="foam"
      x="-16"
      y={-32 - foam_depth(foam)}
      width="32"
      height={foam_depth(foam) + 4}
      rx="3"
      fill="#fdecc4"
      stroke="#dfbd7d"
    />
    <path class="tea" d="M-16.5-32h33l-2 26h-29z" fill={tea_color(poured)}/>
  }
  <path d="M-13-48l2.5 36" stroke="white" stroke-width="2.5" stroke-linecap="round" opacity="0.55"/>
}
