// The picture of the three pots, which move onto the burners to brew.
import ../art/kitchen { CharcoalBurner, Teapot, burner_height, enamel_of }
import ../hosting
import ../rules/pot { Burner, Pot }
import ../rules/tea_set { PotIndex }

const mat_y = 136

fn resting_x(index: PotIndex) -> Int { 130 + 260 * index }

fn burner_x(burner: Burner) -> Int {
  if burner == :left { 260 } else { 520 }
}

fn position(index: PotIndex, pot: Pot) -> (Int, Int) {
  burner = pot.burner() else return (resting_x(index), mat_y)
  (burner_x(burner), mat_y - burner_height)
}

pub view Stove() {
  <svg class="stove" viewBox="0 0 780 146" aria-hidden="true">
    for burner in Burner.all {
      <g transform="translate({burner_x(burner)} {mat_y})">
        <CharcoalBurner is_lit={hosting.tea_set.pots.any(pot => pot.burner() == burner)}/>
      </g>
    }
    for index, pot in hosting.tea_set.pots key index {
      (x, y) = position(index, pot)
      enamel = enamel_of(index)
      <ellipse cx={resting_x(index)} cy={mat_y} rx="46" ry="7" fill={enamel.color} opacity="0.45"/>
      <g class="teapot teapot-{enamel.name}" style.translate="{x}px {y}px">
        <g class.rattling={pot.has_boiled()}>
          <Teapot color={enamel.color} is_steaming={pot.has_boiled() or pot.glasses_left() > 0}/>
        </g>
      </g>
    }
  </svg>
}
