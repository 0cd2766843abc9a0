// What each neighbor looks like.
import ../rules/neighbors { Neighbor }

pub type Hair = headwrap | scarf | braids | bun | locs | short | kufi | cap | beanie
pub type Garment = wax_print | stripes | embroidered | shirt
pub type Extra = earrings | glasses | beard | white_beard

pub data Look {
  skin: Literal,
  hair: Hair,
  garment: Garment,
  cloth: Literal,
  trim: Literal,
  extras: List<Extra>,
}

const deep: Literal = "#5a3522"
const warm: Literal = "#70432a"
const bronze: Literal = "#875334"

pub fn look_of(who: Neighbor) -> Look {
  match who {
    :awa => look(warm, :headwrap, :wax_print, "#1b9a8f", "#ffd23f", [:earrings])
    :moussa => look(deep, :cap, :shirt, "#ffcf33", "#2b2b33", [:beard])
    :fatou => look(bronze, :headwrap, :wax_print, "#c9307c", "#ffe3a1", [:earrings])
    :ibou => look(warm, :short, :shirt, "#fdfaf0", "#178a4c", [])
    :khady => look(warm, :scarf, :embroidered, "#8fc9e8", "#fdfaf0", [:glasses])
    :lamine => look(deep, :beanie, :stripes, "#2456a6", "#f0f4fa", [:beard])
    :ndeye => look(bronze, :braids, :wax_print, "#ffd23f", "#c4302b", [:earrings])
    :ousmane => look(deep, :kufi, :embroidered, "#f8f4ea", "#b8322a", [:glasses, :white_beard])
    :coumba => look(deep, :headwrap, :stripes, "#2f8f46", "#ffe98a", [:earrings])
    :modou => look(warm, :beanie, :shirt, "#35517f", "#f08a2c", [])
    :aida => look(warm, :bun, :stripes, "#b62439", "#ffd9c2", [:earrings, :glasses])
    :pape => look(deep, :locs, :wax_print, "#27305f", "#7fd6c2", [:beard])
    :binta => look(warm, :headwrap, :embroidered, "#6f3fa5", "#f7cd5c", [:earrings, :glasses])
    :cheikh => look(bronze, :kufi, :embroidered, "#5c7a35", "#f8efd2", [:beard])
    :yacine => look(deep, :braids, :shirt, "#45c4d9", "#1d3f73", [:earrings])
  }
}

fn look(
  skin: Literal,
  hair: Hair,
  garment: Garment,
  cloth: Literal,
  trim: Literal,
  take extras: List<Extra>,
) -> Look {
  Look { skin, hair, garment, cloth, trim, extras }
}
