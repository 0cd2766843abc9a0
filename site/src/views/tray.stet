// The tray of four glasses. A full one can be picked up, and a used one rinsed.
import ../art/tea_glass { Basin, Dregs, MissingGlass, TeaGlass }
import ../dragging
import ../hand
import ../hosting
import ../planning
import ../presses
import ../rules/glass { Glass }
import ../rules/tea_set { GlassIndex }

pub view Tray() {
  <div class="tray" role="group" aria-label="The tray" inert={planning.is_open}>
    for index, glass in hosting.tea_set.glasses key index {
      <TrayPlace index={index} glass={glass}/>
    }
  </div>
}

view TrayPlace(index: GlassIndex, glass: Glass) {
  live is_picked = hand.held == :glass(index)
  live is_idle = glass.state is not :used | :full(_, _)

  <div
    class="place"
    draggable={if glass.tea() is none { "false" } else { "true" }}
    on.dragstart={dragging.start(:glass(index))}
  >
    if @is_picked { <WaysToEmpty index={index} glass={glass}/> }
    <button
      class="plain glass"
      class.used={glass.state is :used}
      class.picked={@is_picked}
      class.idle={@is_idle}
      aria-label="Glass {index + 1}"
      aria-describedby="glass-{index}"
      on.click={presses.press_glass(index)}
    >
      <GlassPicture glass={glass}/>
      <span class="caption" id="glass-{index}"><Caption glass={glass}/></span>
    </button>
  </div>
}

// If its pot has moved on, "Pour back" is dimmed, but can still be pressed to see why.
view WaysToEmpty(index: GlassIndex, glass: Glass) {
  <div class="ways-to-empty">
    <button
      class="small"
      class.refused={glass.source() is none}
      on.click={hosting.attempt(:chore(:pour_back(index)))}
    >
      "Pour back"
    </button>
    <button class="small" on.click={hosting.attempt(:chore(:rinse(index)))}>"Pour away"</button>
  </div>
}

view GlassPicture(glass: Glass) {
  <svg viewBox="-36 -62 72 66" aria-hidden="true">
    match glass.state {
      :clean => <TeaGlass round={none}/>
      :full(tea, _) => <TeaGlass round={tea.round} foam={tea.foam} is_numbered={true}/>
      :with_guest(_) => <MissingGlass/>
      :used => <Dregs/>
      :rinsing(_) => <Basin/>
    }
  </svg>
}

view Caption(glass: Glass) {
  match glass.state {
    :clean => <b>"Clean"</b>
    :full(tea, _) => {
      <b>"{tea.round.label} "</b>
      <small>
        if tea.is_stewed { <span class="stewed">"stewed "</span> }
        "{tea.foam.label}, hot {tea.hot_for} min"
      </small>
    }
    :with_guest(_) => <b>"With a guest"</b>
    :used => <b>"Rinse"</b>
    :rinsing(_) => <b>"Rinsing…"</b>
  }
}
