// Three Glasses Each, a game about hosting an afternoon's attaya in a Dakar courtyard.
import widgets/toasts
import widgets/tooltips
import ./hosting
import ./views/courtyard { Courtyard }
import ./views/ending { Ending }
import ./views/mat { Mat }
import ./views/top_bar { TopBar }
import ./views/welcome { Welcome }

view Page() {
  <main class="light" on.keydown.escape={hosting.put_down()}>
    if hosting.day is some(day) and hosting.afternoon.is_over() {
      <Ending day={day}/>
    } else if hosting.day is some(day) {
      <div class="game">
        <TopBar day={day}/>
        <Courtyard/>
        <Mat/>
      </div>
    } else {
      <Welcome/>
    }
    <toasts.ToastList/>
    <tooltips.Tooltips/>
  </main>
}
