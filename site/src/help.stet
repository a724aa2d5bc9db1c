import icons { Icon }
import widgets/dialog
import widgets/shortcuts
import ./hand
import ./keys

pub view HelpButton() {
  var is_open = false

  fn open() {
    // The dialog would keep the page from hearing that Space was let go.
    hand.interrupt()
    @is_open = true
  }

  <button on.click={open()}><Icon name={icons.book_open}/>"How to play"</button>
  if @is_open { <Help on.close={@is_open = false}/> }
}

view Help(on.close) {
  <dialog.Dialog class="help" aria-label="How to play" on.close={on.close()}>
    <header>
      <h2>"How to play"</h2>
      <button on.click={on.close()}>"Close"</button>
    </header>
    <p>
      <strong>"Bow. "</strong>
      "Press and hold the rim. Sand leaps from wherever the plate shakes, and gathers on the still "
      "lines, which are shown in blue. Each of the rim’s ten stretches sings its own figure."
    </p>
    <p>
      <strong>"Herd. "</strong>
      "Grains run to the nearest line, so go from figure to figure to bunch them on a footprint. "
      "Lift the bow when there’s enough, and the building rises. Sand that goes over the rim is lost."
    </p>
    <p>
      <strong>"Bend. "</strong>
      "Every building weighs on the plate and warps every figure, so the order matters. "
      "Drag a clamp to the rim to change the figures again, and drag it off to change them back."
    </p>
    <p>
      <strong>"Try. "</strong>
      "Press Try beside a building, and pink dashes show where the lines would lie if it stood. "
      "A footprint that they alone cross is lit, and comes in reach. It’s only a look."
    </p>
    <p>
      <strong>"Hold. "</strong>
      "Press Hold, and a building won’t rise, however much sand it has. "
      "Press it again to release the building, which rises at once if it has enough."
    </p>
    <p><strong>"Keys. "</strong>"Hold " <shortcuts.KeyCaps keys="space"/> " to bow."</p>
    <shortcuts.Sheet commands={keys.commands}/>
  </dialog.Dialog>
}
