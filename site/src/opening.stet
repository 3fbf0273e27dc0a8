import widgets/dialog
import ./commands
import ./filing

pub view OpenDialog() {
  var refusal: Text? = none
  var tries = 0

  action open(file: File) {
    skip if running

    @refusal = await filing.open_file(file)
    if @refusal is none { return commands.close_dialog() }

    // A new key replaces the field, so that the same file can be chosen again once it's mended.
    @tries += 1
    Window.focus("level-file")
  }

  <dialog.Dialog aria-label="Open a level" on.close={commands.close_dialog()}>
    <h2>"Open a level"</h2>
    <label>
      "Level file"
      <input
        type="file"
        id="level-file"
        accept=".json"
        key={@tries}
        on.change={for file in event.files { open(file) }}
      />
    </label>
    if @refusal is some(reason) { <p class="alert danger" role="alert">{reason}</p> }
    <footer><button on.click={commands.close_dialog()}>"Cancel"</button></footer>
  </dialog.Dialog>
}
