import widgets/dialog
import ./commands
import ./filing
import ./phrases
import ./plan { Plan }
import ./shelf

pub view OpenDialog() {
  var refusal: Text? = none
  var tries = 0

  action open(file: File) {
    skip if running

    @refusal = await filing.open_file(file)
    if @refusal is none { return commands.close_dialog() }

    // A new key replaces the field, so that the same file can be chosen again once it's mended.
    @tries += 1
    Window.focus("level-file")
  }

  <dialog.Dialog aria-label="Open a level" on.close={commands.close_dialog()}>
    <h2>"Open a level"</h2>
    <label>
      "Level file"
      <input
        type="file"
        id="level-file"
        accept=".json"
        key={@tries}
        on.change={for file in event.files { open(file) }}
      />
    </label>
    if @refusal is some(reason) { <p class="alert danger" role="alert">{reason}</p> }
    <footer><button on.click={commands.close_dialog()}>"Cancel"</button></footer>
  </dialog.Dialog>
}

pub view ReplacedDialog() {
  var refusal: Text? = none

  fn bring_back(level: Plan) {
    @refusal = filing.try_opening(level)
    if @refusal is none { commands.close_dialog() }
  }

  <dialog.Dialog aria-label="Replaced levels" on.close={commands.close_dialog()}>
    <h2>"Replaced levels"</h2>
    if filing.replaced.is_empty() {
      <p>"There are none yet. A level is kept here when another takes its place."</p>
    } else {
      <p>"The last {shelf.most_kept} are kept in this browser, and the newest comes first."</p>
      <ol>
        for index, level in filing.replaced key index {
          <li><button class="link" on.click={bring_back(level)}>{summary(level)}</button></li>
        }
      </ol>
    }
    if @refusal is some(reason) { <p class="alert danger" role="alert">{reason}</p> }
    <footer><button on.click={commands.close_dialog()}>"Cancel"</button></footer>
  </dialog.Dialog>
}

fn summary(level: Plan) -> Text {
  rooms = level.rooms.size.with_noun("room", "rooms")
  "{phrases.level_name(level)}, {rooms} and {level.sounds.size.with_noun("sound", "sounds")}"
}
