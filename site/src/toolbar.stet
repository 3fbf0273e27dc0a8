// Buttons for the plan's commands. Each shows its key, and hands the focus back to the plan.
import icons { Icon }
import widgets/menus
import ./commands { Action }
import ./hand
import ./sound { Character }
import ./sound_icon { SoundChip }

pub view Toolbar() {
  <div class="tools" role="group" aria-label="Commands at the cursor">
    // These keep their space during a gesture, or the drawing would shift under a drag.
    <div class.concealed={hand.held is not none}>
      <Tool label="Room" shortcut="R" does={:room}/>
      <Tool label="Door" shortcut="D" does={:door}/>
      <SoundMenu/>
      <Tool label="Route stop" shortcut="T" does={:add_stop}/>
      <Tool label="Grab" shortcut="G" does={:grab}/>
      <Tool label="Resize" shortcut="S" does={:resize}/>
      <Tool label="Remove" shortcut="Delete" does={:remove}/>
    </div>
    if hand.held is not none {
      <div>
        <Tool label="Finish" shortcut="Enter" does={:enter}/>
        <Tool label="Cancel" shortcut="Escape" does={:cancel}/>
      </div>
    }
  </div>
}

view Tool(label: Str, shortcut: Str, does: Action) {
  <button
    class="ghost small"
    aria-label={label}
    aria-keyshortcuts={shortcut}
    on.click={commands.run_on_plan(does)}
  >
    {label}<kbd>{shortcut}</kbd>
  </button>
}

view SoundMenu() {
  <menus.Menu class="ghost small" aria-label="Sound">
    view label() { "Sound"<kbd>"1–8"</kbd><Icon name={icons.chevron_down}/> }
    for character in Character.all {
      <menus.MenuItem
        aria-label="{character.source}, {character.name}"
        aria-keyshortcuts="{Int(character) + 1}"
        on.click={commands.run_on_plan(:add_sound(character))}
      >
        <SoundChip character={character}/>
        {character.source}
        <small class="muted">{character.name}</small>
        <kbd class="end">{Int(character) + 1}</kbd>
      </menus.MenuItem>
    }
  </menus.Menu>
}
