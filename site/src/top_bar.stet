import icons { Icon }
import widgets/menus
import ./commands
import ./level

pub view TopBar() {
  <header class="top">
    <h1><Icon name={icons.ear}/>"Sound Landmarks"</h1>
    <p class="muted wide-only">"Find where a player who can't see would get lost."</p>
    <div class="row end">
      <FileMenu/>
      <button
        class="ghost icon"
        aria-label="Undo"
        data-tip="Undo"
        disabled={not level.can_undo}
        on.click={commands.run_on_plan(:undo)}
      >
        <Icon name={icons.undo_2}/>
      </button>
      <button
        class="ghost icon"
        aria-label="Redo"
        data-tip="Redo"
        disabled={not level.can_redo}
        on.click={commands.run_on_plan(:redo)}
      >
        <Icon name={icons.redo_2}/>
      </button>
      <button
        class="ghost icon"
        aria-label="Find a command"
        data-tip="Find a command"
        on.click={commands.run(:open(:palette))}
      >
        <Icon name={icons.search}/>
      </button>
      <button class="ghost" on.click={commands.run(:open(:help))}>
        <Icon name={icons.keyboard}/>"Help"
      </button>
    </div>
  </header>
}

view FileMenu() {
  <menus.Menu class="ghost">
    view label() { "File"<Icon name={icons.chevron_down}/> }
    for command in commands.for_files() key command.label {
      <menus.MenuItem on.click={commands.run_on_plan(command.id)}>{command.label}</menus.MenuItem>
    }
  </menus.Menu>
}
