import icons { Icon }
import widgets/shortcuts
import ./board { Board }
import ./commands
import ./level
import ./status { StatusLine }
import ./text_view { TextView }

view Page() {
  var listener = shortcuts.Listener()

  <div
    class="app"
    on.keydown={
      if @listener.press(event, commands.anywhere()) is some(chosen) { commands.run(chosen) }
    }
  >
    <header class="top">
      <h1><Icon name={icons.ear}/>"Sound Landmarks"</h1>
    </header>
    if level.is_unreadable {
      <p class="alert warning" role="alert">
        "The level saved in this browser couldn't be read, so this is the sample."
      </p>
    }
    <main>
      <div class="bench">
        <section class="panel stage" aria-label="Plan">
          <Board/>
          <StatusLine/>
        </section>
      </div>
      <section class="panel reading" aria-label="The plan in words">
        <div class="pages"><TextView/></div>
      </section>
    </main>
  </div>
}
