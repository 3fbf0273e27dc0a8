import widgets/shortcuts
import widgets/tooltips
import ./help { Dialogs }
import ./toolbar { Toolbar }
import ./top_bar { TopBar }
import ./board { Board }
import ./commands
import ./inspector { Inspector }
import ./ears { Ears }
import ./level
import ./status { StatusLine }
import ./reading { ReadingPanel }

view Page() {
  var listener = shortcuts.Listener()

  <div
    class="app"
    on.keydown={
      if @listener.press(event, commands.anywhere()) is some(chosen) { commands.run(chosen) }
    }
  >
    <TopBar/>
    if level.is_unreadable {
      <p class="alert warning" role="alert">
        "The level saved in this browser couldn't be read, so this is the sample."
      </p>
    }
    <main>
      <div class="bench">
        <section class="panel stage" aria-label="Plan">
          <Toolbar/>
          <Board/>
          <StatusLine/>
        </section>
        <div class="under"><Inspector/><Ears/></div>
      </div>
      <ReadingPanel/>
    </main>
    <Dialogs/>
    <tooltips.Tooltips/>
  </div>
}
