import widgets/shortcuts
import widgets/tooltips
import ./board { Board }
import ./commands
import ./ears { Ears }
import ./headphones { Headphones, WebAudio }
import ./help { Help }
import ./inspector { Inspector }
import ./level
import ./opening { OpenDialog, ReplacedDialog }
import ./pointer
import ./reading { ReadingPanel }
import ./status { StatusLine }
import ./toolbar { Toolbar }
import ./top_bar { TopBar }

with Headphones = WebAudio {}

view Page() {
  var listener = shortcuts.Listener()

  <div
    class="app"
    style.min-height="calc(100dvh + {pointer.scrolled}px)"
    on.keydown={
      if @listener.press(event, commands.anywhere()) is some(chosen) { commands.run(chosen) }
    }
  >
    <TopBar/>
    if level.is_unreadable {
      <p class="alert warning" role="alert">
        "The level saved in this browser couldn't be read, so this is the sample."
      </p>
    }
    <main>
      <div class="bench">
        <section class="panel stage" aria-label="Plan">
          <Toolbar/>
          <Board/>
          <StatusLine/>
        </section>
        <div class="under"><Inspector/><Ears/></div>
      </div>
      <ReadingPanel/>
    </main>
    <Dialogs/>
    <tooltips.Tooltips/>
  </div>
}

view Dialogs() {
  match commands.open_dialog {
    some(:help) => <Help/>
    some(:palette) => <shortcuts.Palette
      commands={commands.listed()}
      on.run={commands.run_on_plan(value)}
      on.close={commands.close_dialog()}
    />
    some(:file) => <OpenDialog/>
    some(:replaced) => <ReplacedDialog/>
    none => {}
  }
}
