import icons { Icon }
import ./board { Board }
import ./status { StatusLine }
import ./text_view { TextView }

view Page() {
  <div class="app">
    <header class="top">
      <h1><Icon name={icons.ear}/>"Sound Landmarks"</h1>
    </header>
    <main>
      <div class="bench">
        <section class="panel stage" aria-label="Plan">
          <Board/>
          <StatusLine/>
        </section>
      </div>
      <section class="panel reading" aria-label="The plan in words">
        <div class="pages"><TextView/></div>
      </section>
    </main>
  </div>
}
