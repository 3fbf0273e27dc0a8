// The panel beside the drawing, with the verdict, the text view and the walkthrough.
import icons { Icon }
import widgets/tabs
import ./commands
import ./phrases
import ./profile { Profile }
import ./scene
import ./speaker
import ./text_view { TextView }
import ./walkthrough { WalkButtons, Walkthrough }

table Reading | label: Str {
  text_view   | "Text view"
  walkthrough | "Walkthrough"
}

pub view ReadingPanel() {
  var chosen = Reading.text_view

  <section class="panel reading" aria-label="The plan in words">
    <div class="verdict">
      <Verdict/>
      if not scene.shown.heard.is_empty() { <Profile/> }
      <div class="row"><WalkButtons/><ListenButton/></div>
    </div>
    <tabs.Tabs
      id="reading"
      aria-label="Views"
      items={Reading.all}
      selected={@chosen}
      on.select={@chosen = value}
    >
      view label(tab) { {tab.label} }
    </tabs.Tabs>
    <tabs.Panel id="reading" class="pages" key={@chosen}>
      match @chosen {
        :text_view => <TextView/>
        :walkthrough => <Walkthrough/>
      }
    </tabs.Panel>
  </section>
}

view ListenButton() {
  <button
    class="small end"
    aria-pressed={speaker.is_on}
    data-tip="Play what's heard at the cursor"
    data-tip-keys="L"
    on.click={commands.run_on_plan(:listen)}
  >
    <Icon name={if speaker.is_on { icons.volume_2 } else { icons.headphones }}/>"Listen"
  </button>
}

view Verdict() {
  live steps = scene.shown.route.steps.size

  <hgroup>
    <h2>{phrases.level_name(scene.shown.plan)}</h2>
    <p>
      if @steps == 0 {
        "No route yet"
      } else {
        "A sound to steer by at {scene.shown.guided_steps()} of {@steps.with_noun("step", "steps")}"
      }
    </p>
  </hgroup>
}
