// The fields for whatever is under the cursor. Each change takes effect at once.
import widgets/range_slider
import ./building
import ./choice
import ./cursor
import ./hand
import ./level
import ./phrases
import ./plan { DoorState }
import ./sound { Character, Pitch, Role, Sound }
import ./stop_fields { StopFields }
import ./walk

pub view Inspector() {
  <section
    class="panel inspector"
    aria-label="Details"
    on.focusin={walk.pause()}
    on.keydown.escape={cursor.focus_plan()}
  >
    if hand.held is not none {
      <h2>"Preview"</h2>
      <p class="muted">"The drawing and the warnings show what you'll get if you finish here."</p>
    } else {
      match choice.subject {
        some(:sound(index)) => <SoundFields
          key={level.tags.tag(:sound(index))}
          index={index}
          shown={level.current.sounds[index]}
        />
        some(:door(index)) => <DoorFields index={index} state={level.current.doors[index].state}/>
        some(:stop(index)) => {
          <Title text="Changes at stop {index + 1}"/>
          <StopFields key={level.tags.tag(:stop(index))} stop={index}/>
        }
        some(:room(index)) => {
          <Title text="This room"/>
          <NameField
            key={level.tags.tag(:room(index))}
            name={level.current.rooms[index].name}
            on.rename={building.make(:rename_room(index, value), field: "room {index}")}
          />
          <p class="muted">
            "Move onto a sound to change its loudness, pitch and character. "
            <kbd>"O"</kbd>
            " goes to the next one."
          </p>
        }
        none => {
          <Title text="This level"/>
          <NameField
            name={level.current.name}
            on.rename={building.make(:rename_level(value), field: "level")}
          />
        }
      }
    }
  </section>
}

view Title(text: Str) {
  <header>
    <h2>{text}</h2>
    <small class="muted wide-only"><kbd>"Enter"</kbd> " edits, " <kbd>"Esc"</kbd> " returns"</small>
  </header>
}

// The browser's undo replays a field's typing on whatever text is there by then. So each thing has
// a field of its own, which is replaced whenever the name changes by any other means.
view NameField(name: Str, on.rename: Text) {
  var typed: Text = name
  var replacements = 0

  task follow {
    restart on name

    if name == @typed { return }
    had_focus = Window.find("#first-field", "id").any(found => found.1)
    @typed = name
    @replacements += 1
    if had_focus { Window.focus("first-field") }
  }

  fn rename(text: Str) {
    @typed = text
    on.rename(text)
  }

  <label>
    "Name"
    <input
      key={@replacements}
      id="first-field"
      maxlength="40"
      autocomplete="off"
      value={name}
      on.input={rename(value)}
      on.keydown.enter={cursor.focus_plan()}
    />
  </label>
}

view DoorFields(index: Int, state: DoorState) {
  fn toggle(wanted: DoorState) {
    building.make(:set_door(index, if state == wanted { :closed } else { wanted }))
  }

  <Title text="This door"/>
  <div class="row" role="group" aria-label="At the start">
    <label>
      <input
        id="first-field"
        type="checkbox"
        role="switch"
        checked={state == :open}
        on.change={toggle(:open)}
      />
      "Open"
    </label>
    <label>
      <input type="checkbox" role="switch" checked={state == :locked} on.change={toggle(:locked)}/>
      "Locked"
    </label>
    <small class="muted" aria-hidden="true">"at the start"</small>
  </div>
  <p class="muted">
    "A closed door lets low sounds through better than high ones. Press "
    <kbd>"3"</kbd>
    " on the plan to make it hum."
  </p>
}

view SoundFields(index: Int, shown: Sound) {
  fn update(field: Str, changed: Sound) {
    building.make(:set_sound(index, changed), field: "{field} {index}")
  }

  <Title text="This sound"/>
  <div class="fields">
    <NameField name={shown.name} on.rename={update("name", Sound { ..shown, name: value })}/>
    <label>
      "Character"
      <select
        value={shown.character}
        on.change={update("character", Sound { ..shown, character: value })}
      >
        for character in Character.all { <option value={character.name}>{character.name}</option> }
      </select>
    </label>
    <label>
      "Role"
      <select value={shown.role} on.change={update("role", Sound { ..shown, role: value })}>
        for role in Role.all { <option value={role.name}>{role.name}</option> }
      </select>
    </label>
  </div>
  <div class="fields sliders">
    <div>
      <span>"Loudness " <small>"{shown.loudness} dB"</small></span>
      <input
        type="range"
        aria-label="Loudness"
        min={sound.softest}
        max={sound.loudest}
        value={shown.loudness}
        on.input={update("loudness", Sound { ..shown, loudness: value })}
      />
    </div>
    <PitchField pitch={shown.pitch} on.pick={update("pitch", Sound { ..shown, pitch: value })}/>
  </div>
  <div class="row switches">
    <label>
      <input
        type="checkbox"
        role="switch"
        checked={shown.is_on}
        on.change={building.make(:toggle_sound(index))}
      />
      "On at the start"
    </label>
    <label>
      <input
        type="checkbox"
        role="switch"
        checked={shown.ducks_others}
        on.change={building.make(:toggle_ducking(index))}
      />
      "Ducks the others"
    </label>
  </div>
}

view PitchField(pitch: Pitch, on.pick: Pitch) {
  var range = range_slider.Range { low: pitch.low, high: pitch.high }

  // The slider needs a var of its own, which has to follow an undo.
  task follow {
    restart on pitch

    @range = range_slider.Range { low: pitch.low, high: pitch.high }
  }

  <div on.input={on.pick(Pitch { low: @range.low, high: @range.high })}>
    <span>"Pitch " <small>{phrases.pitch_range(pitch)}</small></span>
    <range_slider.Slider
      aria-label="Pitch range"
      low_label="Lowest pitch"
      high_label="Highest pitch"
      max={7}
      value={edit @range}
    />
  </div>
}
