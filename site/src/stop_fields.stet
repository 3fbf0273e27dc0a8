// The fields that add, alter and remove a stop's changes.
import icons { Icon }
import ./building
import ./level
import ./phrases
import ./plan { DoorState, Plan, StopChange }

pub view StopFields(stop: Int) {
  live offers = offers_in(level.current)

  if @offers.is_empty() {
    <p id="first-field" class="muted" tabindex="-1">
      "Stop {stop + 1} has no doors or sounds to change yet."
    </p>
  } else {
    // Removing a door or a sound renumbers the others, so the choice then starts over.
    <NewChange
      key={(level.current.doors.size, level.current.sounds.size)}
      stop={stop}
      offers={@offers}
    />
  }
  <ul aria-label="Changes at stop {stop + 1}">
    for change in level.current.stops[stop].changes_in_order() key change.subject() {
      <ChangeRow stop={stop} change={change}/>
    }
  </ul>
}

// A change for each door and then each sound, away from how it starts.
fn offers_in(plan: Plan) -> List<StopChange> {
  var offers = List<StopChange>()
  for index, door in plan.doors {
    offers.push(:door(index, if door.is_open() { :closed } else { :open }))
  }

  for index, sound in plan.sounds { offers.push(:sound(index, not sound.is_on)) }
  offers
}

view NewChange(stop: Int, offers: [StopChange]) {
  var draft = offers[0]
  live picked = offers.find_where(offer => offer.subject() == @draft.subject())
    else panic("the draft is always for one of the offers")

  <form on.submit={building.make(:set_stop_change(stop, @draft))}>
    <label>
      "Add a change to"
      <select
        id="first-field"
        aria-description="At stop {stop + 1}"
        value={@picked}
        on.change={@draft = offers[value]}
      >
        for index, offer in offers key index {
          <option value="{index}">{phrases.name_of(level.current, offer.subject())}</option>
        }
      </select>
    </label>
    <label>"Becomes" <StateField change={@draft} on.pick={@draft = value}/></label>
    <button aria-label="Add change">"Add"</button>
  </form>
}

view ChangeRow(stop: Int, change: StopChange) {
  live name = phrases.name_of(level.current, change.subject())

  fn remove() {
    Window.focus("first-field")
    building.make(:remove_stop_change(stop, change.subject()))
  }

  <li>
    <span aria-hidden="true">{@name}</span>
    <StateField
      label="{@name} becomes"
      change={change}
      on.pick={building.make(:set_stop_change(stop, value))}
    />
    <button class="ghost icon" aria-label="Remove the change to {@name}" on.click={remove()}>
      <Icon name={icons.x}/>
    </button>
  </li>
}

view StateField(change: StopChange, on.pick: StopChange, label: Str? = none) {
  live choices = choices_for(change)
  live picked =
    @choices.find_where(choice => choice.0 == change) else panic("the choices have every state")

  <select aria-label={label} value={@picked} on.change={on.pick(@choices[value].0)}>
    for index, choice in @choices key index { <option value="{index}">{choice.1}</option> }
  </select>
}

// Everything that could be done to the same door or sound, with its word.
fn choices_for(change: StopChange) -> List<(StopChange, Text)> {
  match change {
    :door(index, _) => DoorState.all.map(state => (StopChange.door(index, state), Text(state.name)))
    :sound(index, _) =>
      [true, false].map(is_on => (StopChange.sound(index, is_on), Text(phrases.on_or_off(is_on))))
  }
}
