// The fields for a planner's weekly hours and time off.
import editing { Draft }
import icons { Icon }
import time
import ../../share/clock { Weekday }
import ../../share/hours { Hours, TimeOff, WorkWindow }
import ./layout { Field }
import ./zone_field { ZoneField }

// What a new set of hours starts as.
pub fn daytime(id: Int) -> WorkWindow {
  WorkWindow {
    id,
    weekdays: Weekday.all[..],
    from: time.TimeOfDay { hour: 7, minute: 0, second: 0, ms: 0 },
    until: time.TimeOfDay { hour: 22, minute: 0, second: 0, ms: 0 },
  }
}

// A form tells rows apart by these, even rows that were added on another device.
fn new_row_id() -> Int { Random.below(1 << 50) }

pub view HoursFields(edit hours: Draft<Hours>) {
  <ZoneField label="Your time zone" zone={edit @hours.zone}/>
  <fieldset class="rows">
    <legend>"Hours you can work"</legend>
    for i, _ in @hours.windows {
      <WindowFields
        window={edit @hours.windows[i]}
        is_only_one={@hours.windows.size == 1}
        on.remove={_ = @hours.windows.remove(i)}
      />
    }
    <button type="button" class="small" on.click={@hours.windows.add().set(daytime(new_row_id()))}>
      <Icon name={icons.plus}/>"Add hours"
    </button>
  </fieldset>
  <fieldset class="rows">
    <legend>"Time off"</legend>
    for i, _ in @hours.time_off {
      <TimeOffFields off={edit @hours.time_off[i]} on.remove={_ = @hours.time_off.remove(i)}/>
    }
    <button type="button" class="small" on.click={@hours.time_off.add().id.set(new_row_id())}>
      <Icon name={icons.plus}/>"Add time off"
    </button>
  </fieldset>
}

view WindowFields(edit window: Draft<WorkWindow>, is_only_one: Bool, on.remove) {
  <div class="stretch">
    <Field label="From" type="time" value={edit @window.from} required/>
    <Field label="Until" type="time" value={edit @window.until} required/>
    <button
      type="button"
      class="ghost icon"
      aria-label="Remove these hours"
      disabled={is_only_one}
      on.click={on.remove()}
    >
      <Icon name={icons.x}/>
    </button>
    <div class="weekdays" role="group" aria-label="Starting on">
      for day in Weekday.all {
        <label>
          <input type="checkbox" value={day} checked={edit @window.weekdays}/>{day.label}
        </label>
      }
    </div>
    if @window.value() is some(typed) and typed.until <= typed.from {
      <small class="muted">
        "These hours start on the days that are ticked, and end the next day."
      </small>
    }
  </div>
}

view TimeOffFields(edit off: Draft<TimeOff>, on.remove) {
  <div class="stretch">
    <Field label="First day off" type="date" value={edit @off.first} required/>
    <Field label="Last day off" type="date" value={edit @off.last} required/>
    <button
      type="button"
      class="ghost icon"
      aria-label="Remove this time off"
      on.click={on.remove()}
    >
      <Icon name={icons.x}/>
    </button>
  </div>
}
