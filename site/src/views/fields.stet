// The fields that the editors share.
import ../rules/schedule { Schedule, TimeOfDay }
import ../rules/team { Kind }
import ../state/keys
import ../words
import ./kind_icon { KindIcon }

// The field may be blank while it's being typed in, but a person or a group keeps its name. A
// stand-in name makes way as soon as the field has the focus.
pub view NameField(name: Str, is_stand_in: Bool, on.pick: Text) {
  var draft: Text? = none

  <label>
    "Name"
    <input
      id="name-field"
      maxlength="30"
      autocomplete="off"
      value={@draft else name}
      on.input={
        @draft = value
        if not value.is_blank() { on.pick(value.trim()) }
      }
      placeholder={name}
      on.focus={if is_stand_in { @draft = "" }}
      on.blur={@draft = none}
    />
  </label>
}

// The caller names each kind, since a link's note is a group's channel.
pub view KindField(label: Str, chosen: Kind, name: view(Kind), on.pick: Kind) {
  <div class="segmented" role="group" aria-label={label}>
    for kind in Kind.all {
      <button aria-pressed={kind == chosen} on.click={on.pick(kind)}>
        <KindIcon kind={kind}/>name(kind)
      </button>
    }
  </div>
}

// Reports each whole time that's entered. One that's half typed stays until the person leaves it.
pub view TimeField(label: Str, time: TimeOfDay, on.pick: TimeOfDay) {
  var draft: Text? = none

  <input
    type="time"
    aria-label={label}
    value={@draft else words.clock(time)}
    on.input={
      @draft = none
      if words.read_clock(value) is some(entered) { on.pick(entered) } else { @draft = value }
    }
    on.keydown={keys.press_in_time_field(event)}
    on.blur={@draft = none}
  />
}

// A time passes through others as it's typed, so it comes with its field's name, to be undone as
// one.
pub view ScheduleFields(label: Str, block: Schedule, on.pick: (Schedule, Text?)) {
  fn toggle(weekday: Int) {
    var days = block.days
    days[weekday] = not days[weekday]
    on.pick((Schedule { ..block, days }, none))
  }

  <div class="schedule" role="group" aria-label={label}>
    <div class="days">
      for weekday, name in words.day_names key weekday {
        <button
          aria-label="{label} on {name}"
          aria-pressed={block.days[weekday]}
          on.click={toggle(weekday)}
        >
          {name.first_bytes(2)}
        </button>
      }
    </div>
    <div class="times">
      <TimeField
        label="{label} from"
        time={block.from}
        on.pick={on.pick((Schedule { ..block, from: value }, "{label} from"))}
      />
      "to"
      <TimeField
        label="{label} until"
        time={block.to}
        on.pick={on.pick((Schedule { ..block, to: value }, "{label} until"))}
      />
    </div>
    if block.to <= block.from { <small class="muted">"This ends on the next day."</small> }
  </div>
}
