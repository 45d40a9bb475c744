// The panel for editing one person. Each change takes effect as it's made.
import ../rules/schedule { Offset, Schedule, weekdays }
import ../rules/team { Person }
import ../rules/weekly { hour }
import ../stand_ins
import ../state/board
import ../state/edits
import ../words
import ./editor { Editor }
import ./fields { NameField, ScheduleFields }

const evenings = Schedule { days: weekdays, from: 19 * hour, to: 21 * hour }

// These are the whole hours, and the other offsets that some place keeps for part of the year.
const usual_offsets: List<Int> = List.filled_by(27, n => (n - 12) * hour)
  + [-570, -210, -150, 210, 270, 330, 345, 390, 525, 570, 630, 765, 825]

pub view PersonEditor(at: Size, person: Person) {
  live offsets =
    (usual_offsets.filter(offset => offset != person.offset) + [person.offset]).sorted()

  <Editor label="Person">
    view heading() { {person.name} }
    <div class="pair">
      <NameField
        name={person.name}
        is_stand_in={stand_ins.is_person_stand_in(person.name)}
        on.pick={edits.set_person(at, Person { ..person, name: value }, field: "name")}
      />
      <label>
        "City"
        <input
          maxlength="30"
          value={person.city}
          on.input={edits.set_person(at, Person { ..person, city: value }, field: "city")}
        />
      </label>
    </div>
    <label>
      "Clock"
      <select
        value={person.offset}
        on.change={edits.set_person(at, Person { ..person, offset: value })}
      >
        for offset in @offsets {
          <option value={offset}>{words.utc_offset(offset)}</option>
        }
      </select>
    </label>
    <WorkingWeek
      hours={person.hours}
      on.pick={edits.set_person(at, Person { ..person, hours: value.0 }, field: value.1)}
    />
    <footer class="row">
      <button
        class="small"
        disabled={at == board.source}
        on.click={board.break_news(at, board.start)}
      >
        "Start the news here"
      </button>
      <button
        class="small ghost danger end"
        disabled={board.team.people.size == 1}
        on.click={edits.remove_person(at)}
      >
        "Remove person"
      </button>
    </footer>
  </Editor>
}

view WorkingWeek(hours: List<Schedule>, on.pick: (List<Schedule>, Text?)) {
  <h3>"Working week, on their own clock"</h3>
  for i, block in hours key i {
    label: Text = if i == 0 { "Work" } else { "Extra hours {i}" }
    <ScheduleFields
      label={label}
      block={block}
      on.pick={on.pick((hours[..i] + [value.0] + hours[i + 1..], value.1))}
    />
    if i > 0 {
      <button
        class="link"
        aria-label="Remove extra hours {i}"
        on.click={on.pick((hours[..i] + hours[i + 1..], none))}
      >
        "Remove extra hours"
      </button>
    }
  }
  <button class="link" on.click={on.pick((hours + [evenings], none))}>
    "Add other hours, such as evenings or a half day"
  </button>
  if not hours.any(block => block.days.has(true)) {
    <p class="alert warning">"With no working days, they never hear anything."</p>
  }
}
