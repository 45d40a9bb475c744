// The question at the top of the page, and its answer.
import ../rules/weekly { day }
import ../state/board
import ../words
import ./fields { TimeField }

pub view Question() {
  live weekday = words.weekday_of(board.start)

  <section class="question" aria-label="The news">
    <div class="asked">
      <span>"If"</span>
      <select
        aria-label="Who has the news"
        value={board.source}
        on.change={board.break_news(value, board.start)}
      >
        for at, person in board.team.people key at { <option value={at}>{person.name}</option> }
      </select>
      <span>"has news on"</span>
      <select
        aria-label="Day the news breaks"
        value={@weekday}
        on.change={board.break_news(board.source, value * day + board.start % day)}
      >
        for at, name in words.day_names key at { <option value={at}>{name}</option> }
      </select>
      <span>"at"</span>
      <TimeField
        label="Time the news breaks"
        time={board.start % day}
        on.pick={board.break_news(board.source, @weekday * day + value)}
      />
      <span>"local time,"</span>
    </div>
    <p class="answer" role="status"><Answer/></p>
  </section>
}

view Answer() {
  if board.team.people.size == 1 {
    "there’s nobody to tell yet."
  } else if board.missed.size > 3 {
    "it " <strong>"never"</strong> " reaches {board.missed.size} people."
  } else if not board.missed.is_empty() {
    "it " <strong>"never"</strong> " reaches {words.listed(board.missed)}."
  } else if board.wait > 0 and board.spread.story.last() is some(last) {
    hearer = board.team.people[last.to]
    when = words.long_moment(last.at + hearer.offset) + words.whole_weeks(board.wait)
    "everyone knows " <strong>{words.length(board.wait)}</strong> " later. "
    <small>"That’s {when} for {hearer.name}."</small>
  } else {
    "everyone knows " <strong>"at once"</strong> "."
  }
}
