// The list of who hears when, and from whom.
import ../heat
import ../rules/team { Person }
import ../state/board
import ../words

pub view Journey() {
  <section class="panel journey">
    <header><h2>"Who hears when"</h2><small class="muted">"on their own clock"</small></header>
    <ol>
      <Arrival person={board.teller} at={board.news.start} how="has the news"/>
      for step in board.spread.story key step.to {
        how = "from {board.team.people[step.from].name}, {words.means(board.team, step.via)}"
        <Arrival person={board.team.people[step.to]} at={step.at} how={how}/>
      }
      for at, name in board.missed key at {
        <li>
          <span class="dot missed" aria-hidden="true"></span>
          <b class="who">{name}</b>
          <b class="when danger">"never"</b>
          <small class="how">"no link brings it"</small>
        </li>
      }
    </ol>
  </section>
}

view Arrival(person: Person, at: Int, how: Str) {
  live wait = at - board.news.start

  <li>
    <span class="dot heat-{heat.level(@wait)}" aria-hidden="true">
      {words.initial(person.name)}
    </span>
    <b class="who">{person.name}</b>
    <b class="when">"{words.moment(at + person.offset)}{words.whole_weeks(@wait)}"</b>
    <small class="how">{how}</small>
    <small class="delay">{words.delay(@wait)}</small>
  </li>
}
