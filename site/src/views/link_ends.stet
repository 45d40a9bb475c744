// How a link's two people are named on the screen.
import ../rules/team { Link, Team }
import ../words

pub view LinkEnds(team: Team, link: Link) {
  <span class="link-ends">
    <span>{team.people[link.from].name}</span>
    " "
    <span>{words.arrow(link)}</span>
    " "
    <span>{team.people[link.to].name}</span>
  </span>
}
