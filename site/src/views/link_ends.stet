// How a link's two people are named on the screen.
import ../rules/team { Link, Team }
import ../words

// In plain text, two names that run from right to left would change places around the arrow.
pub view LinkEnds(team: Team, link: Link) {
  <span class="link-ends">
    <bdi>{team.people[link.from].name}</bdi>
    " "
    <span>{words.arrow(link)}</span>
    " "
    <bdi>{team.people[link.to].name}</bdi>
  </span>
}
