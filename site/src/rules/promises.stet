// What the page promises its users, proved of the search in spread.stet.
import ./advice { Suggestion }
import ./briefing { Briefing, News, Via, could_happen, is_allowed, knows }
import ./group { Group, Role }
import ./network { Network, stays_open }
import ./spread { Spread, ends_at, has_heard, is_not_missed }
import ./strip { Strip, route_closes, strips_of }
import ./weekly { week }
import ./lemmas {
  change_covers_both, follows_start, group_covers_links, is_no_slower, keeps_up, links_cover_group,
  reads_right, same_route,
}
import ./team { Kind, Link, Person, Team }

spec fn kind_of(team: Team, via: Via) -> Kind {
  match via {
    :link(at) => team.links[at].kind
    :group(at) => team.groups[at].kind
  }
}

// Nobody is briefed outside their own hours, and nobody gives live news outside theirs.
pub proof fn hours_are_kept(team: Team, news: News) {
  require news.source < team.people.size
  claim every step in Spread(Network(team), news).story {
    team.people[step.to].is_working(step.at)
      and (kind_of(team, step.via) == :note or team.people[step.from].is_working(step.at))
  }
}

// A group passes news only from a member who may speak, and only to another member.
pub proof fn listeners_tell_nobody(team: Team, news: News) {
  require news.source < team.people.size
  claim every step in Spread(Network(team), news).story {
    if step.via is :group(at) {
      team.groups[at].members.get(step.from) == :speaks and team.groups[at].members.has(step.to)
    }
  }
}

// Nobody hears news before it breaks.
pub proof fn nobody_hears_too_soon(team: Team, news: News, person: Size, time: Int) {
  require news.source < team.people.size
  claim if has_heard(Spread(Network(team), news).heard, person, time) { news.start <= time }

  follows_start(team, news, Spread(Network(team), news).story)
}

// However else the news could have gone round, it wouldn't have reached anyone a minute sooner.
pub proof fn nothing_is_sooner(team: Team, news: News, story: [Briefing], person: Size, time: Int) {
  require news.source < team.people.size
  require could_happen(team, news, story) and knows(news, story, person, time)
  claim has_heard(Spread(Network(team), news).heard, person, time)

  follows_start(team, news, story)
  keeps_up(team, news, news.start, Spread(Network(team), news).heard, story)
}

// The wait in the page's answer lasts until the last person hears, and no longer.
pub proof fn the_wait_is_for_everyone(team: Team, news: News) {
  require news.source < team.people.size
  claim ends_at(
    Spread(Network(team), news).heard,
    news.start + Spread(Network(team), news).wait(news),
  )
}

// Whoever had heard by some time still has once a link is added.
pub proof fn a_link_never_delays(team: Team, link: Link, news: News, person: Size, time: Int) {
  require news.source < team.people.size and link.fits(team.people.size)
  require has_heard(Spread(Network(team), news).heard, person, time)
  claim has_heard(Spread(Network(team.with_link(link)), news).heard, person, time)

  larger = team.with_link(link)
  is_no_slower(team, larger, news, Spread(Network(team), news), Spread(Network(larger), news))
}

// The same goes for a new group.
pub proof fn a_group_never_delays(team: Team, group: Group, news: News, person: Size, time: Int) {
  require news.source < team.people.size and group.fits(team.people.size)
  require has_heard(Spread(Network(team), news).heard, person, time)
  claim has_heard(Spread(Network(team.with_group(group)), news).heard, person, time)

  larger = team.with_group(group)

  is_no_slower(team, larger, news, Spread(Network(team), news), Spread(Network(larger), news))
}

// Whether `changed` is what `set_group` makes of the team.
spec fn has_group_set(changed: Team, team: Team, at: Size, group: Group) -> Bool {
  changed.people == team.people
    and changed.links == team.links
    and changed.groups == team.groups.with_item_at(at, group)
}

// And for a new member in either role, or a listener who is now let speak.
pub proof fn a_member_never_delays(
  team: Team,
  changed: Team,
  at: Size,
  member: Size,
  role: Role,
  news: News,
  person: Size,
  time: Int,
) {
  require news.source < team.people.size and at < team.groups.size
  require role == :speaks or not team.groups[at].members.has(member)
  require has_group_set(changed, team, at, team.groups[at].with_member(member, role))
  require has_heard(Spread(Network(team), news).heard, person, time)
  claim has_heard(Spread(Network(changed), news).heard, person, time)

  is_no_slower(team, changed, news, Spread(Network(team), news), Spread(Network(changed), news))
}

// And for a suggestion that changes a link. `Advice.new` claims that each of its own loses nothing.
pub proof fn a_change_never_delays(
  team: Team,
  changed: Team,
  suggestion: Suggestion,
  news: News,
  person: Size,
  time: Int,
) {
  require news.source < team.people.size
  require suggestion.proposal is :changed_link(_, _) and suggestion.loses_nothing(team)
  require changed == suggestion.taken_by(team)
  require has_heard(Spread(Network(team), news).heard, person, time)
  claim has_heard(Spread(Network(changed), news).heard, person, time)

  change_covers_both(team, changed, suggestion)
  is_no_slower(team, changed, news, Spread(Network(team), news), Spread(Network(changed), news))
}

// Nor does anyone hear later by that change than they would have by a second link.
pub proof fn a_change_is_as_quick_as_a_second_link(
  team: Team,
  changed: Team,
  suggestion: Suggestion,
  link: Link,
  news: News,
  person: Size,
  time: Int,
) {
  require news.source < team.people.size and link.fits(team.people.size)
  require suggestion.proposal is :changed_link(suggested, _) and suggested == link
  require suggestion.loses_nothing(team)
  require changed == suggestion.taken_by(team)
  require has_heard(Spread(Network(team.with_link(link)), news).heard, person, time)
  claim has_heard(Spread(Network(changed), news).heard, person, time)

  larger = team.with_link(link)
  change_covers_both(team, changed, suggestion)
  is_no_slower(larger, changed, news, Spread(Network(larger), news), Spread(Network(changed), news))
}

// Choosing another host changes nobody's time.
pub proof fn any_host_will_do(
  team: Team,
  changed: Team,
  at: Size,
  host: Size,
  news: News,
  person: Size,
  time: Int,
) {
  require news.source < team.people.size and at < team.groups.size and host < team.people.size
  require has_group_set(changed, team, at, team.groups[at].hosted_by(team.people, host))
  claim has_heard(Spread(Network(changed), news).heard, person, time)
    == has_heard(Spread(Network(team), news).heard, person, time)

  is_no_slower(team, changed, news, Spread(Network(team), news), Spread(Network(changed), news))
  is_no_slower(changed, team, news, Spread(Network(changed), news), Spread(Network(team), news))
}

// Whether these are one-way links of the group's kind, held at its moments, from each member who
// may speak to each other member.
pub spec fn stand_for(links: [Link], group: Group, people: [Person]) -> Bool {
  (every link in links {
    link.kind == group.kind
      and not link.is_two_way
      and group.members.get(link.from) == :speaks
      and group.members.has(link.to)
      and every time: Int {
        link.meets.is_on(time + people[link.from].offset)
          == group.meets.is_on(time + people[group.host].offset)
      }
  })
    and every from, role in group.members {
      every to, _ in group.members {
        if role == :speaks and from != to {
          any link in links { link.from == from and link.to == to }
        }
      }
    }
}

// Everyone hears at just the same time if a group is replaced by the links that it stands for.
pub proof fn a_group_is_its_links(
  team: Team,
  wired: Team,
  at: Size,
  links: [Link],
  news: News,
  person: Size,
  time: Int,
) {
  require news.source < team.people.size and at < team.groups.size
  require stand_for(links, team.groups[at], team.people)
  require wired.people == team.people
    and wired.links == team.links + links
    and wired.groups == team.groups.without(at)
  claim has_heard(Spread(Network(wired), news).heard, person, time)
    == has_heard(Spread(Network(team), news).heard, person, time)

  links_cover_group(team, wired, at, links)
  group_covers_links(team, wired, at, links)
  is_no_slower(team, wired, news, Spread(Network(team), news), Spread(Network(wired), news))
  is_no_slower(wired, team, news, Spread(Network(wired), news), Spread(Network(team), news))
}

// If news breaks later, but before its route closes, everyone hears when they would have anyway, or
// at once if that time has passed. The weekly strip relies on this.
pub proof fn one_search_serves(
  team: Team,
  news: News,
  later: Int,
  limit: Int,
  person: Size,
  time: Int,
) {
  require news.source < team.people.size
  require news.start
    <= later
    < route_closes(Network(team), Spread(Network(team), news).story, limit)
  claim has_heard(Spread(Network(team), News { ..news, start: later }).heard, person, time)
    == (later <= time and has_heard(Spread(Network(team), news).heard, person, time))

  late_news = News { ..news, start: later }
  (early, late) = (Spread(Network(team), news), Spread(Network(team), late_news))
  same_route(team, news, early, later, late)
}

// For each person and each minute of the week, the strip shows what a search from then would find.
pub proof fn the_strip_is_true(team: Team, news: News, minute: Int, strip: Strip, found: Spread) {
  require news.source < team.people.size
  require minute == news.start + team.people[news.source].offset and 0 <= minute < week
  require strip == strips_of(team)[news.source] and found == Spread(Network(team), news)
  claim strip.wait_at(minute) == found.wait(news)
  claim strip.missed == found.missed().size

  reads_right(team, strip, team.people[news.source].offset, minute, news, found)
}
