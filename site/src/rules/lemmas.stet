// The longer steps of the proofs in promises.stet and strip.stet.
import ./advice { Suggestion }
import ./briefing { Briefing, News, Via, could_happen, is_allowed }
import ./network { stays_open }
import ./promises { stand_for }
import ./spread { Spread, ends_at, ever_hears, has_heard, is_not_cut_off, is_not_missed }
import ./strip { Stretch, Strip, always_misses, cover, jumps_at, sum_of_waits, wait_in }
import ./team { Link, Team }
import ./weekly { week }

// A strip whose stretches are right gives the right wait when it's asked about one minute.
pub proof fn reads_right(
  team: Team,
  strip: Strip,
  offset: Int,
  minute: Int,
  news: News,
  spread: Spread,
) {
  require strip.is_right(team, news.source, offset) and spread.is_right(team, news)
  require 0 <= minute < week and minute == news.start + offset
  claim ends_at(spread.heard, news.start + strip.wait_at(minute))
  claim strip.missed == spread.heard.count(time => time is none)
}

// A search from the first minute of a stretch answers for all of it, if its route stays open.
pub proof fn one_search_is_enough(
  team: Team,
  news: News,
  spread: Spread,
  offset: Int,
  stretch: Stretch,
) {
  require spread.is_right(team, news) and stretch.from == news.start + offset
  require ends_at(spread.heard, stretch.done - offset)
  require every step in spread.story { stays_open(team, step, stretch.to - offset) }
  claim stretch.is_right(team, news.source, offset)
  claim always_misses(team, news.source, spread.heard.count(time => time is none))

  prove every later: News, late: Spread {
    if later.source == news.source
        and stretch.from <= later.start + offset < stretch.to
        and late.is_right(team, later) {
      ends_at(late.heard, max(stretch.done - offset, later.start))
    }
  } by {
    same_route(team, news, spread, later.start, late)
    same_end(spread.heard, stretch.done - offset, later.start, late.heard)
  }

  prove every other_news: News, other: Spread {
    if other_news.source == news.source and other.is_right(team, other_news) {
      other.heard.count(time => time is none) == spread.heard.count(time => time is none)
    }
  } by {
    same_people(team, news, spread, other_news, other)
  }
}

// While a route stays open, later news arrives when the earlier did, or at once if that has passed.
pub proof fn same_route(team: Team, news: News, early: Spread, later: Int, late: Spread) {
  require early.is_right(team, news) and late.is_right(team, News { ..news, start: later })
  require news.start <= later
  require every step in early.story { stays_open(team, step, later + 1) }
  claim every person: Size, time: Int {
    has_heard(late.heard, person, time) == (later <= time and has_heard(early.heard, person, time))
  }

  follows_start(team, News { ..news, start: later }, late.story)
  keeps_up(team, news, news.start, early.heard, late.story)
  keeps_up(team, news, later, late.heard, early.story)
}

// So the same people hear, and the last of them does so at the same time, or at once.
proof fn same_end(early: [Int?], end: Int, later: Int, late: [Int?]) {
  require ends_at(early, end) and early.size == late.size
  require every person: Size, time: Int {
    has_heard(late, person, time) == (later <= time and has_heard(early, person, time))
  }

  claim ends_at(late, max(end, later))

  prove every person in 0..late.size {
    if early[person] is some(first) {
      late[person] is some(second) and second == max(first, later)
    } else {
      late[person] is none
    }
  } by {
    if early[person] is some(first) { prove has_heard(late, person, max(first, later)) }
    if late[person] is some(second) { prove has_heard(late, person, second) }
  }
}

// Who hears in the end doesn't depend on when the news breaks.
proof fn same_people(team: Team, news: News, one: Spread, other_news: News, other: Spread) {
  require one.is_right(team, news) and other.is_right(team, other_news)
  require news.source == other_news.source
  claim one.heard.count(time => time is none) == other.heard.count(time => time is none)

  hears_too(team, news, one, other_news, other)
  hears_too(team, other_news, other, news, one)
}

proof fn hears_too(team: Team, news: News, one: Spread, other_news: News, other: Spread) {
  require one.is_right(team, news) and other.is_right(team, other_news)
  require news.source == other_news.source
  claim every person, time in one.heard { time is none or ever_hears(other.heard, person) }

  prove has_heard(other.heard, news.source, other_news.start)

  gets_there(team, news, other.heard, one.story)
  prove every person, time in one.heard { time is none or ever_hears(other.heard, person) } by {
    if time is some(first) { prove has_heard(one.heard, person, first) }
  }
}

// Times that cut nobody off reach all whom a story does, one briefing after another.
proof fn gets_there(team: Team, news: News, heard: [Int?], story: [Briefing]) {
  require ever_hears(heard, news.source) and could_happen(team, news, story)
  require every step: Briefing { is_not_cut_off(team, heard, step) }
  claim every step in story { ever_hears(heard, step.to) }

  if story.last() is some(last) { gets_there(team, news, heard, story[..story.size - 1]) }
}

pub proof fn follows_start(team: Team, news: News, story: [Briefing]) {
  require could_happen(team, news, story)
  claim every step in story { news.start <= step.at }

  if story.size > 0 { follows_start(team, news, story[..story.size - 1]) }
}

// Times that miss no chance keep up with any story, one briefing after another. If they begin later
// than it does, but its links are still open then, they catch up at once.
pub proof fn keeps_up(team: Team, news: News, begin: Int, heard: [Int?], story: [Briefing]) {
  require has_heard(heard, news.source, begin)
  require every step in story {
    is_allowed(team, Briefing { ..step, at: max(step.at, begin) })
  }

  require every step: Briefing { is_not_missed(team, heard, step) }
  require could_happen(team, news, story)
  claim every step in story { has_heard(heard, step.to, max(step.at, begin)) }

  if story.last() is some(last) {
    // The story without its last briefing could happen too. Saying so makes this proof far quicker.
    could_stop_early(team, news, story)
    keeps_up(team, news, begin, heard, story[..story.size - 1])

    // The last teller has heard by now, and so the last hearer can't have been left waiting.
    prove is_not_missed(team, heard, Briefing { ..last, at: max(last.at, begin) })
  }
}

proof fn could_stop_early(team: Team, news: News, story: [Briefing]) {
  require could_happen(team, news, story) and story.size > 0
  claim could_happen(team, news, story[..story.size - 1])
}

// Whether each briefing that the team allows can be given somehow in the other, at the same minute.
pub spec fn is_within(team: Team, other: Team) -> Bool {
  every step: Briefing {
    if is_allowed(team, step) {
      any via: Via { is_allowed(other, Briefing { ..step, via }) }
    }
  }
}

// Then the other team's times miss none of this one's chances, and so keep up with its story.
pub proof fn is_no_slower(team: Team, other: Team, news: News, slow: Spread, quick: Spread) {
  require slow.is_right(team, news) and quick.is_right(other, news) and is_within(team, other)
  claim every person: Size, time: Int {
    if has_heard(slow.heard, person, time) { has_heard(quick.heard, person, time) }
  }

  follows_start(team, news, slow.story)
  keeps_up(team, news, news.start, quick.heard, slow.story)
}

// A briefing by the old link or by the suggested one can be given by the changed link.
pub proof fn change_covers_both(team: Team, changed: Team, suggestion: Suggestion) {
  require suggestion.proposal is :changed_link(_, _) and suggestion.loses_nothing(team)
  require changed == suggestion.taken_by(team)
  claim is_within(team, changed)
  claim if suggestion.proposal is :changed_link(link, _) and link.fits(team.people.size) {
    is_within(team.with_link(link), changed)
  }

  prove every step: Briefing {
    if is_allowed(team, step) { is_allowed(changed, step) }
  }

  if suggestion.proposal is :changed_link(link, change) and link.fits(team.people.size) {
    prove every step: Briefing {
      if is_allowed(team.with_link(link), step) {
        is_allowed(changed, step) or is_allowed(changed, Briefing { ..step, via: :link(change.at) })
      }
    }
  }
}

pub proof fn links_cover_group(team: Team, wired: Team, at: Size, links: [Link]) {
  require at < team.groups.size and stand_for(links, team.groups[at], team.people)
  require wired.people == team.people
    and wired.links == team.links + links
    and wired.groups == team.groups.without(at)
  claim is_within(team, wired)

  prove every step: Briefing {
    if is_allowed(team, step) {
      any via: Via { is_allowed(wired, Briefing { ..step, via }) }
    }
  } by {
    if is_allowed(team, step) and step.via is :group(group) {
      if group > at {
        prove is_allowed(wired, Briefing { ..step, via: :group(group - 1) })
      } else if group == at {
        found = links.find_where(link => link.from == step.from and link.to == step.to)
        prove found is some(i)
          and is_allowed(wired, Briefing { ..step, via: :link(team.links.size + i) })
      }
    }
  }
}

pub proof fn group_covers_links(team: Team, wired: Team, at: Size, links: [Link]) {
  require at < team.groups.size and stand_for(links, team.groups[at], team.people)
  require wired.people == team.people
    and wired.links == team.links + links
    and wired.groups == team.groups.without(at)
  claim is_within(wired, team)

  prove every step: Briefing {
    if is_allowed(wired, step) {
      any via: Via { is_allowed(team, Briefing { ..step, via }) }
    }
  } by {
    was: Via = match step.via {
      :link(link) => if link < team.links.size { :link(link) } else { :group(at) }
      :group(group) => if group < at or group >= wired.groups.size {
        :group(group)
      } else {
        :group(group + 1)
      }
    }

    prove if is_allowed(wired, step) { is_allowed(team, Briefing { ..step, via: was }) }
  }
}

pub spec fn sum_up_to(n: Int) -> Int {
  claim if n >= 0 { 2 * result == n * (n + 1) }

  if n <= 0 { 0 } else { sum_up_to(n - 1) + n }
}

// The wait falls by one each minute, so a stretch's waits are the difference of two triangles.
pub proof fn adds_up(stretches: [Stretch], i: Int, end: Int) {
  require cover(stretches, week) and 0 <= i < stretches.size

  spec it = stretches[i]

  require it.from <= end <= it.to
  decreases end

  claim sum_of_waits(stretches, end) - sum_of_waits(stretches, it.from)
    == sum_up_to(it.done - it.from) - sum_up_to(max(it.done - end, 0))

  if end > it.from {
    adds_up(stretches, i, end - 1)
    prove wait_in(stretches, end - 1) == max(it.done - end + 1, 0)
  }
}

// Inside a stretch the wait only falls, so it can only jump where one begins.
pub proof fn begins_a_stretch(stretches: [Stretch], minute: Int) {
  require cover(stretches, week) and 0 <= minute < week and jumps_at(stretches, minute)
  claim any it in stretches {
    it.from == minute and it.done - it.from == wait_in(stretches, minute)
  }
}
