// The team that's on the page, and the piece of news that's being followed through it.
import ../rules/briefing { News }
import ../rules/network { Network }
import ../rules/spread { Spread }
import ../rules/weekly { day, hour, week }
import ../samples { Sample }

pub var team = Sample.five_continents.team()

// Who has the news, and at which minute of the week on their own clock.
pub var source: Size = 0
pub var start = 4 * day + 15 * hour

pub live teller = @team.people[@source]
pub live news = News { source: @source, start: @start - @teller.offset }
pub live network = Network(@team)
pub live spread = Spread(@network, @news)

// How long the news takes to reach the last of those who ever hear it.
pub live wait = (@spread.story.last()?.at else @news.start) - @news.start
pub live missed = @spread.missed().map(at => @team.people[at].name)

pub fn break_news(person: Size, local_time: Int) {
  @source = person
  @start = local_time.floor_mod(week)
}
