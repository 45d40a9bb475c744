# News Across Time Zones

A diagram of who briefs whom in a scattered team. It shows how long news takes to reach everybody,
depending on when it breaks, and which one new link would help most.

It's a web page with no server, written in Stet. Stet's pages are experimental, and this one has
only been tried in Chromium.

    stet run --watch    # serves it at http://127.0.0.1:8080
    stet test
    stet prove
    stet release        # writes the site to site/dist

## Using it

- **Ask** who has the news and when, in the sentence at the top. The diagram lights its route, the
  timeline shows where it waits, and *Watch it spread* plays it through.
- **Draw your team.** Press a person to set their clock and working week. Drag their **+** to someone
  else, or press one and then the other, to link them. Press a link to make it a meeting, a live chat
  or a note, going one way or both.
- **Add a group** for a team meeting, a group chat or a written channel. It begins with the person who
  has the news. Press its hub to name it, tick its members, choose its kind or remove it.
- **Read the weekly strip** for the wait from every starting time, with a row for each person on
  their own clock. Press or drag on it to try a time. In a window 1280 pixels wide, it shows names of
  up to 16 ordinary letters whole.
- **One more link** offers the best note, chat and weekly meeting that it can find, and the best person
  to add to a group. The strip shows the difference. While you edit a link or a group, the strip shows
  the week without it.

In a window wider than 1050 pixels, an editor stays in view beside the diagram, and goes out of view with
it. It and *One more link* never cover each other, so a press on a control of either reaches that
control. Pressing a person, a link or a hub scrolls the page as far as it takes to show their editor, but
*Add* and *Change* never scroll it. In a narrower window, an editor is a sheet that the page scrolls
behind.

Wherever a link is named, its teller is left of the "→" and its hearer right of it, in any script. Each
name reads in its own direction, and is saved and shared as typed. Two that are too long for one line
wrap as a sentence does, with the teller above.

A wait of a week or more has its whole weeks after the time, as in "Monday 14:00 (+1 week)".

The team is saved in the browser. *Share* copies an address that holds it, for up to 60 people and
100,000 characters after `#team=`. A person takes about 200 of those and a link about 180, so 32
people with a link between every two fit, or 60 with 400 links. With 35 who are all linked, *Share*
says that the team is too large. It says so too if anyone has more than 20 blocks of hours, or if there
are so many blocks, links and large groups together that drawing the week could freeze the page. Such
an address won't open, and changes nothing, but a team that's already saved opens whatever its size. 60
people with three blocks each and 300 links are fine, and so are 60 with a channel for all and ten
meetings of six, and 60 whose hours differ by weekday, all in one live chat and one meeting.

When a new team, an example or a shared team replaces yours, the
*Teams* menu can bring it back. That keeps the last 10. If the browser's storage hasn't room both to
keep your team and to save the other, the page says so, and your team and the kept ones stay as they
were. That goes for *Bring back* too. In a browser that blocks saving altogether, *Replace* still
works, and teams are kept until the page is reloaded.

Ctrl+Z undoes an edit, and Undo also brings back whose news it was. In the question's time field,
Ctrl+Z undoes the last edit to the team, and not the time. Escape gives up a drag or closes an editor.
The arrow keys move the person or the hub that has the focus. The diagram grows taller with each person
or group after the eighth.

## Large teams are slow

The page works out the week again after every edit, even one letter of a name, and doesn't respond
meanwhile. All of these teams can be shared.

| Team | Each edit took |
|-|-|
| 30 people and 60 links | a tenth of a second |
| 60 people with 400 links, or with a channel for all and ten meetings of six | about a second |
| 60 in one live chat, or on split shifts of three blocks with 300 links | one to two seconds |
| 60 on split shifts, in one live chat | about three seconds |
| 60 on split shifts with 300 links, who each start at a different minute | 4 to 9 seconds |

The slowest team that was found to get through *Share*'s limits froze the page for 12 seconds as it
opened, and for 6 more when its suggestion was drawn.

The search for suggestions runs in the background. For the first two rows it took about as long as an
edit. *For anyone's* took 15 seconds with 60 people on split shifts in 20 groups of eight, and a minute
if each starts at a different minute. [REVIEWS.md](REVIEWS.md) has most of these teams in full.

## Taking a suggestion

If the two people already have a link that would do, the card reads *Change* and says which kind it
changes, and its preview marks that line. Of several that would do, the first drawn is changed. Its
editor then opens, and one Undo brings it back. Groups are never changed in this way, and a link that's
drawn by hand is always a new one. While the editor is open, the strip shows the week without that
whole link, as it does for any other.

These always hold, though the first is only tested:

- Once a suggestion is taken, the figures are those that its card gave.
- It changes or adds one link, or adds one member, and leaves the rest of the team as it was.
- It never makes anyone hear later, whoever the news starts with.

So a link would do if, once changed, it passes news whenever it did before and whenever the suggested
link would, and gives the card's waits exactly. Otherwise the card reads *Add*, and draws a second link.

- The link takes the suggested kind, keeps its ends, and goes each way that either of the two goes. So a
  suggested one-way note may turn a two-way meeting or chat into a two-way note.
- A meeting or a chat can become a note, and a meeting a chat. A note becomes a chat only if its writer
  works whenever its reader does.
- A meeting stays on its own clock, and has the same times on each of its days. It gains the suggested
  day if its times take in the suggested ones, or runs longer if they adjoin. It gives up only time that
  carried no news.
- A meeting isn't stretched over hours that the two never share. That card reads *Add*.
- What a link passes is kept even if the news has another way round.

## Groups

- In a **meeting**, news passes between any two members who are both working while it's on. Its days
  and times are on the clock of its host, a member who needn't be there.
- In a **live chat**, news passes between any two members who are both working.
- In a **channel**, news is posted at once, and each member reads it in their own hours.
- A member who **listens only** hears from the group, and tells nobody through it.
- A group's last member can't be unticked. A person who is removed leaves every group, and an empty
  group goes.
- When the host leaves, the first remaining member in the team's order becomes host. A meeting stays
  at the same moments when its host changes, but moves when its host's offset does.
- While a group is a chat or a channel, a change of host leaves its meeting's days and times as they
  read, now on the new host's clock.
- Groups are saved, shared, undone and brought back with their team. One that names someone outside
  the team, or whose host isn't a member, makes the team a damaged one.

## The rules

[briefing.stet](site/src/rules/briefing.stet) states how news passes, and
[promises.stet](site/src/rules/promises.stet) has the main things that are proved from that. The
other claims are beside their code.

**Proved,** for every team, person and starting minute:

- Live news passes only while both people are working, and at a meeting only while that's on. A note
  or a channel is read only in its reader's hours. That covers offsets, and shifts that run past
  midnight.
- A group passes news only from a member who may speak, and only to another member.
- A group gives exactly the arrival times that a one-way link of its kind from each speaking member to
  each other member would.
- Arrival times are the earliest possible, to the minute. Each comes from briefings that the rules
  allow, and no others reach that person sooner. If the answer is "never", none reach them at all.
- Nobody hears news before it breaks.
- Adding a link, a group or a member, or letting a listener speak, never makes anyone hear later.
- Choosing another host changes nobody's time.
- A member is "never there" just when they work during no minute of the meeting.
- The route has each hearer once, in order, at their arrival time.
- A wait lasts until the last of them hears, and leaves out anyone who never does. So a link that
  reaches someone new can make it longer.
- The strip covers every minute of the week. At each, it has the true wait for news that breaks then,
  and the true count of people who never hear.
- A strip's worst wait is the longest of those waits, and its average is their mean, to the nearest
  minute.
- A row of the strip says "same" only if the link changes neither its worst wait nor how many people
  are missed.
- The worst times to start are minutes at which the wait jumps up. Each day's worst jump is found, and
  the longest waits come first. The page shows the first three.
- Working out the arrivals or a strip always ends. How long it takes is only tested.

**Proved** of editing and sharing:

- Removing a person removes just them, their links and any group that had nobody else. Removing a link
  or a group removes just that. Every other link keeps its kind, direction and times, and joins the
  same people. Every other group keeps its name, kind and place, and its other members in their roles.
- Adding or changing a person, a link or a group changes nothing else in the team. Meetings that are on
  a person's clock do move when that person's offset changes.
- Taking a suggestion changes or adds one link, or adds one member, and nothing else in the team. That
  the member is new to the group, and not one of its listeners, is only tested.
- When a suggestion changes a link, that link is between the two people suggested, and becomes the
  suggested kind. Whoever has the news, nobody then hears later than before, or later than they would
  have with a second link.
- A meeting stays at the same moments when its ends are swapped, or its host is changed, leaves or is
  removed. A chat or a channel that gets a new host keeps its meeting's days and times as they read. A
  host who goes is followed by the first remaining member in the team's order.
- A group's members are all in the team, and its host is one of them.
- The code that *Share* puts in an address reads back as the same team. That it can be read at all is
  checked on every call. That *Share* accepts every team within the limits is only tested.
- Nobody in a team that's shared, or opened from an address, has more than 20 blocks of hours.

**Where the proofs stop:**

- They're about the functions' answers, and not about what the page passes to them or draws.
- They don't rule out an error that stops an edit or a search. Some conditions, such as that a new link
  joins two people in the team, may only be checked as the page runs.
- They take briefing.stet, `Person.is_working` and `Schedule.is_on` as what the rules mean. To check
  those, the search is tested against a separate model that lives through every minute.

**Only tested:**

- Which links and members are suggested, their order and their figures, including their averages. For
  one person's news and for anyone's, these are compared with trying every note, chat and new member,
  and every meeting time described below. That's done on the examples, and on generated teams of one to eight.
  For teams of up to 60, the figures and the time taken are tested.
- That a taken suggestion gives its card's figures, that a link is changed whenever one would do, and
  that it's the first such. On the examples, the generated teams and pairs with up to three links,
  these are compared with a new search, and with trying each kind of change except a longer meeting.
- All that's drawn or written on the page, and its controls, Undo and saving. Generated runs of
  removals, ticks, Undo, Redo, reloads and another tab's edits are compared with a model that knows
  people by name.
- That no name is covered as a new team grows to 20, that the strip shows names whole, and that the
  chart's label is clear of its lines.
- That in a wide window an editor opens in view and covers nothing, and that a press reaches each of its
  controls and the suggestions'. That's tried in Chromium, with up to 30 people.
- That a link's name points the way that its news goes, for each pair of nine sorts of name.
- That a replaced team can be brought back, and that however little room there is, *Replace* is saved
  whole or changes nothing.
- That no link's button hides another's, with up to 30 people, 45 links and three between any two. In
  a denser diagram one may, until a person is moved.
- The other limits on sharing, and that a damaged saved or shared team is refused.

## Where the brief was silent

The owner has settled six of these as they stand: notes outside their writer's hours, no summer time,
suggested meetings at the ends of shared hours, suggested notes that go both ways, and the first two
below.

- Letting a listener speak isn't suggested, since that's the lead's decision.
- People in a saved team stay where they were put, even if their names overlap.
- A note is left the moment its writer knows, even outside their hours, since the brief limits only
  its reader. That matters only for the person with whom the news starts.
- Telling takes no time, so news can cross several open links and groups in one minute.
- A new group is a live chat. Made a meeting, it's first on Monday to Friday at 09:00–09:30.
- Hours include their first minute and not their end: someone who works until 17:00 has gone at 17:00.
- An edit in another tab shows at once, and clears this tab's Undo.
- Clocks are fixed offsets from UTC, with no summer time. A meeting is on the clock of the person
  from whom it's drawn.
- Suggestions are ranked by how many people are reached, then by the worst wait, and then by the
  average over every minute of the week. Every possible note and chat is considered, but a meeting
  only in the first or last half hour of a stretch that both work. A suggested note goes both ways
  only if one way between those two wouldn't do as well. Among people to add to a group, ties go to
  the earlier group, and then the earlier person.

## The code

In site/src, rules/ has the model and its proofs, with no vars or views. state/ has what the page
remembers, and views/ draws it.

The page uses Stet's look, icons, dialog, menus, tabs, toasts, tooltips, shortcuts and extra/undo.
It leaves out these parts:

- extra/data_table, because the strip's rows are one chart on a shared axis, and the arrivals are a
  story whose order is its meaning. A group's members are a list of checkboxes.
- extra/zoomable, because the whole team is always drawn, and a drag there moves a person.
- extra/panes, because the page scrolls, and doesn't fill the window.
- combobox, because the browser's own select is enough for a person, a day or an offset. Its
  MultiSelect shows members as chips, which have no room for a switch and a meeting's time.
- range_slider, because a night shift ends at an earlier time of day than it begins.
