# Reviews

Three of the bugs below are still open: the first review's fourth, and the second's third and fourth.
The others are mended. The owner has settled every question as the page is, and README.md has the rules.

## 2027-01-08, of 86b8905

I tried the built page in Chromium, 1280 pixels wide.

- **The figures held.** On 431 random teams of two to six, with groups, night shifts and half-hour
  offsets, the arrivals and the strip's waits matched a separate model. I took and undid all 1,025 of
  their cards, 341 of them changes. Each gave its card's figures, and no news lost a way through.
- **These worked too:** typing times, double clicks, Ctrl+Z after *Change*, a removal in another tab,
  sharing names with markup and emoji, an address and a save that were cut short, and 16 capitals in
  the strip.
- I timed 15 kinds of team of 60. The slow ones are under "For the owner to decide".

### Bugs, worst first

1. **Replacing a team loses it if the browser's storage is nearly full.**
   - Input: in Five continents, press *Add person*. Fill the site's localStorage under another key
     until 200 characters are left, as another page on the same site could. Choose *Teams*, *Start a
     new team* and *Replace*, and reload.
   - Right answer: the team of nine is still on the page, or can be brought back. The dialog says "You
     can bring it back under Teams", and so does README.md.
   - What it did: the new team is saved over it, and after the reload there's no "Bring back". The only
     warning comes after *Replace*, and is "Your changes couldn't be saved on this device." That reads
     as though the old team were still saved.
2. **Between two Arabic or Hebrew names, a one-way link's arrow points at the wrong person.**
   - Input: a team of two with no link. The first is `سارة` (Sara) on UTC, and has the news. The
     second is `عمر` (Omar) on UTC−8.
   - Right answer: the card's arrow points from Sara to Omar, since that's the note that *Add* makes,
     and the only one that helps.
   - What it did: the card shows Omar on the left, then "→", then Sara, so it advises the opposite
     note. After *Add*, the editor's heading and the strip's caption show the same, while the diagram's
     arrow points at Omar. `שרה` and `דוד` do it too. The text is in the right order, so it only shows
     on the screen.
3. **A new group's first meeting can be in the middle of the night.**
   - Input: in Five continents, with Maya's news, press *Add group*. Tick Priya and Kenji, untick
     Maya, and then press *meeting*.
   - Right answer: Monday to Friday at 09:00–09:30. README.md says "Made a meeting, it's first on
     Monday to Friday at 09:00–09:30", and this group wasn't a meeting when Maya left.
   - What it did: it's at 22:30–23:00 on the clock of Priya, the host, and at 02:00–02:30 for Kenji.
     Both are marked "never there". Removing Maya from the team has the same effect.
4. **The timeline cuts names so short that its rows can't be told apart.**
   - Input: start a new team, press *Add person* 19 times, and open *Timeline*.
   - Right answer: each row says whose it is. The owner asked for this to be mended in the strip.
   - What it did: each name is cut in the middle of its first digit, with no "…". Colleague 10 to 19
     look the same, and so do Colleague 2 and 20.

### For the owner to decide

- **Should a large group chat, or many groups, be quicker?** All of these teams can be shared, and are
  far slower than README.md's timings. Each has 60 people and no links. Person i, from 0, is on UTC +
  (i mod 19 − 8) hours, and starts on weekdays at 08:00 plus 30 × (i mod 4) minutes.
  - With eight-hour days and one live chat for all, typing nine letters of a name froze the page for
    11 s. With three blocks each, 0–3, 4–8 and 11–13 hours after their start, it was 30 s.
  - With three blocks and 20 groups of eight, *For anyone's* took 15 s. Group g has the people
    (3g + 7k) mod 60 for k from 0 to 7, and they're a chat, a meeting and a channel in turn. If each
    person starts at 08:00 plus i minutes, it took 60 s, and opening the page took 7 s.
- **Should a meeting be stretched over hours that the two never share?** Ann has office hours. Bo, also
  on UTC, works on Tuesday at 05:00–09:30 and on Friday at 16:30–23:00. They meet on Tuesday at
  09:00–09:30. The card for Friday at 16:30 reads *Add*, though one meeting on both days at 09:00–17:00
  gives its figures exactly. A test shows that this is deliberate, but the ticket asks for a second
  link "only where there's no other way".

## 2027-01-08, second review, of 7e79336

The code is as it was for the review above. I tried the built page in Chromium, where that one didn't
look.

- **The suggestions were the best ones.** On 162 random teams of 9 to 14, with groups and with times on
  the half hour, a separate model tried every note, chat and new member, and the meetings that README.md
  describes. All 1,192 cards, for one person's news and for anyone's, had its figures and its order.
- **The controls kept in step.** In 3,480 random presses, drags and keys, there was no error, and the
  fields that I compared always matched the saved team.
- **These worked too:** touch, windows from 320 pixels wide, double clicks where an editor opens, dark
  mode, Back and Forward, a slow script, a missing worker, blocked storage, composed Japanese text, and
  12 forged addresses. No button on the diagram was hidden, with up to 30 people and 120 links.

### Bugs, worst first

1. **A shared address can still freeze the page for minutes, and its team is saved.**
   - Input: with an example on the page, open `#team=` and the URL-safe base64 of a team's compact JSON.
     The team is Ann and Bo, on UTC, with no link. Each has 550 blocks of hours on all seven days. Block
     n, from 0, has `"from":540` and `"to"` 600 + n. The code is 97,419 characters. Only a forger is
     likely to make it.
   - Right answer: it's refused, as it is if the two have a chat, or else it's answered in seconds.
     README.md says that if hours are in so many blocks that drawing the week could freeze the page,
     "such an address won't open".
   - What it did: it opened and was saved, with no question. The page said "Looking…" for 220 s, and then
     froze for 208 s with nothing pressed. With 350 blocks each it froze for 45 s, and for 52 s again
     after a reload.
2. ***Share* refuses a team of 31 whose hours differ by day.**
   - Input: 31 people and no links, who are all in one live chat and one meeting. Person i, from 0, is on
     UTC + (i mod 19 − 8) hours. Each has a block for each weekday, from 09:00. Monday's ends at 17:00,
     and each later day's ends half an hour sooner. Press *Share*.
   - Right answer: the address is copied. README.md allows 60 people and 100,000 characters, unless
     drawing the week could freeze the page. This code is 19,491 characters, and the page opens in 0.4 s.
   - What it did: "This team is too large to share." There's no other way to pass a team on. The same
     goes for 44 such people in one chat, while a team that takes 7 s to draw is accepted.
3. **Rubbing out a name renames the person to its first letter.**
   - Input: in Five continents, press Kenji. At the end of *Name*, press Backspace five times, so that
     the field is empty. Press *Done*.
   - Right answer: he's still Kenji, as he is if the whole name is selected and deleted. A test has the
     rule: "a name or a time that's left blank goes back to what it was".
   - What it did: he's "K", and that's saved. A group named "Sync" becomes "S".
4. **On a phone, the timeline of a long wait names no days.**
   - Input: in a window 390 pixels wide, choose the example Everything through head office. Ask about
     Diego's news on Thursday at 15:00, which takes 13d 4h, and open *Timeline*.
   - Right answer: at least some days are named. The caption says "the days are on Diego's clock".
   - What it did: the axis has no label at all, so no arrival's day can be read from it.

### For the owner to decide

- **Is it "fine" that a large team on split shifts freezes the page at each letter?** README.md says
  that 60 people with three blocks each and 300 links are fine to share. So the question above on speed
  isn't only about groups. Take its 60 people with three blocks, and give each a two-way note with those
  1, 2, 7, 13 and 23 places on, mod 60. Typing a name of nine letters took 9 s. If each starts at 08:00
  plus i minutes it took 32 s, and 53 s if they also work at weekends.
- **Should Undo change whose news it is?** In Five continents, make Ingrid and Priya's meeting a live
  chat, ask about Kenji on Tuesday, and press Undo to compare. The page now answers for Maya on Tuesday,
  which nobody asked. Its 1d 10h can be misread as Kenji's, whose wait is still 11h. The tests' model
  does the same, so it looks deliberate.
- **Should Ctrl+Z in the question's time field undo that time?** Make the same edit, type an hour in the
  sentence at the top, and press Ctrl+Z. The hour stays, and the chat goes back to being a meeting, which
  is easy to miss. README.md does say that Ctrl+Z undoes an edit.
