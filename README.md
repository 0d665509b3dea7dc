# Ensamble

Ensamble is a page for a mariachi teacher who has several invitations in one weekend. You form a
group of students for each invitation. The page shows what that group can play, in which key and
with whom on each part, and whether that meets the host's requests and fills the time. It also shows
who could learn one part to unlock the most music.

## Planning an invitation

Run this in the project's folder, and open http://127.0.0.1:8080.

    stet run --watch

The page opens on a sample school, whose people and arrangements are made up. Each invitation has a
card, and the one for Marisol’s quinceañera is open.

1. Marisol's card reads "29:30 of 30 min", "3 of 4 requests" and "1 request not playable". Her group
   can't play El Son de la Negra yet.
2. Open *One part away*. Under El Son de la Negra, find "Renata Mora could learn Trumpet 2 in G",
   and press *Mark learned*.
3. Go back to *Weekend*. The card reads "32:35 of 30 min", "4 of 4 requests" and "Ready to play".
4. Press *Start a program*, which begins with the four requests, and then press *Fill the time*. The
   card reads "30:00 of 30 min" and "Ready to play". The program has every playable song but El Rey.
5. Press *Set sheet* to see the program, and print it for the group.

In a program, you can drag the songs into order, and choose singers, second voices, keys and a
pause. Pick any song to see it on stage, where a missing part is an outline, with the reason and any
one step that would make the song playable. Under the stage, you place students on instruments and
as singers, or press *Fill the gaps* to have the page do it.

To plan for your own students, open *Your school* and start an empty school. Enter what each song
requires in *Songbook*, and who knows which part in which key in *Students*. Then add an invitation
in *Weekend*. The school is kept only in this browser, so save it to a file from *Your school* now
and then.

## The rules

A group's *set*, or playable list, is everything that it can play. A *program* is the concert that
you plan from those songs. A *song to fix* is one in a program that can't be played as it was chosen.

### What must always hold

1. A song is playable only when every required part and the singer share a key.
2. One student fills one instrument per song, though they may be placed on several.
3. A trumpeter can't also sing a song whose trumpets overlap the vocal. Anyone else can sing and
   play at once.
4. A set or a program counts each song once.
5. Every song that a program counts keeps rules 1 to 3, with the singer, second voice and key that
   were chosen. A duet is sung by two different students, and those rules hold for both.
6. A group is ready just when it has nothing to fix, every request, enough time, and nobody
   double-booked.
7. *Fill the time* keeps what was planned, and runs over as little as its rules allow.
8. A school that has been saved is never replaced by an older copy or by the sample, unless you ask.

### Songs and students

- An instrument's part is learned in one key at a time, and a key is just its tonic. A vocal is
  learned once, and can be sung in any key that the singer can manage.
- A song has one singer, or none if it's an instrumental, and only a program can add a second voice.
  It's played in the first of its keys that works, and spare players who know a part double it.
- A song is marked as overlapping as a whole, for both trumpets.
- Two titles are one song when they have the same letters and digits in the same order, whatever
  their case or accents. Of everything else, only a sharp (♯ or #) or a flat (♭) counts. A
  look-alike such as º, ² or a Cyrillic о is a letter or digit of its own, and a few marks outside
  the Latin alphabet count as spelling, such as Hindi's vowel signs and the one on й.
- The songbook refuses a second entry for a song. A school that was saved with two still opens, and
  the songbook warns of it. A set then has the longest entry that its group can play, and no lesson
  is offered to that group for the other. Either entry meets a request.
- Two students can't have names that differ only in case, spacing or invisible characters.
- The chairs, the stage, a program and the sheet use a first name, unless another student in the
  school has it too. Any kind of space ends it, though a zero-width one counts as invisible. Two are
  the same if they differ only in case, invisible characters or how an accent is stored, so Maria and
  María differ.

### Groups and their cards

- Each invitation has one group. Without a program, the group performs its whole set, with no time
  between songs. With one, the card, the stage and the sheet follow the program.
- A group is busy until its booking or its program ends, whichever is later, to the second. No time
  is allowed for travel.
- A student can be in several groups. If two are busy at once, the page allows it, but warns that
  both are double-booked.
- A card shows the first of these verdicts that applies: double-booked, no group, songs to fix,
  requests not playable, requests not in the program, short, ready.

### The running order

- Every song has a position in a group's running order, whether or not it's playable. At first, the
  requests lead, and the rest follow in the songbook's order.
- Moving a song in the playable list rearranges the playable songs among the positions that they
  hold, and saves the position of every song. After that, a new song goes last, and a new request
  doesn't bring forward a song whose position was saved.
- If the songbook has a title twice, a longer entry stands at the position of an earlier, shorter
  one that it keeps out of the set. A move that's made while neither is playable saves it there,
  even if only the longer one comes back.

### Programs

- A program starts with the playable requests, in running order. Playable songs are added at its
  end, and never join by themselves. Its order is then its own.
- Its length is its songs, plus one pause of 0 to 120 whole seconds between each two.
- A song that's taken out is marked "Left out", until it's added back or the program is removed.
- *Fill the time* adds solos at the end, and skips what's left out. First come the missing playable
  requests. Then come the other playable songs that reach the booked minutes with the least time
  over, or all of them if none do. Each lot is in running order, and a tie goes to the choice with
  the earliest song that the other lacks.
- A song to fix keeps its row and its choices, and says why it can't be played. Until it's mended, it
  adds no time or pause, and meets no request. It can be dragged, or dragged past, like any other.
- Deleting a song takes it out of every program.
- If the songbook has a title twice, a program keeps the entry that was added, and "Left out" covers
  both. A program that was saved or edited to have both opens, with the later one as a song to fix.
- The sheet lists only the songs that count, with when each ends, and names the songs to fix and the
  missing requests underneath.

### Singers, keys and duets

- In a program, a song's *Singer* and *Key* are *Any* until they're chosen. A sung song also has a
  *Second voice*, which is *None* until it's chosen, since the page never picks one.
- The singers, second voices and keys on offer are those that the group could perform the song with,
  given the other choices. With *Key* on *Any*, choosing a voice can change the key.
- A second voice is one of the group's singers who has learned the song's vocal, and takes no other
  lesson. With *Singer* on *Any*, someone else leads.
- A duet lasts as long as the solo. Its row and the sheet name the lead first, and the stage says
  which is the second voice.
- The singers' counts cover every song that counts, whether you or the page settled on its singer. A
  duet is one song for each of the two.
- If a chosen student or key is deleted, just that choice is reset. Making a song an instrumental
  resets both voices. A duet that's left with nobody to lead is a song to fix, and not a solo.
- If another tab has just given a student one voice, choosing them for the other does nothing. A file
  that gives one student both is refused.

### Lessons and suggestions

- A lesson is one part, for a student on something that they're already placed on. It never asks a
  singer for a new key.
- "The most music" is the playing time that a lesson adds across all the groups, even those that are
  double-booked. A tie goes to more requests met, and then to a student who knows the part in
  another key. *Most requests* puts requests before time.
- Lessons, the songbook and whom *Fill the gaps* places go by the whole set, and not by the program.
- The stage suggests placing a student for a song to fix only if that would mend it as it's chosen.
- Placing a student can mend a song, and so lengthen the program. A student is only called free if
  they wouldn't be double-booked once that has happened.
- If the set already has every request and enough time, *Fill the gaps* says how many songs the
  program has to fix, or else to add more if it's short or lacks a request. Only otherwise does it
  say that the group meets its requests and fills its time, which a double-booked one can.

### Changing and keeping the school

- Undo goes back up to 100 changes, until a reload or a change in another tab.
- A form asks before Escape, Back or a reload discards it. It saves only what was changed in it, so
  another tab's edits are kept. If its record has been renamed or removed meanwhile, it says so and
  changes nothing.
- A change that has been on the screen for two seconds outlasts a killed browser. The page may open
  on an earlier school, and the latest comes back a moment later.
- A school that an earlier version of the page saved opens as it is, even if the storage is full.
  Its next change moves it, which needs room for a second copy. From then on the earlier version
  doesn't find it, and a school that it saves isn't used.
- If the saved school can't be read, the page opens the sample, and warns on every screen, through
  changes, reloads and crashes. After the first change, the warning says that the school has been
  set aside. So does a tab that already had a school open, which keeps it on the screen.
- *Download the unreadable school* gives its text exactly as it was saved, to mend and open as a
  file. *Save to a file* gives the school on the screen.
- *Discard it* asks first, ends the warning for good, and leaves the open school as it is. If another
  school has become unreadable since the question, it says so and discards nothing.

## Limits

- **Titles** are matched by spelling alone. "Popurrí 1-2" and "Popurrí 12" are one song, as are "🎺"
  and "?", and ñ matches n. A song that's spelled two ways is counted twice, as with "Pa'" and
  "Para", "Si♭" and "Sib", or "Popurrí #1" and "Popurrí 1".
- **A set with no program** gets no warning if it runs into the next booking.
- **A lesson** that the stage offers may not mend a song to fix, whose choices still stand.
- **A suggested student** can mend a song, and so double-book those already in the group. The cards
  then warn of it.
- ***Fill the gaps*** can pass over a free student where a program nearly runs into another booking,
  and then say that nobody can add a song. That song's stage still offers the student. With 120
  students and 200 songs, it has taken up to five seconds, and 13 beside seven such bookings.
- **A group that was left unnamed** keeps its host's old name when the host's is corrected.
- **A short window** hides the lower chairs until you scroll to the page's end. On a phone, the stage
  may cut a full name short.
- **A pause** that's typed is lost on Back or a reload, unless you press Enter or leave its field.
- **A crash** can lose an unsaved form, a change from its last two seconds, or one that's made just
  afterward, before the latest school is back. Until an earlier version's school has moved, it can
  lose a minute of that.
- **A full storage** brings a warning, and a reload loses the changes that had no room. A text that
  was discarded meanwhile may be offered again. Only a file outlasts clearing the browser's data.
- **Only one unreadable school is kept,** so a second replaces the first.
- **An earlier version of the page** opens a school with programs or duets, but drops them on saving.
- **The page** needs a host of plain files, since it doesn't open from a file. It has only been tried
  in Chromium, and Stet's pages are experimental.

## What's proved

Stet proves these for every school. They're about the answers that the rules work out, and not about
what the page does with them. They take two titles to be one song when the page matches them, and
say nothing of a call that panics or runs out of memory.

- **Sets.** A set has each title that its group can play exactly once, and nothing else, and its
  length is their sum. Each song keeps rules 1 to 3, in the first key that the group shares. It has
  one singer, or none for an instrumental, and no spare player is left off a part.
- **The running order.** Every song has one position, and a set is in that order. A move saves the
  playable songs in the order that was asked for, and leaves every other where it was.
- **Programs.** A song counts just when the group can play it as chosen and no earlier song has its
  title. It then keeps rule 5, in the first key that works, and every other song is one to fix. The
  length is the songs that count, with a pause between each two. The singers, second voices and keys
  on offer are exactly those that work.
- **Duets.** A second voice is placed as a singer, knows the vocal and can manage the key. A duet
  lasts as long as the solo, and is one song for each singer. A set has no duets, and *Fill the
  time* adds none.
- **Planning.** A program starts with just the playable requests. A song can be added only if it's
  playable and its title isn't there yet. Taking out, moving or choosing for one song leaves the
  other songs and their choices.
- ***Fill the time*** keeps every song and choice, skips what's left out, and adds the missing
  playable requests. It then adds the songs that run over least, with ties settled as above, or all
  of them if they fall short.
- **Cards.** Rule 6 holds, and a card's requests, the time that it's short and its double bookings
  are exact. Each request is either in the set or unplayable, and never both.
- **Lessons.** The list has every part that a placed student could learn to add a song to some set,
  once each, and no other. Each has the right groups, time and requests, and is in one row. The rows
  are in order under either ranking. Marking a part learned makes just the promised song playable,
  and loses none.
- **Gaps.** A song has something missing just when it can't be played, or in a program, can't be
  played as chosen. The students who are on its parts still keep rules 1 to 3, and each part either
  has a student or is marked as missing.
- **Suggestions.** The students who are found to complete a song are exactly the free ones who
  would. *Fill the gaps* adds only free students, on something that they play. It says that a group
  meets its requests and fills its time only if the card agrees and has nothing to fix, and it never
  tells a group that's ready to fix or add to its program.
- **A consistent school.** No change leaves two records with one id, a request for a missing song, a
  student placed on something that they don't play, or a program that names a missing song, key or
  student. A file or a saved school is checked for the same as it's read. A song is refused just when
  another has its title, and nobody knows a song that has just been added.
- **Changes.** Placing a student or marking a part changes that and nothing else. Saving or removing
  a song or a student spares the others, and takes from the invitations only what names something
  that has gone. Saving an invitation records its booking and leaves every group as it was. Removing
  one removes no other.

One more claim is about the page itself: *Discard it* only discards a school after a yes to a
question.

## What's only tested

- **The page** is tested by examples that were worked out by hand, including the one above. They
  cover what each button and form asks for, and what's then shown and saved, including undo, files
  and second tabs. Each form is tested for not losing what's typed, or another tab's edits.
- **Titles and names.** Which titles are one song is tested on drawn titles, and on each character in
  Unicode's first two planes. Which names are shortened is tested on drawn names, and which ones
  match, by examples.
- **The running order.** Which position each song starts at, and that an unplayable one comes back
  where it would have, are tested on drawn songbooks.
- **Programs.** Examples check that a choice is recorded as it was made, and keeps the song's other
  choices. They also check "Left out", and the order in which *Fill the time* adds songs. Drawn runs
  of planning check that a program has each title once, that its card adds up, and that no songs
  added by hand do better than *Fill the time*.
- **Who sings.** Small random schools check that a solo or a duet has the lineup that the playable
  list would give the rest of its group, which decides whom *Any* settles on. They also check that
  each voice of a duet to fix is either on stage or a gap.
- **Gaps and suggestions.** Slow models check that a song's gaps are as few as they can be. For a
  group with no program, they check that *Fill the gaps* does as well as every free student would,
  with nobody to spare, though that may not be the smallest group. Models also check lineups and
  lessons, apart from their claims.
- **Messages.** Examples check which verdict comes first, the reasons for gaps, the warning of a
  repeated title, a candidate's "+1 song", and the other messages of *Fill the gaps*.
- **Saving.** Rule 8 is tested by drawn runs of changes, damage, reloads, imitated crashes and
  discards, which also check that the latest unreadable school is offered until it's discarded.
  test/crash.py kills a real Chromium after four kinds of change. A full storage and a change just
  after a crash were each tried once with a real kill, and a power cut wasn't tried.
- **Printing.** test/printing.py prints sheets of 1 to 200 songs on Letter and A4, and checks that
  each row and note is whole and printed once, with no blank page.
- **Speed.** test/fill_speed.py checks that filling 24 hours from 200 songs takes under two seconds.
  Timed by hand with 120 students, 200 songs and 8 groups, a change took about a quarter of a second,
  and up to a second with every song in each program.

## The code

    stet prove          # proves the claims
    stet test           # runs the tests, some of them in Chromium
    stet test --scripts # also runs the Python scripts in test/

site/src/rules has the rules and their claims, with no vars or views.

| To see | Read |
|-|-|
| the teacher's records, and the ways to change them | school.stet |
| who plays a song, and why it can't be played | lineups.stet, then choices.stet and gaps.stet |
| a group's set, and its order | sets.stet, running_order.stet and performances.stet |
| a program | programs.stet, concerts.stet, planning.stet and fill_the_time.stet |
| a card | standings.stet, requests.stet and double_bookings.stet |
| what to learn, and whom to place | lessons.stet, unlocking.stet and suggestions.stet |

In site/src, planner.stet is the state, saving.stet keeps it in the browser, words.stet has the
wording that views share, and views/ has the screens. escuelita.tests is a small school that the
page's tests work out by hand, and page.tests has the steps that they take.

Some code is repeated on purpose. A spec function or a slow model stays apart from the code that it
checks, and so does `lineups.find` from `choices.find`. Proofs such as `a_duet_can_be_sung` and
`choices_are_kept` say a rule again without its helpers.

The page uses Stet's look, data_table, sortable, undo, MultiSelect, dialog, toasts, menus, tooltips,
shortcuts, uploads, avatar and icons. It leaves out these parts:

- It has no tabs, since screens and invitations are links that Back and a reload should keep.
- It doesn't use sortable's board, since a student can be on several instruments at once, and a song
  that's added to a program stays in the playable list too.
- It doesn't use menus' select for a singer or key, since plain names suit the browser's own.
- It has no panes, since the two columns scroll with the page and stack on a phone.
- It doesn't use MultiSelect for keys, parts and requests, where checkboxes keep every choice in
  sight.
