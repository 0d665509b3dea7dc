# Ensamble

A page for a mariachi teacher with several invitations in one weekend. Form a group for each, and
see what it can play, in which key and with whom on each part, whether that meets the host's
requests, and who could learn one part to unlock the most music.

    stet run --watch    # serves it at http://127.0.0.1:8080
    stet prove          # proves the claims
    stet test           # runs the tests, some of them in Chromium
    stet test --scripts # also kills a real Chromium, times a fill and prints sheets, from Python

It's written in Stet, whose pages are experimental. It has no server of its own, but needs a host
of plain files, since it doesn't open from a file. It has only been tried in Chromium.

## Using it

It opens on a sample school, whose people and arrangements are made up.

- **Weekend.** Open an invitation, and place students on instruments and as singers, or press *Fill
  the gaps*. Pick a song to see it on stage, where a missing part is an outline, with the reason and
  any one step that would make the song playable. Drag the playable songs into order, and print the
  *Set sheet*.
- **Programs.** *Start a program* to plan an invitation's concert. Add songs from the playable list
  or press *Fill the time*, drag them into order, and choose singers, second voices, keys and a
  pause. The card, the stage and the set sheet then follow the program.
- **One part away** ranks the parts that are worth learning. *Mark learned* records one.
- **Students** and **Songbook** hold who knows which part in which key, and what each song requires.
- **Your school** saves to a file, opens one, or starts empty. The school is otherwise kept only in
  this browser. Undo goes back up to 100 changes, until a reload or a change in another tab.
- A form asks before Escape, Back or a reload discards it. It saves only what was changed in it, so
  another tab's edits are kept. If its record has been renamed or removed meanwhile, it says so and
  changes nothing. A program's pause isn't in a form, and is only kept on Enter or leaving its field.

## Keeping the school

A school that has been saved is never replaced by an older copy or by the sample, unless you ask.

- A change that has been on the screen for two seconds outlasts a killed browser. The page may open
  on an earlier school, and the latest comes back a moment later.
- A school that an earlier version of the page saved opens as it is, even if the storage is full.
  Its next change moves it, which needs room for a second copy. From then on the earlier version
  doesn't find it, and a school that it saves isn't used.

The latest school that couldn't be read can be downloaded, exactly as it was saved, until you
discard it.

- The page opens the sample in its place, and warns on every screen, through changes, reloads and
  crashes. After the first change, the warning says that the school has been set aside. So does a
  tab that already had a school open, which keeps it on the screen.
- *Download the unreadable school* gives its text, to mend and open as a file. *Save to a file*
  gives the school on the screen.
- *Discard it* asks first, ends the warning for good, and leaves the open school as it is. If
  another school has become unreadable since the question, it says so and discards nothing.
- **Only one is kept.** A second school that can't be read takes the place of the first.

A crash can still lose these:

- A change from its last two seconds, and a form that was never saved.
- A change that the storage had no room for, of which the page warns. A reload loses that too. A
  text that was discarded while the storage was full may be offered again.
- A change that's made in the moment after a crash before the latest school is back, since that
  school takes its place.
- The last minute of what an earlier version of the page saved, until the school has moved.

test/crash.py checks this by killing Chromium with SIGKILL two seconds after a learned part, the
first change to an old school, a change beside an unreadable one, and a discard, and then opening
the same profile. Undo, Redo, forms, files and starting over go through an imitation of that crash
in saving.tests. A full storage and a change just after a crash were each tried once with a real
kill. A power cut wasn't tried. Only a file outlasts clearing the browser's data.

## The rules

1. A song is playable only when every required part and the singer share a key.
2. One student fills one instrument per song, though they may be placed on several.
3. A trumpeter can't also sing a song whose trumpets overlap the vocal. Anyone else can sing and
   play at once.
4. Set length counts each song once.
5. Every song that a program counts keeps rules 1 to 3, with the singer and key that were chosen,
   and is counted once.
6. A group with a program is ready just when it has nothing to fix, every request, enough time, and
   nobody double-booked.
7. *Fill the time* keeps what was planned, and runs over as little as its rules allow.
8. A duet is sung by two different students, and its second voice is the one that was chosen.
9. A program with no duets has the singers, keys, time and verdict that it had before there were
   duets.

Where the brief is silent, the page decides as follows.

- An instrument's part is learned in one key at a time. A vocal is learned once, and can be sung in
  any key that the singer can manage. So a lesson never asks a singer for a new key.
- A song has one singer, or none if it's an instrumental, and only a program can add a second voice.
  It's tried in the keys that the school has it in, in their order. A key is just its tonic. Spare
  players who know a part double it.
- Two titles are one song when they have the same letters and digits in the same order, whatever
  their case or accents. Of everything else, only a sharp (♯ or #) or a flat (♭) counts. The rule
  knows nothing of meaning, so it has these limits:
  - Different songs match if only spaces, symbols or accents part them, as with "Popurrí 1-2" and
    "Popurrí 12", or ñ and n. So do any two titles with nothing that counts, such as "🎺" and "?".
  - One song is counted twice if it's spelled two ways, as with "Pa'" and "Para", "&" and "y", "2"
    and "II", or "Si♭" and "Sib". A # is always a sharp, so "Popurrí #1" isn't "Popurrí 1".
  - A look-alike is a letter or digit of its own, such as º, ² or a Cyrillic о. A few marks outside
    the Latin alphabet count as spelling, such as Hindi's vowel signs and the one on й.
- The songbook refuses a second entry for a song. A school that was saved with two still opens, and
  the songbook warns of it. A set then has the longest entry that its group can play, and no lesson
  is offered to that group for the other. Either entry meets a request for the song.
- Two students can't have names that differ only in case, spacing or invisible characters.
- The chairs, the stage, a program and the sheet use a first name, unless another student in the
  school has it too. Any kind of space ends it, though a zero-width one counts as invisible. Two are
  the same if they differ only in case, invisible characters or how an accent is stored, so Maria and
  María differ. On a phone, the stage may cut a full name short.
- Each invitation has one group, and its set is everything that the group can play, with no time
  added between songs. Without a program, that's what it performs.
- A song is marked as overlapping as a whole, for both trumpets.
- Every song has a place in the running order, playable or not: at first the requests, and then the
  songbook's order. Moving a song in the playable list only rearranges the playable songs among the
  places that they hold. A song that's added to the songbook after that goes last, and a later
  request moves no song that already has its place.
- If the songbook has a title twice, each entry has a place, but a longer one stands in the place of
  an earlier, shorter one that it keeps out of the set. A move that's made while neither is playable
  saves it there, even if only the longer one comes back.
- Lessons are only for students on something that they're already placed on.
- "The most music" is the playing time that a lesson adds across all the groups. A tie goes to more
  requests met, and then to a student who knows the part in another key. *Most requests* puts
  requests before time.
- A student can be in several groups. If two overlap in time, the page allows it, but warns, and
  neither is ready. No time is allowed for travel.
- A double-booked student's lesson counts for both groups, since both sets would gain the song, and
  the cards already warn of the clash.

## Programs

- A program starts with the playable requests, in running order. Playable songs are added at its
  end, and never join by themselves. It has each title once at most.
- Its order is its own. A song to fix is a row like any other, which can be dragged or dragged past.
- Its length is its songs, plus one pause of 0 to 120 whole seconds between each two.
- *Fill the time* only adds, at the end, and skips what was taken out, which is marked "Left out"
  until it's added back. First come the missing playable requests. Then come the other playable
  songs that reach the booked minutes with the least time over, or all of them if none do. Each lot
  is in running order, and a tie goes to the choice with the earliest song that the other lacks.
- A song's singer and key are each *Any* until chosen. The ones offered are those that the group
  could perform it with, given the other choices. It's in the first of its keys that works.
- A song that can't be played as chosen is a *song to fix*. It keeps its place and choices, says
  why, adds no time or pause, and meets no request, until it can be played again.
- Deleting a song takes it out of every program. Deleting a student, or a song's key, resets that
  choice to *Any*.
- A card shows the first verdict that applies: double-booked, no group, songs to fix, requests not
  playable, requests not in the program, short, ready.
- The sheet lists only the songs that count, with when each ends, and names the songs to fix and the
  missing requests underneath.
- A group is busy until its booking or its program ends, whichever is later, to the second. One with
  no program is busy only for its booking, however long its set is.
- The playable list, the songbook, lessons and whom *Fill the gaps* places go by everything playable.
  So a lesson that the stage offers may not mend a song to fix.
- If the playable list already has every request and enough time, *Fill the gaps* says how many
  songs the program has to fix, or else to add more if it's short or lacks a request. Only otherwise
  does it say that the group meets its requests and fills its time, which a double-booked one can.

Where the ticket was silent:

- Making a song an instrumental resets its singer to *Any*.
- Removing a program forgets what was left out of it.
- The singers' counts include the songs that the page settles, and leave out songs to fix.
- The stage suggests placing a student for a song to fix only if that would mend it as it's chosen.
- Placing a student can mend a song, and so lengthen the program. They're only called free if they
  wouldn't be double-booked once that has happened. Those already in the group may be, and the
  cards then warn of it.
- Where a program nearly runs into another booking, *Fill the gaps* can pass over a free student who
  would add a song, and then say that nobody can. That song's stage still offers the student.
- If the songbook has a title twice, a program keeps the entry that was added, and "Left out" covers
  both. A program can have both if it was saved before their titles matched, or edited by hand. It
  opens, with the later one as a song to fix.
- An earlier version of the page opens a school that has programs, but drops them when it saves.

## Duets

- Each sung song in a program has a *Second voice*, which is *None* until chosen. The page never
  picks one, so *Fill the time* keeps the duets and adds solos.
- It's one of the group's singers who has learned the song's vocal, and takes no other lesson.
- The chosen singer isn't offered as the second voice, nor the other way round. With *Singer* on
  *Any*, someone else leads.
- The row and the sheet name the lead first, and the stage says which is the second voice.
- A duet lasts as long as the solo, and is one song for each of the two in the singers' counts.
- A duet whose second voice can't sing it is a song to fix. Deleting that student, or making the
  song an instrumental, resets the second voice to *None*.

Where the ticket was silent:

- **Rules 1 and 3 hold for the second voice too.** So a singer who has learned the vocal is only
  offered if the group could perform the duet: in a key that both can manage, and with someone else
  on any trumpet that overlaps the vocal. With *Key* on *Any*, choosing one can change the key.
- Deleting the lead resets *Singer* to *Any*, and keeps the second voice. If nobody else can lead,
  it's a song to fix, and doesn't become a solo.
- If another tab has just given a student one voice, choosing them for the other does nothing. A
  file that gives one student both is refused.
- An earlier version of the page opens a school that has duets, but drops them when it saves.

## What's proved

These are claims in site/src/rules, and hold for every school. They share three gaps:

- They cover the answers that the rules work out. That a button or a form asks for the right thing,
  and that the page then shows and saves the answer, is only tested.
- Which spellings make one title is only tested. Two that the page fails to match count as two songs.
- They say nothing of a call that panics or runs out of memory.

The claims say this:

- **Who plays.** Every song in a set keeps rules 1 to 3, and has exactly one singer, or none for an
  instrumental. It's in the first of its keys that the group shares. No spare player is left off a
  part that they could double.
- **Sets.** A group's set has each title that it can play exactly once, and nothing else. Its length
  is their sum.
- **Programs.** A song counts just when the group can play it as chosen, and no earlier song in the
  program has its title. Every other is a song to fix. A song that counts keeps rules 1 to 3, has the
  chosen singer and key, and is in the first key that works. The length is the songs that count,
  with a pause between each two. The singers, second voices and keys on offer are exactly those that
  work with the song's other choices.
- **Duets.** A song that counts has just the second voice that was chosen, or none. That student
  isn't the lead, is placed as a singer, knows the vocal, can manage the key, and isn't on a trumpet
  that overlaps it. A duet lasts as long as the solo, and is one song for each of its singers. *Fill
  the time* adds no duet, and the playable list has none. Whether a solo counts doesn't depend on
  duets. That *Any* settles on the same singer as before there were duets is only tested.
- **Planning.** A program starts with just the playable requests. A song can be added only if it's
  playable and its title isn't there yet. Taking out, moving or choosing for one song leaves the
  other songs and their choices. That a choice is recorded as it was made, and keeps the same song's
  other two, is only tested.
- ***Fill the time*** keeps every song and choice, skips what's left out, and adds the missing
  playable requests. It then adds the songs that run over least, with ties settled as above, or all
  of them if they fall short. That the card then shows that length, and that songs are added in
  running order, are only tested.
- **Cards.** A group is ready just when it has no song to fix, its program (or else its set) has
  every request and is long enough, and none of its students is double-booked. Ready or not, its
  requests, the time that it's short and its double bookings are exact. Each requested song is
  either in the set or unplayable, and never both. Which verdict comes first is only tested.
- **Lessons.** The list has every part that a placed student could learn to add a song to some
  group's playable list, once each, and no other. Each has the right groups, time and requests, and
  is in one row of *One part away*. The rows are in order under either ranking. Marking a part
  learned makes just the promised song playable, and loses none. It may not mend a song to fix, since
  lessons don't look at a program's choices.
- **Missing parts.** A song has something missing just when it can't be played, or in a program,
  can't be played as chosen. Outside a program, the students on its stage still keep rules 1 to 3,
  and each part either has a student or is marked as missing. The stage of a song to fix is only
  tested.
- **Suggestions.** The students who are found to complete a song are exactly the free ones who
  would. *Fill the gaps* only adds free students, on something that they play, and doesn't
  double-book them. That it adds anyone is only tested. Either kind of suggestion can still
  double-book those already in the group, by mending a song and so lengthening the program.
- ***Fill the gaps*** only says that a group meets its requests and fills its time if its card has
  every request, the whole time and nothing to fix. It never tells a group that's ready to fix or add
  to its program. Which message it gives otherwise is only tested.
- **A consistent school.** No change leaves two records with one id, a request for a missing song, a
  student placed on something that they don't play, or a program that names a missing song, key or
  student. A file or a saved school is checked for the same as it's read. A song is refused just when
  another has its title. Nobody knows a song that has just been added.
- **Changes.** Placing a student or marking a part changes that and nothing else. Saving or removing
  a song or a student spares the others, and takes from the invitations only what names something
  that has gone. Saving an invitation records its booking and leaves every group as it was. Removing
  one removes no other.
- **Running order.** Every song in the book has one place. Reordering a set saves its songs in the
  order that was asked for, and leaves each song that isn't playable in its place. That the playable
  list shows its songs in the order of those places is only tested.

One more claim, in app.stet, is about the page: an unreadable school is only discarded after a yes
to a question. That nothing else removes one is only tested.

## What's only tested

- Against slow models, on small random schools: that a song's gaps are as few as they can be, and
  that for a group with no program, *Fill the gaps* does as well as every free student would, with
  nobody to spare. It doesn't promise the smallest group. Models also check lineups and lessons,
  apart from their claims.
- On small random schools: that a solo or a duet has the lineup that the playable list would give
  the rest of its group, and that each voice of a duet to fix is either on stage or a gap.
- On drawn runs of planning: that a program has each title once, that its card adds up, and that no
  songs added by hand do better than *Fill the time*.
- On drawn songbooks: that after a move, a song that wasn't playable comes back where it would have.
- On drawn names: which of them are shortened, and to what.
- On drawn titles, and on each character in Unicode's first two planes: which titles are one song.
- On drawn runs of changes, damage, reloads, imitated crashes and discards: that the latest school
  is open, and the latest unreadable one is offered.
- By printing to PDF, on Letter and A4: that a sheet of 1 to 200 songs has each row and note whole
  and once, and no blank page.
- For each form: that what's typed isn't lost without a question, and that another tab's edits to
  the same record are kept.
- By examples: which students' names match, the warning of a repeated title, the reasons for gaps,
  that a set follows the running order, a candidate's "+1 song", "Left out", and the page itself,
  with its figures, singers' counts, stage, sheet, forms, undo, files and second tabs.

With 60 students, 80 songs and 8 groups, loading the page or filling a group's gaps took about half
a second. With 120 students and 200 songs, filling the gaps took four or five seconds, and 13
where a program nearly ran into seven other bookings. A change there took a quarter of a second, and
up to a second with all 200 songs in each of 8 programs. Filling 24 hours from 200 songs took a
tenth of a second.

## The code

site/src/rules has the rules, with no vars or views. Begin at lineups.stet, and for programs at
programs.stet, concerts.stet and planning.stet. planner.stet is the state, saving.stet keeps it in
the browser, words.stet has the wording, and site/src/views the screens. escuelita.tests is the
small school that the page tests work out by hand.

It uses Stet's look, data_table, sortable, undo, MultiSelect, dialog, toasts, menus, tooltips,
shortcuts, uploads, avatar and icons. It leaves out these parts:

- tabs, since screens and invitations are links that Back and a reload should keep.
- sortable's board for placing students, since a student can be on several instruments at once.
- sortable's board for adding to a program, since a song stays in the playable list too.
- menus' select for a singer or key, since plain names suit the browser's own.
- panes, since the two columns scroll with the page and stack on a phone.
- MultiSelect for keys, parts and requests, where checkboxes keep every choice in sight.
