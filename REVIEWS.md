# Reviews

## 2027-01-09, after duets (2e0f87e)

Three bugs, none of them in duets. All were seen on the built page, in Chromium.

### What was tried

- 120 random schools with programs and duets, against a separate brute-force model. After each
  choice, removal from a chair and reload, the rows, the choices on offer, the singers' counts, the
  length and whether the card was ready or double-booked all agreed. So did each *Fill the time* and
  set sheet.
- Duets by keyboard and on a phone, a double click, Undo inside a form, two tabs, a tab with the page
  from before duets, a killed browser and a full storage.
- Files that were cut short, empty, doubled, had a byte-order mark or gave one student both voices,
  and replacing a school and getting it back.
- Odd titles, a songbook of 200 songs, and printing sheets of 3 to 195 songs to PDF.

### Bugs

Each starts from the sample, with Marisol’s quinceañera open.

**1. A song is counted twice if its apostrophe is typed once as ´.**

- Input: add the song `Pa' Todo el Año`, 3:00 in G, with only the vocal required, and tick it for
  Lupe. Add it again as `Pa´ Todo el Año`, with the accent key of a Spanish keyboard (U+00B4).
- Right answer: the second is refused, as it is with a curly ’, and the card stays at "32:30 of 30
  min". SPEC.md counts each song once, and README.md knows a title whatever its accents or
  punctuation.
- Seen: it's saved with no warning. The playable list has both, the card reads "35:30 of 30 min", and
  a program takes both. The songbook also accepts the title with a backtick for its apostrophe.

**2. A song loses its place in the running order if the list is first reordered while it isn't
playable.**

- Input: the playable list opens with México Lindo y Querido, Las Mañanitas and Sabor a Mí. Take
  Sofía off the singers, which drops the first and third. Move the last song, Si Nos Dejan, up one.
  Place Sofía as a singer again.
- Right answer: the two are first and third again, as they are if nothing is moved. README.md says
  "A song keeps its place in the running order while it isn't playable."
- Seen: they're ninth and tenth, so the set's opening song is now next to last.

**3. The set sheet prints with blank pages after it.**

- Input: open *Set sheet*, and print it on Letter paper. Then start a program, press *Fill the time*,
  and print again.
- Right answer: one page each time, since the ten songs fit on one.
- Seen: three pages, of which two are blank, and then four, of which three are. A program of 30
  songs took three pages and four blank ones.

### For the owner to decide

Each was seen, and README.md or a claim allows it.

- ***Fill the gaps* can double-book a group that was ready.** Remove Casa del Sol, cut Marisol to 10
  minutes, and move Doña Elena to Saturday 4:10 pm for 5. Start and fill Marisol's program, and take
  Sofía off the singers: Doña Elena is "Ready to play". *Fill the gaps* places Sofía, which mends two
  songs, and both cards turn "Double-booked" over Beto, Lupe and Mateo. Only the students who are
  added are checked. Should it check the rest?
- ***Fill the gaps* can say that all is well beside a song to fix.** Place Sofía as a singer for Doña
  Elena, start and fill the program, make her the second voice of De Colores, and take her off
  again. The card reads "12:30 of 15 min" and "1 song to fix", and Sofía is free, but the button says
  "This group already meets its requests and fills its time."
- **The stage offers lessons that don't mend a song to fix.** In Marisol's program, choose Sofía for
  México Lindo y Querido, and take her off the singers. Its stage says that Lupe could learn the
  vocal. *Mark learned* says that it's now playable, but it's a song to fix until its singer is
  changed too. "Using it" in README.md promises a step that would mend it, while "Programs" has
  lessons go by everything playable.
- **Choosing a second voice can change the band's key, and only the key's badge shows it.** Once
  Mateo and Beto know De Colores in D, making Valeria its second voice for Doña Elena moves it from G
  to D.
- **Spacing inside a word makes another song.** `ElRey` is accepted beside `El Rey`, and
  `Cu-cu-rru-cu-cú Paloma` beside `Cucurrucucú Paloma`.
- **On a phone, the stage cuts off names that share a first name.** At 390 pixels, a duet of María
  Ortega and María Herrera shows as "María …" and "María H…". The row and the sheet have both in full.
- **Two losses that README.md names do happen.** A second unreadable school replaces the first, and a
  reload loses a change that the storage had no room for, after a warning.

One named loss didn't happen. A tab with the page from before duets, left open beside today's, kept
the duets: it said that its own change couldn't be saved.

## 2027-01-09, a second look (efe57aa)

Two more bugs, of which neither loses data. Both were seen on the built page, in Chromium. The code
hasn't changed since the review above, so its three bugs are still open.

### What was tried

- 60 random schools without programs, against a separate brute-force model. The songbook's keys and
  parts short, all 236 lessons and their order by time, the roster's double bookings (some across
  midnight) and each *Fill the gaps* agreed.
- *Fill the gaps* where a program nearly runs into the next booking, and with 120 students.
- Odd text for the minutes, Escape and Back pressed again and again in a form, Undo while a song is
  picked up, and a pause that's half typed when another tab changes the program.
- Searching, filtering and paging the tables, and names that are pasted.
- Reloading, closing the tab or quitting just after a change, blocked storage, plain HTTP, and a file
  in Windows-1252, which is refused.
- Printing in dark mode and on A4, the sheet on a phone, and a laptop's short window.

### Bugs

Each starts from the sample, with Marisol’s quinceañera open.

**1. *Fill the gaps* passes over a free student who would add a song, and says that there's none.**

- Input: start a program, press *Fill the time*, and set the pause to 10. Take Sofía off the guitar
  and Renata off the trumpet. Move Casa del Sol to 4:30 pm, and place Renata on its trumpet. Go back
  to Marisol, and press *Fill the gaps* twice.
- Right answer: Renata is placed. She brings back El Rey and Jarabe Tapatío, and the program ends at
  4:27:40, in time for Casa del Sol. README.md says that *Fill the gaps* "does as well as every free
  student would".
- Seen: the first press places Tomás, who brings back only El Rey, for "24:45 of 30 min". The second
  says "The students who are free at that time can’t add any more songs." Yet the stage of Jarabe
  Tapatío says "Renata Mora is free, and would complete it on trumpet". *Place* then gives "27:40 of
  30 min", with nobody double-booked.

**2. Two students get the same name on the set sheet if one's accent is a separate character.**

- Input: rename Lupe Ortega to `María Ortega`. Rename Ana Reyes to `María Reyes`, with the í as an i
  and U+0301, as it can be when it's pasted from a PDF or a file's name. The two look alike.
- Right answer: both are named in full, as two Marías are when they're typed, so that each can tell
  which part is hers.
- Seen: the sheet has "Violin 1: María · Violin 2: María", and the singer of Las Mañanitas is
  "María". The stage has two called "María" as well.

### For the owner to decide

Each was seen, and neither SPEC.md nor README.md clearly rules it out.

- **Without a program, a set that runs into the next booking gets no warning.** Cut Marisol to 10
  minutes, drop its request for El Son de la Negra, and move Doña Elena to Saturday 4:10 pm. Marisol
  is "Ready to play" at "29:30 of 10 min", and its sheet keeps Lupe, Mateo and Beto until 4:29:30.
  README.md says that such a group performs its whole set, but is only busy for its booking.
- **In a short window, the lower chairs stay out of sight until the page's end.** At 1366 by 650,
  with Marisol's program filled, the Vihuela, Guitar and Guitarrón boxes are below the edge for 1,400
  pixels of scrolling. Tab goes to them without showing them.
- **A pause that's typed is lost without a question,** on Back or a reload, unless Enter was pressed
  or the field was left.
- **A group that was left unnamed keeps its host's old name.** Once "The Garsia wedding" is corrected
  to "The García wedding", the sheet is still headed "Mariachi for The Garsia wedding".
- ***Fill the gaps* can freeze the page for 13 seconds,** and then add nobody. That took 200 songs,
  nearly 120 students, and seven groups due at 4:30, after one whose program would overrun once it
  had a vihuela and a guitarrón. Without the program it took under a second.
- **The built page doesn't open from a file.** It says "Put it on a web server." A host of plain
  files is enough. Is that what SPEC.md means by "no server"?

After a killed browser, the earlier school was on the screen for under a tenth of a second. So the
loss that README.md names for that moment would be hard to meet.
