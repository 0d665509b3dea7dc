# Reviews

## 2027-01-09, after duets (2e0f87e)

Three bugs, none of them in duets. All were seen on the built page, in Chromium.

### What was tried

- 120 random schools with programs and duets, against a separate brute-force model. After each
  choice, removal from a chair and reload, the rows, the choices on offer, the singers' counts, the
  length and whether the card was ready or double-booked all agreed. So did each *Fill the time* and
  set sheet.
- Duets by keyboard and on a phone, a double click, Undo inside a form, two tabs, a tab with the page
  from before duets, a killed browser and a full storage.
- Files that were cut short, empty, doubled, had a byte-order mark or gave one student both voices,
  and replacing a school and getting it back.
- Odd titles, a songbook of 200 songs, and printing sheets of 3 to 195 songs to PDF.

### Bugs

Each starts from the sample, with Marisol’s quinceañera open.

**1. A song is counted twice if its apostrophe is typed once as ´.**

- Input: add the song `Pa' Todo el Año`, 3:00 in G, with only the vocal required, and tick it for
  Lupe. Add it again as `Pa´ Todo el Año`, with the accent key of a Spanish keyboard (U+00B4).
- Right answer: the second is refused, as it is with a curly ’, and the card stays at "32:30 of 30
  min". SPEC.md counts each song once, and README.md knows a title whatever its accents or
  punctuation.
- Seen: it's saved with no warning. The playable list has both, the card reads "35:30 of 30 min", and
  a program takes both. The songbook also accepts the title with a backtick for its apostrophe.

**2. A song loses its place in the running order if the list is first reordered while it isn't
playable.**

- Input: the playable list opens with México Lindo y Querido, Las Mañanitas and Sabor a Mí. Take
  Sofía off the singers, which drops the first and third. Move the last song, Si Nos Dejan, up one.
  Place Sofía as a singer again.
- Right answer: the two are first and third again, as they are if nothing is moved. README.md says
  "A song keeps its place in the running order while it isn't playable."
- Seen: they're ninth and tenth, so the set's opening song is now next to last.

**3. The set sheet prints with blank pages after it.**

- Input: open *Set sheet*, and print it on Letter paper. Then start a program, press *Fill the time*,
  and print again.
- Right answer: one page each time, since the ten songs fit on one.
- Seen: three pages, of which two are blank, and then four, of which three are. A program of 30
  songs took three pages and four blank ones.

### For the owner to decide

Each was seen, and README.md or a claim allows it.

- ***Fill the gaps* can double-book a group that was ready.** Remove Casa del Sol, cut Marisol to 10
  minutes, and move Doña Elena to Saturday 4:10 pm for 5. Start and fill Marisol's program, and take
  Sofía off the singers: Doña Elena is "Ready to play". *Fill the gaps* places Sofía, which mends two
  songs, and both cards turn "Double-booked" over Beto, Lupe and Mateo. Only the students who are
  added are checked. Should it check the rest?
- ***Fill the gaps* can say that all is well beside a song to fix.** Place Sofía as a singer for Doña
  Elena, start and fill the program, make her the second voice of De Colores, and take her off
  again. The card reads "12:30 of 15 min" and "1 song to fix", and Sofía is free, but the button says
  "This group already meets its requests and fills its time."
- **The stage offers lessons that don't mend a song to fix.** In Marisol's program, choose Sofía for
  México Lindo y Querido, and take her off the singers. Its stage says that Lupe could learn the
  vocal. *Mark learned* says that it's now playable, but it's a song to fix until its singer is
  changed too. "Using it" in README.md promises a step that would mend it, while "Programs" has
  lessons go by everything playable.
- **Choosing a second voice can change the band's key, and only the key's badge shows it.** Once
  Mateo and Beto know De Colores in D, making Valeria its second voice for Doña Elena moves it from G
  to D.
- **Spacing inside a word makes another song.** `ElRey` is accepted beside `El Rey`, and
  `Cu-cu-rru-cu-cú Paloma` beside `Cucurrucucú Paloma`.
- **On a phone, the stage cuts off names that share a first name.** At 390 pixels, a duet of María
  Ortega and María Herrera shows as "María …" and "María H…". The row and the sheet have both in full.
- **Two losses that README.md names do happen.** A second unreadable school replaces the first, and a
  reload loses a change that the storage had no room for, after a warning.

One named loss didn't happen. A tab with the page from before duets, left open beside today's, kept
the duets: it said that its own change couldn't be saved.
