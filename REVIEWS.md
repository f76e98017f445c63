# Reviews

## 2027-01-09, of 40832c6

Four bugs, all seen in the built server.

### Bugs, worst first

**1. A volunteer who signs up with an email address can never take part.**
- Input: `POST /join` with the name `ann@example.org`, and then a researcher's
  `POST /studies/:id/listeners` with `{"name": "ann@example.org"}`.
- Right answer: 201 and her playlist, since README.md says that whoever joins is a listener, and that
  this route enrolls the listener with that name. Failing that, `/join` should refuse the name.
- What it did: `/join` gave 200 and a token, and she can log in and list her playlists. But enrolling
  her gave 404, "nobody has that name", though joining again gave 409, "that's already taken". The
  admin's `POST /password-resets` and `POST /researchers` gave 404 for her too. It's the same for
  `p01@lab` and `ann@`.

**2. A listener gets a sentence twice if a study lists one variant and the bank lists another.**
- Input: add "The grey colour faded." with `{"grey": ["gray"]}`, put it in a study, and enroll Ann.
  Replace its marking with one that has `{"colour": ["color"]}`. Then add "The gray color faded.",
  with another recording, put that in a second study, and enroll Ann.
- Right answer: 409 for the new sentence. By NOTES.md, two sentences are the same if they have "the
  same words apart from the variants that the bank or any study lists", and both variants are listed.
- What it did: it refused "The gray colour faded." and "The grey color faded.", but gave 201 for "The
  gray color faded.". Ann was dealt both, against SPEC.md and rule 1. README.md called this proved.

**3. In Turkish, a right answer loses a key word for its case.**
- Input: "İki kedi geldi.", with the key words İki and kedi, and the answer "iki kedi geldi". Or "Işık
  yandı.", with both words key, and the answer "ışık yandı" or "IŞIK YANDI".
- Right answer: 2 of 2 each time. README.md credits key words "whatever their case", and doesn't
  limit the language.
- What it did: 1 of 2, 1 of 2 and 0 of 2, with "iki" marked as a mistake for İki. The bank also took
  "iki kedi geldi" as a new sentence beside "İki kedi geldi.", and one listener was dealt both.

**4. The bank ignores a break between two digits, unless they're 0 to 9.**
- Input: add "उसने १.५ किलो लिया" (1.5 kilos), and then "उसने १५ किलो लिया" (15 kilos), with another
  recording. It's the same with the Arabic "١٫٥" and "١٥".
- Right answer: 201 for both, as for "Take bus 1.5 now" and "Take bus 15 now". NOTES.md says that a
  break between two digits makes a new sentence, and the marking keeps such a break in any script.
- What it did: 409 for the second, "The bank already has that sentence."

### For the owner to decide

Each was tried. All but the last two follow from README.md or NOTES.md, but could hurt a study.

- **Should a misheard word earn credit because it happens to be a join?** "The dog is nowhere" earns
  "now" in "The dog is now here", and "he was notable to come" earns "able" in "He was not able to
  come". Neither is listed as a confusion.
- **Should a missed space between two key words cost one of them?** "boykicked" earns only kicked, and
  "icecream" only the cream of "ice-cream". A hyphenated word can't be listed as one key word.
- **Should a slip beside an apostrophe be forgiven?** For "The dogs' bone broke", leaving out just the
  space ("dogs'bone") loses both key words. "we 'll" and "we' ll" lose "we'll".
- **Should guessing be free?** "boy girl man kicked threw hit football ball stone" gets 3 of 3.
- **Should "won" earn "won't"?** It does, even in a new study, if an earlier release stored the
  sentence with "won´t" and the key word won, until someone marks it afresh.
- **Should there be a way to link two sentences that studies already have?** One listener was dealt
  both "Two dogs ran" and "2 dogs ran", and listing "2" for two then got 409. The bank also takes "The
  gray rain-coat dripped" beside "The grey raincoat dripped", even with gray listed.
- **Is a researcher's word enough that a volunteer has one account?** A second account was dealt the
  same sentences as the first.
- **Should a slip by staff be undoable?** An enrollment uses up its sentences even if none is played.
  A listener who's appointed by mistake can never answer again, and dismissing them shuts them out.
- **Should the admin be able to answer for a listener?** They can, after resetting the password.
- **Should a misspelled query parameter be refused,** as a misspelled field is?
  `comparison?baseline=on&witout=ann` gives 200, with Ann still in it.
- **Should symbols count as punctuation?** "5" earns the key word in "It is -5 outside". The bank
  refuses "Add ¼ cup" after "Add ½ cup", and "It costs $5" after "It costs £5".

### Tried, with nothing wrong

- 4,818 random answers full of slips, variants, digits and apostrophes, in 25 studies, against a
  separately written model. Scores, numbers of slips, thresholds, each listener's thresholds,
  comparisons and their intervals all agreed, and the confusions matched a recount of the marks.
- Strangers and listeners on the staff's routes, reading before closing, odd names and settings, the
  limits of noise levels, and retries with an `Idempotency-Key`, also after a restart.
- Sixteen requests at once that enroll one listener in overlapping studies, add one sentence, answer
  one position, or answer while the study closes. A kill during answers lost none that was accepted.
- A data folder that was cut short, missing a file, linked, in use, or written by the first release.
- The largest study, with ten 60-byte variants of every word: 4 seconds and 270 MB to report, and
  answers to another study weren't held up. With 300 studies of 2,000 sentences that all end in the
  same word, adding a sentence took half a second.
