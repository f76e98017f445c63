# Reviews

## 2027-01-09, of 40832c6

Four bugs, all seen in the built server.

### Bugs, worst first

**1. A volunteer who signs up with an email address can never take part.**
- Input: `POST /join` with the name `ann@example.org`, and then a researcher's
  `POST /studies/:id/listeners` with `{"name": "ann@example.org"}`.
- Right answer: 201 and her playlist, since README.md says that whoever joins is a listener, and that
  this route enrolls the listener with that name. Failing that, `/join` should refuse the name.
- What it did: `/join` gave 200 and a token, and she can log in and list her playlists. But enrolling
  her gave 404, "nobody has that name", though joining again gave 409, "that's already taken". The
  admin's `POST /password-resets` and `POST /researchers` gave 404 for her too. It's the same for
  `p01@lab` and `ann@`.

**2. A listener gets a sentence twice if a study lists one variant and the bank lists another.**
- Input: add "The grey colour faded." with `{"grey": ["gray"]}`, put it in a study, and enroll Ann.
  Replace its marking with one that has `{"colour": ["color"]}`. Then add "The gray color faded.",
  with another recording, put that in a second study, and enroll Ann.
- Right answer: 409 for the new sentence. By NOTES.md, two sentences are the same if they have "the
  same words apart from the variants that the bank or any study lists", and both variants are listed.
- What it did: it refused "The gray colour faded." and "The grey color faded.", but gave 201 for "The
  gray color faded.". Ann was dealt both, against SPEC.md and rule 1. README.md called this proved.

**3. In Turkish, a right answer loses a key word for its case.**
- Input: "İki kedi geldi.", with the key words İki and kedi, and the answer "iki kedi geldi". Or "Işık
  yandı.", with both words key, and the answer "ışık yandı" or "IŞIK YANDI".
- Right answer: 2 of 2 each time. README.md credits key words "whatever their case", and doesn't
  limit the language.
- What it did: 1 of 2, 1 of 2 and 0 of 2, with "iki" marked as a mistake for İki. The bank also took
  "iki kedi geldi" as a new sentence beside "İki kedi geldi.", and one listener was dealt both.

**4. The bank ignores a break between two digits, unless they're 0 to 9.**
- Input: add "उसने १.५ किलो लिया" (1.5 kilos), and then "उसने १५ किलो लिया" (15 kilos), with another
  recording. It's the same with the Arabic "١٫٥" and "١٥".
- Right answer: 201 for both, as for "Take bus 1.5 now" and "Take bus 15 now". NOTES.md says that a
  break between two digits makes a new sentence, and the marking keeps such a break in any script.
- What it did: 409 for the second, "The bank already has that sentence."

### For the owner to decide

Each was tried. All but the last two follow from README.md or NOTES.md, but could hurt a study.

- **Should a misheard word earn credit because it happens to be a join?** "The dog is nowhere" earns
  "now" in "The dog is now here", and "he was notable to come" earns "able" in "He was not able to
  come". Neither is listed as a confusion.
- **Should a missed space between two key words cost one of them?** "boykicked" earns only kicked, and
  "icecream" only the cream of "ice-cream". A hyphenated word can't be listed as one key word.
- **Should a slip beside an apostrophe be forgiven?** For "The dogs' bone broke", leaving out just the
  space ("dogs'bone") loses both key words. "we 'll" and "we' ll" lose "we'll".
- **Should guessing be free?** "boy girl man kicked threw hit football ball stone" gets 3 of 3.
- **Should "won" earn "won't"?** It does, even in a new study, if an earlier release stored the
  sentence with "won´t" and the key word won, until someone marks it afresh.
- **Should there be a way to link two sentences that studies already have?** One listener was dealt
  both "Two dogs ran" and "2 dogs ran", and listing "2" for two then got 409. The bank also takes "The
  gray rain-coat dripped" beside "The grey raincoat dripped", even with gray listed.
- **Is a researcher's word enough that a volunteer has one account?** A second account was dealt the
  same sentences as the first.
- **Should a slip by staff be undoable?** An enrollment uses up its sentences even if none is played.
  A listener who's appointed by mistake can never answer again, and dismissing them shuts them out.
- **Should the admin be able to answer for a listener?** They can, after resetting the password.
- **Should a misspelled query parameter be refused,** as a misspelled field is?
  `comparison?baseline=on&witout=ann` gives 200, with Ann still in it.
- **Should symbols count as punctuation?** "5" earns the key word in "It is -5 outside". The bank
  refuses "Add ¼ cup" after "Add ½ cup", and "It costs $5" after "It costs £5".

### Tried, with nothing wrong

- 4,818 random answers full of slips, variants, digits and apostrophes, in 25 studies, against a
  separately written model. Scores, numbers of slips, thresholds, each listener's thresholds,
  comparisons and their intervals all agreed, and the confusions matched a recount of the marks.
- Strangers and listeners on the staff's routes, reading before closing, odd names and settings, the
  limits of noise levels, and retries with an `Idempotency-Key`, also after a restart.
- Sixteen requests at once that enroll one listener in overlapping studies, add one sentence, answer
  one position, or answer while the study closes. A kill during answers lost none that was accepted.
- A data folder that was cut short, missing a file, linked, in use, or written by the first release.
- The largest study, with ten 60-byte variants of every word: 4 seconds and 270 MB to report, and
  answers to another study weren't held up. With 300 studies of 2,000 sentences that all end in the
  same word, adding a sentence took half a second.

## 2027-01-09, of 4b0d29d

A second look at the same code, where the review above didn't go. Four more bugs, all seen in the
built server.

### Bugs, worst first

**1. The order of a study's list of sentences decides their settings, so a setting that does nothing
can come out `better`.**
- Input: a study with the settings off and on, the levels 60 and 70, one repeat, and 16 sentences of
  four key words, listed with a harder and an easier one by turns, as when two talkers alternate.
  Enroll four listeners. Whatever the setting, they hear 3 key words of a harder sentence at 60 and 0
  at 70, and 4 and 1 of an easier one.
- Right answer: neither setting is tied to one kind of sentence, so `comparison?baseline=off` finds a
  benefit only by chance. SPEC.md asks for a balanced playlist, and README.md says that about one in
  twenty settings that make no difference come out `better` or `worse`. It doesn't say that the
  list's order matters.
- What it did: every odd-numbered sentence was played with off, and every even-numbered one with on.
  The comparison gave 3.4 dB, from 3.4 to 3.4, and `better`, with no warning and no easy sentences.
- At a real size: 720 sentences from two alternating talkers 2 dB apart, five levels, four repeats and
  15 simulated listeners. Identical settings came out `better` in 10 studies of 10, by 1.5 to 2.4 dB.
  With the same list shuffled, all 10 were `unclear`. With 200 or 400 sentences, each setting still got
  one talker twice as often as the other.

**2. A researcher whom a thief appointed can't be found, and so keeps their access.**
- Input: a thief changes the admin's password, joins as `qx7mole`, and appoints that account. The
  owner follows "If a password leaks" in README.md: restart with a new admin, and dismiss the old one.
- Right answer: the new admin can carry out step 3, "Dismiss anyone whom the thief appointed, and
  reset any password that they set". Both take a name.
- What it did: no route lists researchers or members. The log has only ids, as in "m0664… now has role
  1", and dismissing by that id gave 404. The name was only in the data folder's binary file. The
  thief's account went on to read the bank, and closed an open study for good.

**3. In German, a different word earns a key word if it has ss for ß.**
- Input: "Er trinkt in Maßen." (in moderation), with the key words trinkt and Maßen, and the answer "er
  trinkt in Massen" (in bulk). The two have different vowels. So do "Busse" and "Buße".
- Right answer: 1 of 2, with a confusion if it's typed twice. By rule 2, only the word or a listed
  spelling earns it, and these differ in more than case. "Er trinkt in Massen." is a new sentence.
- What it did: 2 of 2, with both words shown as "massen", and no confusion. "Buße" earned Busse too.
  Adding "Er trinkt in Massen." gave 409.

**4. A listener who's appointed can read a sentence and then answer it, by a request begun earlier.**
- Input: an enrolled listener sends the headers of `POST /playlists/:id/answers`, and holds back the
  body. The admin appoints them. They read their playlist and the bank, and 40 seconds later send the
  body, with the sentence's text.
- Right answer: 403, as a new request of theirs got. NOTES.md says that a listener who's appointed can
  no longer answer.
- What it did: 204, and after closing the answer counted as 3 of 3. This takes intent and timing.

### For the owner to decide

Each was tried, and could hurt a study.

- **Should a skipped trial count as nothing heard?** A listener who heard one of four sentences at 70
  got a threshold of 66.7 by sending three empty answers, and `never_below_half` by skipping them.
- **Should the results be able to leave out an ineligible listener?** Only a comparison can.
  `results?without=ann` gives 200, with Ann still in it.
- **Should "1,000" be "1000"?** "2,000" doesn't earn the key word 2000, and is refused as a variant.
  The bank takes both "It cost 1,000 pounds." and "It cost 1000 pounds.", and one listener got both.
- **Should a mistake in a sentence be mendable once a study has it?** The right text with the same
  recording gets 409, and so does the same text with the right recording. Neither the sentence nor the
  study can be deleted.
- **Should "I don't know" be a confusion?** Typed twice for "The grey cat sat down.", it's listed as
  "i" for grey, "don't" for cat and "know" for sat.
- **Which languages is this for?** A right answer in Chinese, typed without spaces as usual, got 0 of
  3. Greek typed in capitals, which drop their accents, got 0 of 2.

### Tried, with nothing wrong

- One data folder taken through five earlier releases and this one, each built from the history, with
  new sentences, listeners and studies under each. 2,019 rereadings of closed studies matched byte for
  byte, and nobody got a sentence twice. The release before this one refuses the upgraded folder.
- Easy sentences in those 24 studies against a model in exact fractions, and every list in pages of 1
  to 1,000. The rotation of sentences from a shuffled list, for new and returning listeners.
- Requests held open while their sender was dismissed or demoted, or their password was changed.
  Replaying `/join` and `/login` by `Idempotency-Key` after a change of password. Dismissing names
  with `%`, `?`, `#` or `\`, and an admin who's named by an email address.
- Answers with broken JSON or UTF-8, control characters, and positions out of range.
- A data file that couldn't grow: writes got 507, and a restart had exactly those that were accepted.
- Twelve reports at once on the largest study, with every typed word wrong: all 200, within 13 seconds
  and 410 MB, and an answer to another study wasn't held up.
