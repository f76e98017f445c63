# Notes

## Open questions about the spec
There are none.

## Rules that must always hold
1. No listener ever gets the same sentence twice, even in a later study, in any mix of its listed
   spellings.
2. One typed word earns credit for only one key word, and only if it's that word or a listed
   spelling of it, one of the two pieces of a split, or that word run together with its neighbor.
3. A setting whose results never cross the halfway point is out of range, and has no threshold.
4. Answers are sealed: nobody can change one, and nobody can read one until its study has closed.
5. Listeners get no feedback: they never see a sentence, a score or which setting they heard.
6. A playlist is balanced: it has every setting at every noise level equally often.
7. A closed study stays closed, and reads the same on every later release.
8. Which of the six apostrophes a listener types (' ‘ ’ ʼ ´ `) makes no difference to a newly added
   sentence's score.
9. Even after a restart, a replaced password and its tokens don't work, and a dismissed admin stays
   out unless they're appointed again.
10. Only listeners with a real threshold under both settings affect a benefit, and a comparison's
    four counts add up to everyone enrolled.
11. Swapping the baseline and the setting gives exactly the mirror image, with the same counts.
12. The listeners' key words add up to those in the results, at each setting and level.
13. Forgiving a missed or stray space either raises an answer's score, or leaves its marks exactly as
    they were.
14. Where a sentence stands in a new study's list never decides its setting or noise level.
15. Whoever can join can be enrolled, and their name works wherever a name is taken.
16. An admin can find everyone who has a researcher's access.

## Other rules
These are the ones that neither SPEC.md nor README.md gives.

### Accounts
- A researcher who enrolls a volunteer vouches that they have no other account. An account can't be
  deleted, since that would forget which sentences it was given.
- A researcher can't be enrolled, and a listener who's appointed can't begin another answer. A
  dismissed researcher is shut out, and doesn't become a listener again.
- An earlier admin who's appointed becomes a plain researcher, whether or not they'd been dismissed.

### Studies
- All researchers share the bank and the studies, and any of them may close a study.
- A sentence counts as given once it's dealt, even if it's never played or answered.
- Listeners see a study's title, so it shouldn't give away what's compared.
- Positions may be answered in any order.

### Marking
- A key word that its sentence has twice counts twice, and has to be typed twice.
- Hyphens and other punctuation split words. An apostrophe inside a word is part of it, and one at a
  word's end isn't, so "dogs' bone" runs together as "dogsbone".
- A variant is a single word, and only applies to its own sentence.
- A word that's run together doesn't use up the neighbor, so "boykicked kicked" earns both. Nor does it
  count as getting the neighbor right. Only key words are earned by a split or by running together.
- Among alignments with equally many key words and equally few slips, the one with the most other
  words right wins. A wrong word is then paired with the spoken word whose beginning and end it shares
  most of.
- A word that was stored in pieces, such as "Pat´s", is one key word if any piece was key. The bank
  lists each key piece as a variant of it, until the sentence is marked afresh.
- A sentence that was stored with both "İyi" and "iyi" has one word twice. Each is a key word if either
  was, and has the variants of both.

### Results
- A threshold is rounded to the nearest tenth of a decibel, and a tie goes to the louder.
- A comparison's baseline is spelled exactly as the study has it, since two settings may differ only
  in case. An unknown study gets 404 and an open one 409, even if the baseline or a name is wrong too.
- A listener who was later appointed or dismissed is still listed and compared, unless they're named
  in `without`.
- Student's t isn't rounded to four decimals before it's used.
