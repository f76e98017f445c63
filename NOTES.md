# Notes

## Open questions about the spec
- If an earlier release let in two sentences that now count as the same, should their key words still
  be open to change? They stay unlinked, but a new marking is compared like any other. So it gets 409
  while they'd still be the same, even if it adds no variant.

## Rules that must always hold
1. No listener ever gets the same sentence twice, even in a later study, in any mix of its listed
   spellings.
2. One typed word earns credit for only one key word, and only if it's that word or a listed
   spelling of it, one of the two pieces of a split, or that word run together with its neighbor.
3. A setting whose results never cross the halfway point is out of range, and has no threshold.
4. Answers are sealed: nobody can change one, and nobody can read one until its study has closed.
5. Listeners get no feedback: they never see a sentence, a score or which setting they heard.
6. A playlist is balanced: it has every setting at every noise level equally often.
7. A closed study stays closed, and reads the same on every later release.
8. Which of the six apostrophes a listener types (' ‘ ’ ʼ ´ `) makes no difference to a newly added
   sentence's score.
9. Even after a restart, a replaced password and its tokens don't work, and a dismissed admin stays
   out unless they're appointed again.
10. Only listeners with a real threshold under both settings affect a benefit, and a comparison's
    four counts add up to everyone enrolled.
11. Swapping the baseline and the setting gives exactly the mirror image, with the same counts.
12. The listeners' key words add up to those in the results, at each setting and level.
13. Forgiving a missed or stray space never lowers an answer's score.
14. An answer that scores the same whether or not spaces are forgiven has exactly the same marks.
15. Where a sentence stands in a study's list never decides its setting or noise level. A study that
    was made before this rule keeps its rotation.
16. Whoever can join can be enrolled, and their name works wherever a name is taken.
17. An admin can find everyone who has a researcher's access.

## Other rules
- A listener is an account. Anyone may sign up, but only a researcher enrolls someone in a study, and
  so vouches that the volunteer has no other account. An account can't be deleted, since that would
  forget which sentences it was given.
- The admin is trusted with listeners' accounts.
- An admin can dismiss, reset or appoint an earlier admin, but not themselves or a newer one. Those
  who were added before admins had ranks are equals. Starting the server dismisses nobody, and
  readmits nobody.
- An earlier admin who's appointed becomes a plain researcher, whether or not they'd been dismissed.
- The institute plays the audio. The service keeps each recording's name, and shows the playlist only
  to researchers.
- Two sentences are the same when they have the same recording, or the same letters apart from case,
  spaces and punctuation, or the same words apart from variants. For that, each has all the variants
  that the bank and any study list for it, taken together. A break between two digits counts. Any
  other difference makes a new sentence, such as an unlisted "2" for "two", or a variant along with a
  different hyphen.
- Two sentences that studies already have can't be linked. The variant that would do it is refused.
- If an earlier release let in two sentences that now count as the same, both stay, and a listener can
  be dealt both.
- A sentence counts as given once it's dealt, even if it's never played or answered.
- A variant that a study has keeps that spelling of the sentence out of the bank, even after the
  variant is dropped. The study still marks answers by its own list alone.
- All researchers share the bank and the studies, and any of them may close a study.
- A researcher can't be enrolled, and a listener who's appointed can no longer answer. A dismissed
  researcher is shut out, and doesn't become a listener again.
- Listeners see a study's title, so it shouldn't give away what's compared.
- Positions may be answered in any order.
- A key word that its sentence has twice counts twice, and has to be typed twice.
- Hyphens and other punctuation split words. Accents count, and so does an apostrophe inside a word.
  A variant is a single word, and only applies to its own sentence.
- The six apostrophes count alike in answers, sentences, key words and variants, in every study that
  hadn't closed before ´ and ` were among them.
- A sentence that was stored before then has a word such as "Pat´s" in pieces, and now they're read
  as one word. That's a key word if any piece was, and only one, because of rule 2. A key piece, such
  as "Pat", still earns it too, and the bank lists that as a variant until it's marked afresh. That
  variant doesn't keep another sentence out of the bank.
- İ, I and i are one letter, and ı is another, in every study that hadn't closed before they were.
  That holds for sentences that were already stored. If one has both "İyi" and "iyi", it now has one
  word twice, so each is a key word if either was, and has the variants of both.
- Full-width letters are different letters.
- Extra words cost nothing, up to an answer's 60.
- A key word is also earned by a split, which is two typed words in a row that spell it, or by a typed
  word that runs it together with the word spoken just before or after. Either word may be in a listed
  spelling. That holds in every study that hadn't closed before spaces were forgiven.
- Neither way joins two digits, in any script, or adds or drops an apostrophe inside a word. An
  apostrophe at a word's end isn't part of it, so "dogs' bone" runs together as "dogsbone".
- A word that's run together doesn't use up the neighbor, so "boykicked kicked" earns both. Nor does it
  count as getting the neighbor right. Only key words are earned in these two ways.
- Among alignments that credit equally many key words, the one with the fewest splits and run-together
  words wins, and then the one with the most other words right. A wrong word is then paired with the
  spoken word whose beginning and end it shares most of.
- Touching half isn't crossing it. A threshold needs a level where more than half was heard, and a
  louder one where less was. Results that only rise through half as the noise grows are out of range.
- If results fall through half more than once, the quietest fall gives the threshold, and the setting
  is marked `irregular`.
- A level that's at exactly half, between one above and one below, is the threshold. If there are
  several in a row, it's midway between the first and the last.
- A threshold is rounded to the nearest tenth of a decibel, and a tie goes to the louder.
- A comparison's baseline is spelled exactly as the study has it, since two settings may differ only
  in case. An unknown study gets 404 and an open one 409, even if the baseline or a name is wrong too.
- A listener who was later appointed or dismissed is still listed and compared, unless they're named
  in `without`.
- Student's t isn't rounded to four decimals before it's used.
- Results, listeners' thresholds and comparisons aren't stored, but worked out whenever they're asked
  for, by the edition of the marking and the statistics that the study closed under. So to keep rule
  7, a change to either is a new edition.
