# Notes

## Open questions about the spec
- **Who is a listener?** Here it's an account. Anyone may sign up, but only a researcher enrolls
  someone in a study, and so vouches that the volunteer has no other account. An account can't be
  deleted, since that would forget which sentences it was given.
- **Does touching half count as crossing it?** Here it doesn't. A threshold needs a level where more
  than half was heard, and a louder one where less was. Results that only rise through half as the
  noise grows are out of range too.
- **What if results fall through half more than once?** The quietest fall gives the threshold, and
  the setting is marked `irregular`.
- **Who plays the audio?** The institute does. The service keeps each recording's name, and shows
  the playlist only to researchers.

## Rules that must always hold
1. No listener ever gets the same sentence twice, even in a later study.
2. One typed word earns credit for only one key word, and only if it's that word or a listed
   spelling of it.
3. A setting whose results never cross the halfway point is out of range, and has no threshold.
4. Answers are sealed: nobody can change one, and nobody can read one until its study has closed.
5. Listeners get no feedback: they never see a sentence, a score or which setting they heard.
6. A playlist is balanced: it has every setting at every noise level equally often.
7. A closed study stays closed, and its results never change.
