# Sentences Through the Noise

This is an HTTP service for comparing noise reduction settings, such as those of a hearing aid. A
hearing institute plays recorded sentences to volunteers through background noise, and they type what
they heard. The service decides what each volunteer is played, and keeps what they type under seal.
Afterward it reports how much noise each setting let them understand speech through, and whether a gap
between two settings is more than chance. The institute keeps and plays the audio.

## How a study works

1. Researchers add sentences to the **bank**. Each has **key words**, which are the ones that count
   toward a score. A word may also have **variants**, which are other spellings that do as well.
   Together, those are the sentence's **marking**.
2. A researcher makes a **study** from some of those sentences, the **settings** to compare and some
   **noise levels** in decibels. A higher level is more noise.
3. Volunteers join as **listeners**, and a researcher enrolls them. Each is dealt a **playlist**, which
   is a list of trials. A **trial** is one sentence, to be played with one setting at one level.
4. The institute plays each trial, and the listener types an **answer**. They get no feedback, and
   nobody can read an answer yet.
5. A researcher **closes** the study. Each answer is then **marked**, by counting the key words in it.
6. The results give each setting's **threshold**, which is the noise level at which half of the key
   words were heard. A higher threshold is better. A **comparison** says whether one setting really
   did better than another.

## Running it

    stet build
    ADMIN_NAME=ada ADMIN_PASSWORD='a long password' tmp/main

That makes Ada the **admin**, a researcher who can also appoint others. The server listens on `HOST`
and `PORT` (127.0.0.1:8080), and keeps its data in the folder `DATA` (data). If an earlier release
wrote that folder, read [Upgrading](#upgrading) first.

This script runs a whole study on that new server, with four pretend listeners. Save it as example.py,
and run `python3 example.py` in another terminal. To run it again, start with an empty data folder,
since the bank won't take a sentence twice.

```python
import json, os, urllib.request

def call(token, path, body=None):  # With a body it's a POST, and without one a GET.
    data = None if body is None else json.dumps(body).encode()
    request = urllib.request.Request(os.getenv("URL", "http://127.0.0.1:8080") + path, data)
    request.add_header("Content-Type", "application/json")
    if token:
        request.add_header("Authorization", f"Bearer {token}")
    return json.loads(urllib.request.urlopen(request).read() or "null")

ada = call(None, "/login", {"name": "ada", "password": "a long password"})["token"]

# Fill the bank. Here every word but the first is a key word.
key_words = {}
for number, text in enumerate(
    ["The grey cat sat down", "A big dog ran home", "She washed two red cups", "Our old bus came late"]
):
    keys = text.split()[1:]
    added = call(ada, "/sentences", {"text": text, "recording": f"{number}.wav", "key_words": keys})
    key_words[added["id"]] = keys

design = {"settings": ["off", "on"], "noise_levels_db": [60, 70], "repeats": 1}
study = call(ada, "/studies", {"title": "Pilot", "sentences": list(key_words), **design})["id"]

# This is how many of a sentence's four key words each listener hears, by setting and level.
hearing = {
    "ann": {"off": {60: 3, 70: 0}, "on": {60: 4, 70: 1}},
    "bob": {"off": {60: 4, 70: 0}, "on": {60: 4, 70: 1}},
    "cat": {"off": {60: 3, 70: 0}, "on": {60: 3, 70: 1}},
    "dan": {"off": {60: 3, 70: 1}, "on": {60: 4, 70: 1}},
}
for name, heard in hearing.items():
    listener = call(None, "/join", {"name": name, "password": "another password"})["token"]
    playlist = call(ada, f"/studies/{study}/listeners", {"name": name})
    for trial in playlist["trials"]:  # The institute would play trial["recording"] now.
        count = heard[trial["setting"]][trial["noise_db"]]
        typed = " ".join(key_words[trial["sentence"]][:count])
        call(listener, f"/playlists/{study}/answers", {"position": trial["position"], "text": typed})

call(ada, f"/studies/{study}/close", {})
for result in call(ada, f"/studies/{study}/results")["settings"]:
    print(result["setting"], "has a threshold of", result["threshold_db"], "dB")
print(json.dumps(call(ada, f"/studies/{study}/comparison?baseline=off"), indent=2))
```

It prints this:

```text
off has a threshold of 64.2 dB
on has a threshold of 66.4 dB
{
  "baseline": "off",
  "listeners": 4,
  "comparisons": [
    {
      "setting": "on",
      "excluded": 0,
      "incomplete": 0,
      "out_of_range": 0,
      "pairs": 4,
      "benefit_db": 2.1,
      "low_db": 0.8,
      "high_db": 3.5,
      "verdict": "better"
    }
  ]
}
```

All four listeners could be compared, and on average they understood half through 2.1 dB more noise
with the setting on. The true benefit is likely to be from 0.8 to 3.5 dB. All of that is above 0, so
the setting is `better`.

## Routes

| Who | Route | What it does |
|-|-|-|
| Anyone | `POST /join`, `POST /login` | Takes `name` and `password`, and returns a bearer `token`. Whoever joins is a listener |
| Anyone | `GET /healthz` | Says whether the service is up |
| Member | `POST /logout` | Ends the session |
| Member | `POST /password` | Takes `old_password` and `new_password`, and replies as `/login` does. All their earlier tokens stop working |
| Listener | `GET /playlists`, `GET /playlists/:id` | Shows which positions are `unanswered`. A playlist has its study's id |
| Listener | `POST /playlists/:id/answers` | Takes a `position`, from 1, and its `text`, once. An empty text means that nothing was understood |
| Researcher | `GET /sentences`, `POST /sentences` | Lists the bank, or adds a sentence with its `text`, `recording`, `key_words` and any `variants`. It refuses one that the bank already has |
| Researcher | `PUT /sentences/:id/marking` | Replaces `key_words` and `variants`, for later studies only |
| Researcher | `DELETE /sentences/:id` | Removes a sentence that no study has |
| Researcher | `GET /studies`, `POST /studies`, `GET /studies/:id` | Lists, makes or shows studies. A new one takes a `title`, `settings`, `noise_levels_db`, the ids of its `sentences`, and `repeats`, which is 1 unless it's given |
| Researcher | `POST /studies/:id/listeners` | Enrolls the listener with this `name`, and returns their playlist. It refuses if too few of the study's sentences are new to them |
| Researcher | `GET /studies/:id/listeners`, `GET /studies/:id/listeners/:name` | Lists how many answers each listener has given, or shows one's playlist |
| Researcher | `POST /studies/:id/close` | Ends the study for good |
| Researcher | `GET /studies/:id/results`, `GET /studies/:id/listeners/:name/answers` | Shows a closed study's results, or one listener's marked answers |
| Researcher | `GET /studies/:id/thresholds` | Lists each `name` in a closed study, with how many trials they `answered`, and the results' `settings` from their answers alone. It's ordered and paged like the study's listeners |
| Researcher | `GET /studies/:id/comparison?baseline=` | Compares each of a closed study's other settings with this one. `without=NAME`, which may be repeated, leaves a listener out of this reply |
| Admin | `GET /researchers` | Lists everyone who's now a researcher or an admin, with their `name` and `is_admin`, in the order that they joined. Listeners and the dismissed are left out |
| Admin | `POST /researchers`, `DELETE /researchers/:name` | Appoints the member with this `name`, or dismisses a researcher or an earlier admin. The admin is a researcher too |
| Admin | `POST /password-resets` | Gives the member with this `name` a new `password` |

**An email address is only a name.** Nobody checks who owns it, so anyone could have joined as
`ann@example.org`. Confirm a name with the person before you enroll them, appoint them or reset their
password. In a path or a query, a name has to be percent-encoded, as in `ann%2Blab%40example.org`.

A list has `items` and `next`, and takes `?limit=` and `?from=`, which is the last page's `next`. An
error has an `error` code and a `message`. To retry a write safely, send an `Idempotency-Key`.

## Limits

- A sentence may have 30 words in 300 bytes, with 10 variants of each word.
- An answer may have 60 words in 400 bytes.
- A study has 1 to 20 settings, and 2 to 25 noise levels. Each level is from -100 to 200 dB, with at
  most one decimal place. No setting or level may be listed twice.
- A study may have 2,000 sentences, 500 trials in a playlist and 100,000 trials in all. The largest
  takes up to about 10 seconds and 330 MB to report.
- A page's `limit` is from 1 to 1,000, and is 100 unless it's given.

There are also two known gaps:

- The bank ignores a break between digits other than 0 to 9. So it takes both "Take bus 1.5 now" and
  "Take bus 15 now", but refuses "Take bus १५ now" once it has "Take bus १.५ now".
- A listener who's appointed as a researcher can finish sending an answer that they began before, and
  by then they can read the sentence.

## When two sentences are the same

No listener is ever dealt a sentence twice, even in a later study, so the bank holds each just once.

Two sentences are the same if they have the same recording, or the same letters apart from case, spaces
and punctuation, or the same words apart from variants. For that, each has all the variants that the
bank and any study list for it, taken together, even those that the bank has since dropped. Any other
difference makes a new sentence, such as an unlisted "2" for "two", a variant along with a different
hyphen, or the break between the digits of "1.5".

A new sentence or marking that would make two the same gets 409. So two that studies already have can't
be linked. If they turn out to be the same, a listener can still be dealt both, so leave both out of
later studies.

## How sentences are dealt

A playlist has `repeats` trials for each setting at each level, in a shuffled order. The order of a
study's `sentences` doesn't matter. They're spread evenly over the settings and levels by chance, afresh
for each study. Each then moves on to another setting or level whenever it's dealt.

## How answers are marked

An answer is aligned with its sentence so as to credit the most key words in the order that they
were spoken, whatever their case or punctuation. Trials with no answer are left out. The
apostrophes ' ‘ ’ ʼ ´ and \` all count alike, in a sentence and its marking as well as in an answer.
Full-width letters are different letters.

A text doesn't say its language, so one rule does for all: İ, I and i are one letter, and ı is another.
That holds in answers, sentences, key words and variants, but not in members' names. The limits are:

- The Turkish capital of ı is taken for i. So "ışık" has to be listed as a variant of "Işık".
- ß counts as ss, so "Massen" earns "Maßen".
- Accents count even in capitals, where French and Greek often drop them.
- Words need spaces between them, even in Chinese or Thai, apart from the slips below.

**A missed or stray space isn't marked down.** With nothing to list, a key word is also earned in two
more ways. For "The boy kicked the football":

| Way | What's typed | Earns it | Doesn't |
|-|-|-|-|
| Split | Two words in a row that spell it when joined | "foot ball", "foot-ball" | "fo ot ball", "ball foot" |
| Run together | One word that joins it to the word spoken just before or after, in that order | "theboy", "kickedthe" | "aboy", "boythe", "kickedthefootball" |

- A listed variant does as well as the word itself, for the key word and for its neighbor.
- The two ways don't combine, so "thefoot ball" doesn't earn "football".
- A break between two digits still matters, in any script, so "1 5" isn't "15", and "930" isn't
  "9 30". So does an apostrophe: "we ll" isn't "we'll".
- One typed word still earns only one key word, so "boykicked" earns one of the two.
- Such a key word is heard like any other, and isn't a confusion. Its mark's `typed` is what earned
  it, such as "theboy" or "foot ball".
- Of two alignments with equally many key words, the one with fewer of these slips wins. So they only
  change an answer's marks when they raise its score.

**Extra words cost nothing.** That suits open sentences, and not those built from a small known set
of words, where a listener who types the whole set in order gets full marks.

## Reading the results

- **`settings`** has each setting's key words heard at each level. `threshold_db` is where a straight
  line between the levels on either side first falls through half, or midway along any levels in that
  fall that are at exactly half. Touching half without going past it isn't a fall. With no fall,
  `status` is `out_of_range`, the threshold is null, and `reason` is `never_below_half`,
  `never_above_half`, `rises_with_noise` or `no_answers`. `irregular` warns that a level above half came
  after a quieter one below it.
- **`confusions`** has the words typed in place of a key word at least twice, up to the 100 commonest.
- **`easy_sentences`** has those with at least three answers that were heard better than the other
  sentences at the same settings and levels, by at least 20 percentage points and two standard errors.

## Reading a comparison

A gap between two of the results' thresholds may be chance. A comparison says whether it's more, by
setting each listener's own thresholds side by side. It compares every setting with the one that's
given as the `baseline`, as in the example above.

There's an entry for each other setting, and each listener is counted in the first of these that fits:

- **`excluded`**: they're named in `without`, as in `&without=dan&without=fay`. Names ignore case. The
  request's address and headers have to fit in 32 KB, which is about 2,000 short names.
- **`incomplete`**: they gave no answer at some level of either setting. An empty answer is an answer.
- **`out_of_range`**: they have no threshold under the baseline, or none under the setting.
- **`pairs`**: everyone else, even if a threshold is irregular.

A pair's gain is their threshold under the setting minus their threshold under the baseline, as
`/thresholds` lists them. `benefit_db` is the mean gain, and `low_db` to `high_db` is its 95%
interval, by Student's t. Each is rounded to a tenth, and a tie goes away from zero. The `verdict` is
the first of these that fits, and with either of the first two, the three figures are null:

| Verdict | When |
|-|-|
| `mostly_out_of_range` | `out_of_range` is greater than `pairs`, so those who remain would mislead |
| `too_few_pairs` | There are fewer than three pairs |
| `better` | `low_db`, as shown, is above 0 |
| `worse` | `high_db`, as shown, is below 0 |
| `unclear` | Otherwise |

- **The benefit can differ from the gap between the results' thresholds.** Those pool everyone's
  answers, and this averages only the pairs' own thresholds.
- **Losing listeners as out of range tends to shrink the benefit,** since those whom a setting helps
  most are the likeliest to stay above half at the loudest level.
- **`unclear` doesn't mean equal.** The settings may differ by as much as either end of the interval.
- **Intervals aren't widened for comparing many settings.** About one in twenty that make no
  difference will come out `better` or `worse` by chance.

A missing or unknown baseline gets 400, and so does a name that isn't enrolled in the study.

## If a password leaks

Its owner changes it with `POST /password`. If a thief has done that first, the admin resets it.
**The admin is trusted with listeners' accounts:** they can set a listener's password, and then give
the answers that are still missing.

If it's an admin's password, the thief may have appointed someone, or taken over another account. So
an admin who has changed it in time still carries out steps 3 to 5. If the thief has changed it:

1. Restart the server with a new `ADMIN_NAME` and `ADMIN_PASSWORD`, which adds another admin. The
   name has to be one that nobody has, even a listener. Each name is only used once, so a restart
   never resets a password, dismisses anyone or readmits anyone.
2. Log in as the new admin, and send `DELETE /researchers/:name` with the earlier one's name. Their
   tokens and password stop working at once.
3. Read every page of `GET /researchers`, and dismiss anyone who shouldn't be there.
4. Reset the password of every researcher who stays, and of every earlier admin who does. The thief
   may have set any of them, and nothing shows which.
5. Reset the password of any listener whose own has stopped working.
6. To give the account back to its owner, as a researcher, reset its password first, and then appoint
   them.

An admin gets 403 for dismissing, resetting or appointing themselves or a newer admin.

## Upgrading

**Back up before you upgrade.** Stop the server, and copy its data folder. A new release opens an
earlier one's data, but once it has saved something, the earlier release may no longer open it.

A study keeps the marking and the statistics that it closed under, which are called its **edition**. A
study that's still open at an upgrade closes under the newest, even for answers that it already has.

| Edition | What changed | In a study that closed before it |
|-|-|-|
| Second | ´ and \` became apostrophes | They still split a word |
| Third | Missed and stray spaces were forgiven | Such a space still loses the key word |
| Fourth, the newest | İ became the same letter as i | They're still different |

Earlier releases may have left these behind too:

- **Studies whose list decided where each sentence began.** They keep their playlists and their
  rotation, even for listeners who are enrolled now. So if the list had a pattern, such as two talkers
  by turns, one setting may have had the harder sentences, and a benefit may not be real. The playlists
  show which recordings each setting got. If they differ in kind, make a new study.
- **Two sentences that now count as the same.** Both stay, and a listener can be dealt both, so leave
  both out of later studies. A new marking for either gets 409 while they'd still be the same, even if
  it only changes key words. If no study has one of them, removing that one frees the other.
- **Sentences that were stored with İ, or with a word such as "Pat´s" in pieces.** They're read as the
  study's edition would read them, which is only tested. A key piece, such as "Pat", still earns its
  word, but doesn't keep another sentence out of the bank. With İ in every word, the largest study
  takes about 25 seconds to report.
- **Admins who are equals,** since they were added before newer admins outranked earlier ones. It takes
  a new admin to dismiss any of them.

## What's proved, and what's tested

What's proved holds for every input, and `stet prove` checks it. What's only tested has been tried on
many inputs, by `stet test --scripts`. In short, it's proved that nobody is dealt one of the bank's
sentences twice, that a typed word earns at most one key word, and that a setting only gets a threshold
if its results fall through half. Splitting text into words, signing in and the width of a comparison's
interval are only tested.

The list below says just what's covered, and its numbers are those of the rules in NOTES.md. Three gaps
apply to many of them:

- The proofs take the server library's storage and sign-in on trust, and don't rule out a request
  that ends in a 500. To them a listener is an account, so a person with two counts as two people.
- They begin with the words of a sentence or an answer. Finding those is only tested, which includes
  ignoring case and punctuation, and taking İ for i.
- They don't cover data that was saved before a rule was added, such as what's listed under
  [Upgrading](#upgrading).

1. **No sentence twice.** Proved: a listener is dealt each of the bank's sentences at most once, across
   all studies, and what they were dealt is never changed or forgotten. A study only deals its own
   sentences, which keep their text and stay in the bank. No new sentence or marking lets two of them
   be written with the same words, in any mix of the variants that the bank and the studies list.
   Checked at every change: a new sentence doesn't have another's recording or letters. Only tested:
   finding its letters, and that a sentence which is really new is accepted.
2. **Marking.** Proved: no word earns credit more often than it was typed, even as a piece of a split.
   A key word is only credited for itself or a listed variant, which may be split or run together if
   the edition forgives spaces. An answer gets as many key words as can be credited in order, so a
   right one gets them all. `key_words_heard` and `key_words` add up the stored answers of that
   setting and level. Only tested: that no trial is counted twice, telling that a break is between two
   digits, which editions forgive spaces, reading a researcher's key words and variants, which
   alignment wins a tie, and which word a wrong one is paired with.
3. **Thresholds.** Proved: each setting is reported with its own counts at each noise level. It gets
   a threshold exactly when more than half was heard at one level and less at a louder one. That
   lies between the two levels of the quietest fall, at the nearest tenth of a decibel to where the
   line crosses half, or midway along any levels at exactly half. `reason` and `irregular` are right.
4. **Sealed answers.** Proved: an answer can only be given from its own listener's account while the
   study is open, is never changed, and can't be read before closing. The step that saves answers
   takes a listener's first one to any open trial, unaltered. Only tested: that the route passes it
   every answer within the limits, just as typed, and that no reply depends on that text until the study
   closes. It's in the data folder unencrypted, though.
5. **No feedback.** Proved: every route is for staff, apart from the three `/playlists` routes, `/join`,
   `/login`, `/logout`, `/password` and `/healthz`. The replies and refusals that are worked out for
   `/playlists` depend only on who's enrolled, a study's title, whether it has closed, a playlist's
   size and which positions are answered. So they don't depend on any sentence, setting, noise level
   or stored answer's text. Only tested: that a listener isn't staff, that nothing else is sent with
   those replies, and that the other five routes give nothing away. Nothing checks how long a reply
   takes.
6. **Balance.** Proved: every enrollment is saved with `repeats` trials for each setting at each
   level, and no others, and no route adds one later. Only tested: choosing, rotating and ordering the
   sentences, that a listener with enough new sentences is dealt a playlist, and that the playlist
   which a researcher is sent is the one that was saved.
7. **Closed studies.** Proved: a closed study never reopens, and its design, sentences, enrollments,
   trials and answers never change. It closes under the current edition, and is always marked by that
   one. Only tested: that an edition reports the same on a later release. Each has to match, byte for
   byte, its first results, thresholds and comparisons for a large messy study and many small ones,
   its marks for answers with slips or old sentences, and the words that it first made of every
   Unicode character. The server is tested on three earlier releases' data folders too.
8. **Apostrophes.** This is only tested, with every combination of the six, and with any of them
   anywhere in generated text.
9. **Passwords and admins.** Only tested: who may manage whom, and that replaced passwords, their
   tokens and dismissed admins stay out after a restart. Just one step is proved: given a list of
   roles, the one that's chosen for a new admin is above them all.
10. **Comparisons.** Proved: a closed study is compared unless the baseline or a listener to leave out
    isn't its own. Every enrolled listener is counted once, under the right heading, by the thresholds
    that their own answers call for. The benefit is the pairs' mean gain, rightly rounded, and lies in
    the interval. The verdict follows from the counts and the interval. Someone who isn't a pair never
    changes the benefit or the interval, but can keep them from being shown. Only tested: how wide the
    interval is, and so whether a gap is rightly called `better`, `worse` or `unclear`.
11. **Mirror image.** Proved: swapping the two settings keeps the four counts, negates the benefit,
    negates and swaps the interval's ends, and swaps `better` with `worse`.
12. **Listeners' thresholds.** Proved: each item is an enrolled listener's, with the counts of their
    own answers and thresholds as in rule 3, and all the listeners' counts add up to the results'. Only
    tested: that the pages have each listener just once, in the order of the study's list, and
    `answered`.
13. **Forgiving spaces.** Proved: given the same words, an edition that forgives spaces either credits
    more key words than the second, which doesn't, or gives exactly the same marks. Only tested: that
    the editions find the same words, apart from İ.
14. **The list's order.** Only tested: over many studies of one list, each place in it gets each
    setting and level about equally often, and any two places get every pair of them.
15. **Names.** Finding a member by their name is only tested. Email addresses and generated names are
    taken through every route that takes a name.
16. **Finding researchers.** Only tested: after generated joins, restarts, appointments and dismissals,
    the list has just those who can read the bank, and only admins can see it.

The proofs about stored data cover every route, and each change is checked against those rules as
well. The proofs about results end where the figures are worked out, and sending those as JSON is only
tested.

Also only tested: that it takes a researcher to use the staff's routes and the admin to manage
accounts, confusions, easy sentences, the counts of listeners, trials and answers, simultaneous
requests, recovery from crashes, and the largest study's time and memory.
