# Sentences Through the Noise

An HTTP service that compares noise reduction settings. It deals each listener a balanced playlist,
and keeps what they type under seal. Once a study has closed, it reports the noise level at which
each setting let half of the key words through. The institute keeps and plays the audio.

## Running it

    stet build
    ADMIN_NAME=ada ADMIN_PASSWORD='a long password' tmp/main

It listens on `HOST` and `PORT` (127.0.0.1:8080), and keeps its data in the folder `DATA` (data).
Here is a very small study:

```sh
call() { curl -s "127.0.0.1:8080$2" -H "Authorization: Bearer $1" ${3:+--json "$3"}; }
field() { python3 -c "import json, sys; print(json.load(sys.stdin)['$1'])"; }
ada=$(curl -s 127.0.0.1:8080/login --json '{"name": "ada", "password": "a long password"}' | field token)
ann=$(curl -s 127.0.0.1:8080/join --json '{"name": "ann", "password": "another password"}' | field token)

cat=$(call $ada /sentences '{"text": "The grey cat sat.", "recording": "01.wav",
  "key_words": ["grey", "cat", "sat"], "variants": {"grey": ["gray"]}}' | field id)
dog=$(call $ada /sentences '{"text": "A big dog ran.", "recording": "02.wav",
  "key_words": ["big", "dog", "ran"]}' | field id)
study=$(call $ada /studies '{"title": "Pilot", "settings": ["mild"], "noise_levels_db": [55, 70],
  "repeats": 1, "sentences": ["'$cat'", "'$dog'"]}' | field id)

call $ada /studies/$study/listeners '{"name": "ann"}'   # the playlist to play to Ann
call $ann /playlists/$study/answers '{"position": 1, "text": "the gray cat"}'
call $ann /playlists/$study/answers '{"position": 2, "text": "a gray cat"}'
call $ada /studies/$study/close '{}'
call $ada /studies/$study/results
```

## Routes

| Who | Route | What it does |
|-|-|-|
| Anyone | `POST /join`, `POST /login` | Takes `name` and `password`, and returns a bearer `token`. Whoever joins is a listener |
| Anyone | `GET /healthz` | Says whether the service is up |
| Member | `POST /logout` | Ends the session |
| Listener | `GET /playlists`, `GET /playlists/:id` | Shows which positions are `unanswered`. A playlist has its study's id |
| Listener | `POST /playlists/:id/answers` | Takes a `position`, from 1, and its `text`, once. An empty text means that nothing was understood |
| Researcher | `GET /sentences`, `POST /sentences` | The bank. It refuses a sentence that it already has |
| Researcher | `PUT /sentences/:id/marking` | Replaces `key_words` and `variants`, for later studies only |
| Researcher | `DELETE /sentences/:id` | Removes a sentence that no study has |
| Researcher | `GET /studies`, `POST /studies`, `GET /studies/:id` | Studies. A playlist has `repeats` sentences for each setting at each level |
| Researcher | `POST /studies/:id/listeners` | Enrolls the listener with this `name`, and returns their playlist. It refuses if too few of the study's sentences are new to them |
| Researcher | `GET /studies/:id/listeners`, `GET /studies/:id/listeners/:name` | How many answers each has given, and one's playlist |
| Researcher | `POST /studies/:id/close` | Ends the study for good |
| Researcher | `GET /studies/:id/results`, `GET /studies/:id/listeners/:name/answers` | After closing: the results, and one listener's marked answers |
| Admin | `POST /researchers`, `DELETE /researchers/:name` | Appoints the member with this `name`, or dismisses them. The admin is a researcher too |
| Admin | `POST /password-resets` | Gives the member with this `name` a new `password` |

A list has `items` and `next`, and takes `?limit=` and `?from=`, which is the last page's `next`. An
error has an `error` code and a `message`. To retry a write safely, send an `Idempotency-Key`.

A sentence may have 30 words in 300 bytes, with 10 variants of each word, and an answer 60 words in
400 bytes. A study may have 20 settings, 25 levels, 2,000 sentences, 500 trials in a playlist and
100,000 in all. The largest takes about 6 seconds to report.

## Reading the results

An answer is aligned with its sentence so as to credit the most key words in the order that they
were spoken, whatever their case or punctuation. Trials with no answer are left out.

- **`settings`** has each setting's key words heard at each level. `threshold_db` is where a straight
  line between the levels on either side first falls through half. A higher level is more noise, so a
  higher threshold is better. With no such fall, `status` is `out_of_range`, the threshold is null,
  and `reason` is `never_below_half`, `never_above_half`, `rises_with_noise` or `no_answers`.
  `irregular` warns that a level above half came after a quieter one below it.
- **`confusions`** has the words typed in place of a key word at least twice, up to the 100 commonest.
- **`easy_sentences`** has those with at least three answers that were heard better than the other
  sentences at the same settings and levels, by at least 20 percentage points and two standard errors.

## What's proved, and what's tested

Proved, taking the server library's storage and sign-in on trust:
- A listener has at most one trial for each sentence in the bank, across all studies, and no route
  replaces or removes one. A sentence that a study has keeps its text and stays in the bank.
- In a marked answer, no word earns credit more often than it was typed, and a key word is only
  credited for itself or a listed variant. Splitting text into words, finding the best alignment and
  adding up the marks are only tested.
- A setting gets an estimate exactly when more than half was heard at one level and less at a later
  one, and the estimate is never beyond the levels that were answered. Its exact value, and gathering
  each setting's levels in order of noise, are only tested.
- The dealer returns every condition `repeats` times, and only refuses when it has too few sentences.
  Choosing and rotating the sentences, and saving the playlist, are only tested.
- An answer can only be given by its own listener while the study is open, is never changed, and
  can't be read before closing. It's in the data folder unencrypted, though.
- A closed study never reopens, and its design, sentences, trials and answers never change.
- The routes for the bank, studies, enrollment, results and the admin are closed to listeners.

Checked at every change: the bank doesn't take a sentence or a recording that it already has.

Only tested: that a listener's own routes give no feedback, that only the admin manages accounts,
confusions, easy sentences, simultaneous requests, recovery from crashes and the largest study.
