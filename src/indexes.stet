// The other keys that each table's rows can be found by.
part of state

pub data SentenceIndexes {
  recording: store.Index<Text>,
  letters: store.Index<Text>,
  last_word: store.Index<Text>,
}

pub SentenceIndexes is store.Indexes<Text, Sentence> {
  fn add_keys(edit self, _id: Text, sentence: Sentence) {
    claim every spelling: Text {
      @last_word.has(spelling)
        == ((old self).last_word.has(spelling) or sentence.lists(0, spelling))
    }

    @recording.add_unique(sentence.recording)
    @letters.add(sentence.letters())
    add_last_spellings(edit @last_word, sentence)
  }
}

pub data PoolIndexes { sentence: store.Index<Text>, last_word: store.Index<Text> }

pub PoolIndexes is store.Indexes<(Text, Text), Sentence> {
  fn add_keys(edit self, key: (Text, Text), sentence: Sentence) {
    claim every id: Text {
      @sentence.has(id) == ((old self).sentence.has(id) or id == key.1)
    }

    claim every spelling: Text {
      @last_word.has(spelling)
        == ((old self).last_word.has(spelling) or sentence.lists(0, spelling))
    }

    @sentence.add(key.1)
    add_last_spellings(edit @last_word, sentence)
  }
}

fn add_last_spellings(edit index: store.Index<Text>, sentence: Sentence) {
  claim every spelling: Text {
    index.has(spelling) == ((old index).has(spelling) or sentence.lists(0, spelling))
  }

  spellings = sentence.last_spellings()
  for done, next in spellings {
    invariant every spelling: Text {
      index.has(spelling) == ((old index).has(spelling) or spellings[..done].has(spelling))
    }

    index.add(next)
  }
}

pub data EnrollmentIndexes { listener: store.Index<Text> }

pub EnrollmentIndexes is store.Indexes<(Text, Text), Enrollment> {
  fn add_keys(edit self, key: (Text, Text), _enrollment: Enrollment) { @listener.add(key.1) }
}

// Both begin with the trial's study and its listener. Its place ends with its position.
pub data TrialIndexes {
  place: store.Index<(Text, Text, Int)>,
  condition: store.Index<(Text, Text, Int)>,
}

pub TrialIndexes is store.Indexes<(Text, Text), Trial> {
  fn add_keys(edit self, key: (Text, Text), trial: Trial) {
    @place.add_unique((trial.study, key.0, trial.position))
    @condition.add((trial.study, key.0, trial.condition))
  }
}
