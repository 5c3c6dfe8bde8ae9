// What's in the lists of ways that word search adds.
part of word_ways

pub proof fn later_starts_are(all: [Word], minor: [Word], keys: [Digit]) {
  claim later_starts(all, minor).has(keys) == any at in 1..all.size {
    not minor.has(all[at]) and keys == keys_of_words(all[at..] + all[..at])
  }

  prove every at in 1..all.size { range_list(1, all.size).get(at - 1) == at }
  prove every at in 1..all.size {
    keys_of_words(all[at..] + all[..at]) == keys_of_words(all[at..]) + keys_of_words(all[..at])
  }
}

pub proof fn major_starts_are(all: [Word], minor: [Word], keys: [Digit]) {
  spec major = all.filter(word => not minor.has(word))

  claim major_starts(all, minor).has(keys)
    == (major != all
      and any at in 0..major.size { keys == keys_of_words(major[at..] + major[..at]) })

  prove every at in 0..major.size { range_list(0, major.size).get(at) == at }
}

pub proof fn pairs_are(givens: [List<Digit>], surnames: [List<Digit>], keys: [Digit]) {
  claim pairs(givens, surnames).has(keys) == any given in givens {
    any surname in surnames { keys == given + surname or keys == surname + given }
  }
}
