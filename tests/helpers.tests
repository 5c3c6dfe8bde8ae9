// What several files of tests share.
import keypad { Answer, BadName, Directory, Entry, WordSearch }
import unicode

// Packs the entries with word search on.
pub fn searchable(entries: [Entry], minor_words: [Text] = []) -> Directory {
  keypad.pack(entries, WordSearch { minor_words })
}

// Returns why `pack` refuses the entries, or none if it packs them.
pub fn refusal_of(entries: [Entry], word_search: WordSearch? = none) -> BadName? {
  _ = keypad.pack(entries, word_search) catch refusal { return refusal }
  none
}

pub fn offered(answer: Answer) -> List<Int> {
  match answer {
    :menu(ids) | :near_misses(ids) => ids
    :listen | :no_match => []
  }
}

// Every character in a general category, such as "N" for numbers.
pub fn characters_in(category: Str) -> List<Char> {
  var characters = List<Char>()
  for range in (unicode.category_ranges(category) else panic("it's a category")).chunks(2) {
    for code in range[0]..=range[1] {
      characters.push(Char.of(u32(code)) else panic("it has no surrogates"))
    }
  }

  characters
}
