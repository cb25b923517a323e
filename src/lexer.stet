// Turns a typed line into words of the vocabulary. No later step looks at how a word was spelled.
import unicode
import ./vocabulary { Word, meaning }

pub data Line { words: List<Word>, is_question: Bool, begins_with_ask: Bool }

pub fn read_line(typed: Str) -> Line {
  plain = without_punctuation(typed)
  spellings = without_please(plain.words().list())
  words = words_of(spellings)
  has_ask = words.any(word => word is :verb(:ask))
  is_question = typed.contains("?")
    or words.any(word => word is :small(:questioning))
    or (has_ask and spellings.any(vocabulary.is_knowing))
  begins_with_ask = has_ask and spellings.first_where(spelling => not is_silent(spelling)) == "ask"
  Line { words, is_question, begins_with_ask }
}

// Anything but a letter or a digit parts two words. A pause of any length is spelled ",".
fn without_punctuation(typed: Str) -> Text {
  var plain = ""
  for char in unicode.lower(typed).chars {
    if char is ',' | ':' | ';' | '.' | '!' {
      plain.add(" , ")
    } else {
      plain.push_char(if unicode.is_letter(char) or char.is_digit() { char } else { ' ' })
    }
  }

  plain
}

// Drops PLEASE from each end of a line, along with the pause that parts it from the rest.
fn without_please(spellings: [Str]) -> List<Str> {
  first = spellings.find_where(spelling => spelling is not ("please" | ",")) else return []
  last = spellings.find_last_where(spelling => spelling is not ("please" | ",")) else return []
  var kept = List<Str>()
  for at, spelling in spellings {
    is_outer_pause = spelling == "," and (at == 0 or at == spellings.size - 1)
    if first <= at <= last or is_outer_pause { kept.push(spelling) }
  }

  kept
}

// "The Colonel's" is just "colonel".
fn is_silent(spelling: Str) -> Bool { spelling is "the" | "s" }

// HER, HIS and 'S depend on the very next spelling, so they're found first. Each run of text
// between them is then read with its silent words left out.
fn words_of(spellings: [Str]) -> List<Word> {
  var words = List<Word>(), run = ""
  for at, spelling in spellings {
    rest = spellings[at + 1..]
    if spelling is "her" | "his" and not (rest is [next, ..] and vocabulary.is_noun(next)) {
      read_run(edit words, replace(edit run, ""))
      words.push(:unnamed)
    } else if not is_silent(spelling) {
      run.add(spelling)
      run.push(' ')
    }

    if is_possessive(spelling) and begins_with_thing(rest) {
      read_run(edit words, replace(edit run, ""))
      words.push(:possessive)
    }
  }

  read_run(edit words, run.trim_end())
  words
}

// The apostrophe may be left out, as in "cooks keys".
fn is_possessive(spelling: Str) -> Bool {
  spelling == "s" or (spelling.ends_with("s") and meaning(spelling) is some(:person(_)))
}

fn begins_with_thing(spellings: [Str]) -> Bool {
  spellings is ["tea", "pot", ..] or (spellings is [first, ..] and meaning(first) is some(:item(_)))
}

// Each of these would otherwise be read as two people, two things or two orders, or as lacking a
// name. They match letters and not whole words, so that "aunt mauds" is found too. A space after ON
// keeps it from matching the start of a longer word, or the last word of the line.
const phrases = [
  ("aunt maud", "maud"),
  ("auntie maud", "maud"),
  ("grimble butler", "grimble"),
  ("grimble , butler", "grimble"),
  (", on ", "on "),
  ("tea pot", "teapot"),
  ("sniff and sneeze", "sneeze"),
  ("sniff pepper and sneeze", "sneeze"),
  ("sneeze and swap heads", "swap"),
  ("sneeze and swap with", "swap with"),
  ("sneeze to swap", "swap"),
  ("hand on ", "hand "),
  ("pass on ", "pass "),
]

fn read_run(edit words: List<Word>, take run: Text) {
  for (phrase, shorter) in phrases {
    if run.size >= phrase.size and run.contains(phrase) { run = run.replace(phrase, shorter) }
  }

  spellings = run.words().list()
  for at, spelling in spellings {
    if spelling == "head" and is_heading(words, spellings[at + 1..]) {
      words.push(:verb(:go))
    } else {
      words.push(meaning(spelling) else :unknown(spelling))
    }
  }
}

// In "Cook, head to the hall" and "they head on down", HEAD is a verb. In "Cook, head on Pip's
// body", it says which half.
fn is_heading(before: [Word], after: [Str]) -> Bool {
  if before is not [.., :small(:pause) | :person(:they)] { return false }
  match after.first_items(2).map(meaning)[..] {
    [some(:small(:on)), some(:person(_) | :half(_))] => false
    [some(:small(:to | :into | :in_ | :up | :down | :on)), ..] => true
    else => false
  }
}
