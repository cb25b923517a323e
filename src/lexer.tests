fn words(typed: Str) -> List<Word> { read_line(typed).words }

test "a phrase is one word, whatever silent words are in it or ending it has" {
  (typed, plain) = each(
    ("Aunt Mauds keys", "Maud's keys"),
    ("Grimble, the butler", "grimble"),
    ("Cook's tea pot", "cooks teapot"),
    ("hand on Cook's keys", "hand Cook's keys"),
  )
  expect words(typed) == words(plain)
}

test "ON is part of a phrase only if it's a whole word, and more follows" {
  expect words("pass on her") == [:verb(:give), :unnamed]
  expect words("pass on") == [:verb(:give), :small(:on)]
  expect words("pass one") == [:verb(:give), :unknown("one")]
}

test "'S is kept only straight before a thing" {
  cook = Word.person(:member(:cook))
  expect words("Cook's keys") == [cook, :possessive, :item(:keys)]
  expect words("Cook's head") == [cook, :half(:head)]
}

test "HER stands for a person unless a noun comes next" {
  noun = each("aunt", "auntie", "butler", "boy", "pepper", "head", "keys", "hall", "cake")
  expect not words("her {noun}").has(:unnamed)
  expect words("her " + each("", "the {noun}", "cook", "bake")).first() == :unnamed
}
