// Finds the names among a line's words. All that makes a name, or spoils one, is here.
import ./cast { Body }
import ./parser { Puzzle }
import ./vocabulary { Half, Person, Word }

// A person, and the half of them that's meant, if the player said. The narrator's "Cook-on-Pip" is
// Cook's head, with the body that it's said to be `on`. "The head on Pip" goes by Pip's body, but
// it `means_wearer`.
pub data Name { person: Person, half: Half? = none, on: Body? = none, means_wearer: Bool = false }

// A head that's said to be on a body, or of one, is whichever head that body wears. Once a name has
// both its halves, as in "Cook on Pip's body", another adds nothing.
fn Name.with_half(self, half: Half) -> Name {
  if @on is not none { return self }
  Name { ..self, half, means_wearer: half is :body and (@means_wearer or @half == :head) }
}

pub type Piece = name(Name) | word(Word)

// Puts each name in place of its words. It fails at the first word that's unknown or out of place.
pub fn find_names(words: [Word]) -> List<Piece> {
  var reader = Reader { rest: words }
  while reader.rest is [word, ..] {
    reader.rest = reader.rest[1..]
    match word {
      :unknown(spelling) => fail Puzzle.unknown_word(spelling)
      // A half that's nobody's can only be an answer by itself.
      :person(_) | :half(_) if reader.has_loose_half => fail Puzzle.muddled
      :person(person) => reader.finish_name(Name { person })
      :half(half) => reader.read_after_half(half)
      else => reader.pieces.push(:word(word))
    }
  }

  if has_misjoined_name(words) { fail Puzzle.muddled }
  reader.pieces
}

type Reader { rest: [Word], pieces: List<Piece> = [], has_loose_half: Bool = false }

// A half may lead up to a person, as in "the head of Cook" and "the head on Cook". The words
// between them stay in the line, since ON also gives the name its role.
fn Reader.read_after_half(edit self, half: Half) {
  links = @rest[..@rest.find_where(word => word is not :small(:of | :on)) else @rest.size]
  some(:person(person)) = @rest.get(links.size) else {
    @has_loose_half = true
    @pieces.push(:word(:half(half)))
    return
  }

  for link in links { @pieces.push(:word(link)) }
  name = Name { person, half }
  is_worn = half is :head and links is [.., :small(:on)]
  @rest = @rest[links.size + 1..]
  @finish_name(if is_worn { name.with_half(:body) } else { name })
}

// Reads what follows a name's first person, as in "Cook's head, on Pip's body". A pause after its
// last person stays in the line, where it may set the next name apart.
fn Reader.finish_name(edit self, take name: Name) {
  var has_pause = false
  loop {
    match @rest {
      // "The head on Cook" can't be on anyone else.
      [:small(:on), :person(:member(_)), ..] | [:half(:head), :small(:on), ..]
        if name.means_wearer => fail Puzzle.muddled
      [:small(:on), :person(:member(member)), ..] => {
        name = Name { ..name, half: :head, on: member.own_body }
        has_pause = false
        @rest = @rest[1..]
      }
      [:small(:on), ..] => {}
      [:small(:pause), ..] => has_pause = true
      [:half(_), :small(:of), ..] => break  // That half is the next person's.
      [:half(:head), :small(:on), ..] => name = name.with_half(:head)
      [:half(half), ..] => {
        name = name.with_half(half)
        @rest = @rest[1..]
        break
      }
      else => break
    }

    @rest = @rest[1..]
  }

  @pieces.push(:name(name))
  if has_pause { @pieces.push(:word(:small(:pause))) }
}

// Whether ON joins three people together, as in "Cook's head on Pip's body on Grimble", or joins
// THEY to anyone. They needn't have been read as one name.
fn has_misjoined_name(words: [Word]) -> Bool {
  var people = List<Person>(), is_joined = false
  for word in words {
    if word is :person(person) {
      if not is_joined { people.clear() }
      people.push(person)
      if people.size == 3 or (people.size == 2 and people.has(:they)) { return true }
      is_joined = false
    } else if word is :small(:on) {
      is_joined = true
    } else if word is not (:half(_) | :small(:of | :pause)) {
      people.clear()
    }
  }

  false
}
