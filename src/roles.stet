// Gives each name in a line its role, by where it stands and the small words before it.
import ./name_reader { Name, Piece }
import ./vocabulary { Small, Word }

// Where a name stands in the line. The deed is the first verb or task, apart from ASK.
pub type Role =
  | addressed  // COOK, sneeze
  | partner    // Pip and COOK, swap
  | aside      // Pip, tell COOK to sneeze, or any other name before the deed
  | object     // give COOK the keys
  | called     // sneeze, COOK
  | recipient  // sneeze at COOK
  | source     // take the keys from COOK

// An owner is the last name before a possessive, as in COOK'S KEYS.
pub data Party { name: Name, role: Role, is_owner: Bool = false }

pub data Roles {
  parties: List<Party> = [],
  unnamed: List<Role> = [],  // Where a name was due and none came, as in SNEEZE AT HER.
  possessives: Size,         // All of them, even one that follows no name, or the same name again.
}

pub fn assign(pieces: [Piece]) -> Roles {
  possessives = pieces.count(piece => piece is :word(:possessive))
  var assigner = Assigner { roles: Roles { possessives } }
  for at, piece in pieces {
    match piece {
      :name(name) => assigner.read_name(name)
      :word(word) => {
        if word is :verb(_) | :task_noun(_) | :task_verb(_)
            and pieces[..at] is [.., :word(:small(:to | :up))] {
          assigner.address_object()
        }

        assigner.read_word(word)
      }
    }
  }

  assigner.miss_name_if_due()
  assigner.roles
}

type Assigner {
  roles: Roles,
  next: Role = :addressed,  // The role that a name would have if it came now.
  is_past_deed: Bool = false,
  is_past_task: Bool = false,
}

fn Assigner.read_name(edit self, name: Name) {
  @roles.parties.push(Party { name, role: @next })
  @forget_small_words()
}

fn Assigner.read_word(edit self, word: Word) {
  match word {
    :small(small) => return @read_small_word(small)
    :possessive => return @mark_owner()
    :half(_) | :person(_) | :unknown(_) => return
    :verb(verb) => if verb is not :ask { @is_past_deed = true }
    :task_noun(_) | :task_verb(_) => (@is_past_deed, @is_past_task) = (true, true)
    :item(_) => @miss_name_if_due()
    :room(_) => {}
    // In "bake her a cake", it doesn't matter who she is.
    :unnamed => if not @is_past_task { @roles.unnamed.push_unique(@next) }
  }

  @forget_small_words()
}

fn Assigner.read_small_word(edit self, small: Small) {
  // In "give the keys to, Pip", he may be the one who's addressed.
  if small is :pause | :and_ and @roles.parties.is_empty() { @miss_name_if_due() }

  // No name is due after "sneeze at the pepper".
  if small is :pepper and @is_name_due() { @forget_small_words() }
  @next = role_after(@next, small)
}

// How a small word changes the role of the next name.
table role_after(role: Role, small: Small) -> Role {
  :addressed or :partner | :at or :to or :on or :with_ or :from => :aside
  :aside                 | :and_                                => :partner
  :object                | :pause                               => :called
  :object or :called     | :at or :to or :on or :with_          => :recipient
  :object or :called     | :from                                => :source
  :recipient             | :from                                => :source
  _                      | _                                    => role
}

// A small word only reaches as far as the next name, deed, thing or room.
fn Assigner.forget_small_words(edit self) {
  @next = if @is_past_deed {
    :object
  } else if @roles.parties.is_empty() {
    :addressed
  } else {
    :aside
  }
}

fn Assigner.is_name_due(self) -> Bool { @next is :recipient | :source }

fn Assigner.miss_name_if_due(edit self) {
  if @is_name_due() { @roles.unnamed.push_unique(@next) }
}

// "Get Cook to bake" and "send Pip up the chimney" are addressed to the object.
fn Assigner.address_object(edit self) {
  if @roles.parties[..] is [only] and only.role is :object { @roles.parties[0].role = :addressed }
}

fn Assigner.mark_owner(edit self) {
  if edit @roles.parties.last() is some(party) { party.is_owner = true }
}
