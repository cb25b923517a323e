// The conversation with the player: a line goes in, and a page comes out.
import ./agenda { Day }
import ./bickering { Bickering }
import ./cast { Head, Pair }
import ./game { Game, Order, Refusal }
import ./hints
import ./name_reader { Name }
import ./names { NoSuchPair, NoTheyYet, NotTheGivers, Question }
import ./narrator
import ./page { Page, body_name, head_name, pair_name }
import ./parser { Command, Draft, Puzzle }
import ./report
import ./views
import ./vocabulary { Half, Verb }

const prologue: Str = embed "prologue.txt"
const thursday_prologue: Str = embed "thursday_prologue.txt"
const help: Str = embed "help.txt"
const thursday_help: Str = embed "thursday_help.txt"
const invitation = "For the Inspector's return visit, start the game with --thursday."
const how_to_give = "Say what, and to whom, as in: GIVE THE KEYS TO COOK'S BODY."
const no_they_yet = "There is no THEY yet. Nobody has had an order, and nobody is volunteering."

pub type Session {
  game: Game,
  bickering: Bickering = Bickering(),
  pending: (Draft, Question)? = none,  // An order that's waiting for the player's answer.
  they: Pair? = none,  // Who was last given an order. They may have come apart since.
  has_quit: Bool = false,
}
  // An open question is never stale, so its answer goes to the name that it asked about.
  claim if @pending is some((draft, _)) {
    every order: Order { not names.spells_out(@game.house, @they, draft, order) }
  }
  claim if @pending is some((draft, :which_half(pair))) {
    names.first_unclear(@game.house, @they, draft) == pair
  }

pub fn Session.new(seed: Int, day: Day = :ordinary) -> Session { Session { game: Game(seed, day) } }
pub fn Session.is_over(self) -> Bool { @has_quit or @game.is_over() }

pub fn Session.opening(self) -> Page {
  proved require not @is_over()

  var page = Page()
  page.paste(if @game.day is :thursday { thursday_prologue } else { prologue })
  page.gap()
  views.task_list(edit page, @game)
  page.gap()
  views.board(edit page, @game)
  page.gap()
  page.say("Type ASK to hear who knows what, HINT if you're stuck, and HELP for the rest.")
  hints.give(edit page, @game)
  page
}

// Whether a command gives this order, by itself or by answering the open question.
spec fn Session.is_ordered(self, command: Command, order: Order) -> Bool {
  house = @game.house
  match (command, @pending) {
    (:order(draft), _) => names.spells_out(house, @they, draft, order)
    (:name(actor), some((draft, :who))) =>
      names.spells_out(house, @they, Draft { ..draft, actor }, order)
    (:name(name), some((draft, :which_half(pair)))) => names.is_answer(house, @they, pair, name)
      and names.spells_out(house, @they, names.with_answer(house, @they, draft, name), order)
    (:half(half), some((draft, :which_half(pair)))) => names.spells_out(
      house,
      @they,
      names.with_answer(house, @they, draft, names.choice_name(pair, half)),
      order,
    )
    (:bare(:wait), _) => order is :wait
    (:bare(:ready), _) => order is :let_in
    (:bare(:goodbye), _) => order is :show_out
    else => false
  }
}

// Any clear name for a choice that "Which half?" offers gives just the order that its number does.
pub proof fn name_is_as_good_as_number(session: Session, name: Name, half: Half, order: Order) {
  claim if session.pending is some((_, :which_half(asked)))
      and names.names_choice(session.game.house, session.they, asked, name, half) {
    session.is_ordered(:name(name), order) == session.is_ordered(:half(half), order)
  }
}

pub fn Session.reply(edit self, line: Str) -> Page {
  require not @is_over()

  // A line costs nothing unless it gets an order tried, and then it costs just what that does.
  claim identical(@game, old @game) or Session.play called
  claim Session.play.calls.size <= 1
  claim every Session.play(played, _, _) returned _ { identical(@game, played.game) }
  claim if @has_quit { parser.parse(line) returns :bare(:quit) }

  // Only an order that's tried changes who THEY are. Looking, asking, a hint or a wait never does.
  claim @they == old @they or Session.play called
  claim every Session.play(played, _, _) returned _ { @they == played.they }
  claim if parser.parse(line) returns (:examine(_) | :ask(_) | :explain(_) | :bare(_)) {
    @they == old @they
  }

  // An order is tried if the player gave it, and only then.
  claim before Session.play(current, _, order) {
    identical(current.game, old @game)
      and parser.parse(line) returns command
      and (old self).is_ordered(command, order)
  }

  claim if not line.is_blank() and parser.parse(line) returns command {
    every given: Order {
      not (old self).is_ordered(command, given) or Session.play(order: given) called
    }
  }

  var page = Page()
  if line.is_blank() { return page }
  command = parser.parse(line) catch puzzle {
    page.say(apology(puzzle))
    return page
  }

  // Any command but an answer drops the question, so that a later name can't set off an old order.
  match (command, @pending.take()) {
    (:order(draft), _) => @consider(edit page, draft)
    (:name(actor), some((draft, :who))) => @consider(edit page, Draft { ..draft, actor })
    (:half(half), some((draft, :which_half(pair)))) => @consider(
      edit page,
      names.with_answer(@game.house, @they, draft, names.choice_name(pair, half)),
    )
    (:name(name), some((draft, :which_half(pair))))
      if names.is_answer(@game.house, @they, pair, name) =>
        @consider(edit page, names.with_answer(@game.house, @they, draft, name))
    (:half(_), some((draft, :who))) => @consider(edit page, draft)
    (:half(_), none) => page.say("Whose? There are five of those about.")
    (:name(name) | :examine(name), _) => @describe(edit page, name, is_asked: false)
    (:ask(name), _) => @describe(edit page, name, is_asked: true)
    (:explain(task), _) => views.explain(edit page, @game, task)
    (:bare(verb), _) => @answer_verb(edit page, verb)
  }

  page
}

// Replies to ASK or LOOK AT with a name. Neither asks which half.
fn Session.describe(self, edit page: Page, name: Name, is_asked: Bool) {
  house = @game.house
  Pair { head, body } = names.namesakes(@they, name) else {
    page.say(no_they_yet)
    return
  }

  if names.false_pair(house, @they, name) is some(pair) {
    page.say(correction(pair))
    return
  }

  match name.half {
    _ if name.means_wearer => views.knowledge(edit page, house, house.head_on(body))
    some(:body) if is_asked => page.say("{body_name(body)} shrugs. Only heads know things.")
    some(:body) => views.physique(edit page, house, body)
    none if not is_asked => {
      views.knowledge(edit page, house, head)
      shown = if name.person is :they { house.body_under(head) } else { body }
      views.physique(edit page, house, shown)
    }
    none | some(:head) => views.knowledge(edit page, house, head)
  }
}

fn apology(puzzle: Puzzle) -> Text {
  match puzzle {
    :unknown_word(word) =>
      "The word \"{word.first_bytes(40)}\" is not used in this house. Try HELP."
    :muddled => "Five heads look blank. One plain order at a time, please, or try HELP."
  }
}

fn correction(pair: Pair) -> Text {
  "{head_name(pair.head)} isn't on {body_name(pair.body)}. Do keep up."
}

fn Session.answer_verb(edit self, edit page: Page, verb: Verb) {
  proved require @pending is none and not @game.is_over()

  match verb {
    :wait => @play(edit page, :wait)
    :ready => @play(edit page, :let_in)
    :goodbye => @play(edit page, :show_out)
    :look => views.board(edit page, @game)
    :list => views.task_list(edit page, @game)
    :ask => for head in Head.all { views.knowledge(edit page, @game.house, head) }
    :hint => hints.give(edit page, @game)
    :help => {
      page.paste(help)
      if @game.day is :thursday {
        page.gap()
        page.paste(thursday_help)
      } else {
        page.say(invitation)
      }
    }
    :go => page.say("Say who and where, as in: PIP'S BODY, GO TO THE CELLAR.")
    :sneeze => page.say("Say who, and at whom, as in: COOK'S HEAD, SNEEZE AT PIP'S BODY.")
    :give => page.say(how_to_give)
    :fetch => page.say("Say who and what, as in: COOK'S BODY, FETCH THE MATCHES.")
    :teach =>
      page.say("Nobody here has listened to anybody since 1887. You will have to move the head.")
    :bless => page.say("\"Thank you,\" say five heads. Nobody risks a bow.")
    :quit => {
      @has_quit = true
      page.say("You slip out by the scullery, holding your nose and, to be safe, your ears.")
    }
  }
}

// Plays the order if it's clear who is meant, and otherwise asks.
fn Session.consider(edit self, edit page: Page, draft: Draft) {
  proved require @pending is none and not @game.is_over()

  // A doubt is put to the player, and the order is kept for the answer. But nobody is sought for a
  // chore that's off the list.
  claim if names.resolve((old @game).house, old @they, draft) fails Question(doubted) {
    if doubted is :who
        and draft.action is :perform(task)
        and not (old @game).house.agenda.has(task) {
      narrator.refuse(refusal: Refusal.not_today(task)) called and @pending is none
    } else {
      Session.ask(question: doubted) called and @pending == (draft, doubted)
    }
  }

  order = names.resolve(@game.house, @they, draft) catch doubt {
    match doubt {
      NoSuchPair(named) => page.say(correction(named.pair))
      NoTheyYet(_) => page.say(no_they_yet)
      NotTheGivers(_) => page.say(how_to_give)
      Question(:who) if draft.action is :perform(task) and not @game.house.agenda.has(task) =>
        narrator.refuse(edit page, :not_today(task))
      Question(question) => {
        @pending = (draft, question)
        @ask(edit page, question)
      }
    }

    return
  }

  @play(edit page, order)
}

fn Session.ask(self, edit page: Page, question: Question) {
  match question {
    :who => page.say("Who is to do that?")
    :which_half(pair) => {
      house = @game.house
      (carrier, own) = (house.body_under(pair.head), pair.body)
      page.say("Which half of {pair_name(pair)} do you mean?")
      page.row("1. The HEAD, on {body_name(carrier)}, in the {house.room_of(carrier).name}")
      page.row(
        "2. The BODY, under {head_name(house.head_on(own))}, in the {house.room_of(own).name}"
      )
    }
  }
}

fn Session.play(edit self, edit page: Page, order: Order) {
  proved require @pending is none and not @game.is_over()

  // This order is tried, once, and the game changes only by its being carried out.
  claim Game.play.calls.size == 1
  claim before Game.play(current, tried) { identical(current, old @game) and tried == order }
  claim identical(@game, old @game) or Game.play returned _
  claim every Game.play(played, _) returned _ { identical(@game, played) }

  // THEY become the pair that was given the order, whatever comes of it.
  claim @they == if order.actor() is some(told) { (old @game).house.pair(told) } else { old @they }

  // This comes first, since a refused order counts, and one that's carried out may move the head.
  if order.actor() is some(body) { @they = @game.house.pair(body) }
  events = @game.play(order) catch refusal {
    narrator.refuse(edit page, refusal)
    @bickering.after_refusal(edit page, refusal)
    return
  }

  for event in events {
    narrator.tell(edit page, event)
    @bickering.after_event(edit page, event)
    if event is not :walked(_, _) { page.gap() }
  }

  if @game.is_over() {
    report.write(edit page, @game)
    if @game.day is :ordinary { page.say(invitation) }
  } else {
    views.board(edit page, @game)
  }
}
