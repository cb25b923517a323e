// What the heads say to each other. It has no effect on the game.
import ./cast { Head, Pair }
import ./game { Event, Refusal }
import ./page { Page, short_name }
import ./script

// Counts how often each line has been spoken, so that the freshest can be chosen.
pub type Bickering { times_said: Map<Text, Int> = Map() }

pub fn Bickering.new() -> Bickering { Bickering {} }

pub fn Bickering.after_event(edit self, edit page: Page, event: Event) {
  match event {
    :sneezed(sneeze) => @after_sneeze(edit page, sneeze.landings)
    :performed(pair, task) if task.kind is :request => interview(edit page, pair.head)
    :performed(pair, _) =>
      @exchange(edit page, pair, script.boasts(pair.head), script.claims_of_credit(pair.body))
    :strayed(pair, _) | :pilfered(pair, _, _) | :restored(pair, _, _) => {
      @exchange(edit page, pair, script.protests(pair.head), script.excuses(pair.body))
    }
    :searched(_, some(pair)) => @exchange(
      edit page,
      pair,
      script.cries_from_the_net(pair.head),
      script.net_worries(pair.body),
    )
    :walked(_, _)
      | :handed(_, _, _)
      | :stifled(_)
      | :fidgeted(_)
      | :searched(_, none)
      | :released(_)
      | :colleague_left
      | :waited
      | :inspector_arrived => {}
  }
}

pub fn Bickering.after_refusal(edit self, edit page: Page, refusal: Refusal) {
  reason = if refusal is :netted(_, some(also)) { also } else { refusal }
  :unfit(pair, _, missing) = reason else return
  if missing.knowledge { @speak(edit page, pair.head, script.ignorance(pair.head)) }
  if missing.ability {
    @speak(edit page, pair.body.owner, script.defenses(pair.body))
  }
}

fn interview(edit page: Page, head: Head) {
  (question, answer) = script.small_talk(head)
  page.quote("Inspector", question)
  page.quote(short_name(head), answer)
}

// Only one pair quarrels and one rejoices, or a sneeze in a crowd would fill the screen.
fn Bickering.after_sneeze(edit self, edit page: Page, landings: [Pair]) {
  if landings.first_where(pair => pair.is_matched()) is some(pair) {
    @speak(edit page, pair.head, script.homecomings(pair.head))
  }

  quarrels =
    landings.filter_map(pair => script.quarrel(pair.head, pair.body).map(lines => (pair, lines)))
  (pair, (complaint, retort)) = quarrels.min_by(((_, lines)) => @staleness(lines.0)) else return
  if @staleness(complaint) == 0 {
    @exchange(edit page, pair, [complaint], [retort])
  } else {
    @exchange(edit page, pair, script.second_visits(pair.head), script.house_rules(pair.body))
  }
}

// The head speaks, and the body's rightful owner answers, from wherever in the house they are.
fn Bickering.exchange(edit self, edit page: Page, pair: Pair, remarks: [Str], answers: [Str]) {
  if pair.is_matched() { return }
  @speak(edit page, pair.head, remarks)
  @speak(edit page, pair.body.owner, answers)
}

fn Bickering.speak(edit self, edit page: Page, speaker: Head, choices: [Str]) {
  line = choices.min_by(choice => @staleness(choice)) else panic("everyone has something to say")
  @times_said.increment(line)
  page.quote(short_name(speaker), line)
}

fn Bickering.staleness(self, line: Str) -> Int { @times_said.get(line) else 0 }
