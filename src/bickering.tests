import ./cast { Body }
import ./household { Missing }

fn landing(edit bickering: Bickering, pair: Pair) -> List<Text> {
  var page = Page()
  bickering.after_sneeze(edit page, [pair])
  page.lines
}

test "a mismatched head complains, and the body's owner answers" {
  var bickering = Bickering()
  expect landing(edit bickering, Pair { head: :cook, body: :colonel })
    == ["    COOK: So THIS is where Tuesday's pie went.", "    COLONEL: It was requisitioned."]
}

test "every pair has something new to say, three times running" {
  pair = Pair { head: each(Head.all), body: each(Body.all) }
  var bickering = Bickering(), heard = Set<Text>()
  for _ in 0..3 { heard.extend(landing(edit bickering, pair)) }
  expect heard.size == if pair.is_matched() { 3 } else { 6 }
}

test "nobody argues with their own habits" {
  var bickering = Bickering(), page = Page()
  bickering.after_event(edit page, :strayed(Pair { head: :pip, body: :pip }, :hall))
  expect page.lines.is_empty()
}

test "the Inspector makes small talk with whoever waits on him" {
  var bickering = Bickering(), page = Page()
  bickering.after_event(edit page, :performed(Pair { head: :maud, body: :maud }, :tea))
  expect page.lines.last() == "    MAUD: We take it in turns."
}

test "after a refusal, the head pleads ignorance and the body's owner defends it" {
  var bickering = Bickering(), page = Page()
  missing = Missing { knowledge: true, ability: true }
  bickering.after_refusal(edit page, :unfit(Pair { head: :pip, body: :cook }, :cake, missing))
  expect page.lines == [
    "    PIP: We don't do that till next term.",
    "    COOK: It's built for ovens, not for circuses.",
  ]
}

test "a netted head complains, and so does the body's owner" {
  var bickering = Bickering(), page = Page()
  bickering.after_event(edit page, :searched(:hall, Pair { head: :maud, body: :cook }))
  expect page.lines == [
    "    MAUD: Unhand me! I am not a haddock!",
    "    COOK: Trussed! And he's done the legs all wrong.",
  ]
}
