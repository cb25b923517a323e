// The household's lines. Those that are listed by body are spoken by that body's rightful head.
import ./cast { Body, Head }

// What a head says when it first lands on a body, and what the owner says back.
pub table quarrel(head: Head, body: Body) -> (Str, Str)? {
  claim (result is none) == (head.own_body == body)

  :maud    | :colonel => ("Something in this leg is ticking.", "Shrapnel, madam. Keep clear of magnets.")
  :maud    | :grimble => ("I can see the tops of things. They are FILTHY.", "They always were, madam.")
  :maud    | :cook    => ("Why do these feet hurt so?", "It's called work, m'lady. It wears off.")
  :maud    | :pip     => ("How is one to look down on people from here?", "I mostly use the roof.")
  :colonel | :maud    => ("How does one breathe in this rigging?", "One does not, Gerald. One endures.")
  :colonel | :grimble => ("Hullo. This throat tastes of my best port.", "A trick of the altitude, sir.")
  :colonel | :cook    => ("Gad, what forearms! Ever thought of the artillery?", "You stop flexing me.")
  :colonel | :pip     => ("Demoted! Still, one is issued a catapult.", "It pulls left. Ask the vicar.")
  :grimble | :maud    => ("Madam appears to clank. Are these the fish knives?", "They are for my posture.")
  :grimble | :colonel => ("This medal appears to be for marrows, sir.", "It was a damned hard-fought show.")
  :grimble | :cook    => ("Your heart races whenever I speak, Cook.", "That's the stairs. You leave it be.")
  :grimble | :pip     => ("There is a gentleman in this sock.", "That's Gladstone. He's a frog.")
  :cook    | :maud    => ("There's not enough on this for a stock.", "Kindly stop testing me with your thumb.")
  :cook    | :colonel => ("So THIS is where Tuesday's pie went.", "It was requisitioned.")
  :cook    | :grimble => ("Ooh, Mr Grimble. It does go on, doesn't it?", "Eyes front, if you please, Cook.")
  :cook    | :pip     => ("Four meals a day, and where's it all gone?", "Some of it's in the piano.")
  :pip     | :maud    => ("I'm a grown-up! I'm going to buy a cannon!", "No cartwheels. That hip is Georgian.")
  :pip     | :colonel => ("Cor! I've got a tattoo! Who's Fifi?", "A gunboat. Roll that sleeve down.")
  :pip     | :grimble => ("I bet I could spit on anyone from here.", "One learns to resist it, Master Pip.")
  :pip     | :cook    => ("I'm in charge of the JAM!", "What you eat, my lad, I have to wear.")
  else                => none
}

// What the Inspector asks a head that waits on him, and its answer.
pub table small_talk(head: Head) -> (Str, Str) {
  :maud    => ("And who is the head of the household?", "We take it in turns.")
  :colonel => ("Ever lose your head in action, Colonel?", "Not in action, no.")
  :grimble => ("How long have you been in your present position?", "Some minutes, sir.")
  :cook    => ("These could do with a little pepper.", "No they COULDN'T.")
  :pip     => ("He has his aunt's hands, hasn't he?", "Not just now, sir.")
}

pub table second_visits(head: Head) -> [Str; 3] {
  :maud    => ["I have stayed here before. I did not care for it.", "Not this one again.", "I shall write to The Times."]
  :colonel => ["Same billet as last time, blast it.", "Posted again!", "I've had quieter sieges."]
  :grimble => ["I see that I have been re-engaged.", "I should like to give notice.", "Ah. The usual."]
  :cook    => ["Oh, lovely. Leftovers.", "Passed round like the sprouts, I am.", "This one's still warm."]
  :pip     => ["I've already HAD a go on this one.", "Wheee! Again!", "I did a loop that time!"]
}

pub table house_rules(body: Body) -> [Str; 3] {
  :maud    => ["It does not carry parcels.", "Do not slouch me.", "I have counted the pearls."]
  :colonel => ["Chest out! It's mine, dash it!", "Mind the gout.", "It takes a whisky at five."]
  :grimble => ["One ducks at the doors.", "Kindly do not crease me.", "It does not run. It has never run."]
  :cook    => ["Wipe your neck before you come in.", "Lift with the knees.", "Leave it as you found it."]
  :pip     => ["Don't you dare feed it cabbage.", "Mind the frog.", "It's got Latin at five. You can stay for that."]
}

pub table homecomings(head: Head) -> [Str; 3] {
  :maud    => ["Somebody has been SLOUCHING in this.", "We shall never speak of it.", "I am At Home."]
  :colonel => ["Position retaken! All limbs present!", "Who's been at my liver?", "Good old legs. Missed you."]
  :grimble => ["Normal service is resumed.", "I trust I was not missed.", "I shall have this pressed."]
  :cook    => ["Hello, bunions. Mother's home.", "Who's tied my apron in a reef knot?", "Lid's back on."]
  :pip     => ["Oh, rats. Short again.", "Somebody's pulled my socks up!", "Ugh. Who tied my laces?"]
}

pub table boasts(head: Head) -> [Str; 2] {
  :maud    => ["Breeding will tell.", "One merely has to be firm."]
  :colonel => ["All a matter of leadership.", "I shall mention myself in dispatches."]
  :grimble => ["One does what one can with the tools provided.", "I endeavour to give satisfaction."]
  :cook    => ["If you want a thing done, do it yourself.", "There. And in somebody else's shoes, too."]
  :pip     => ["I did it! All by myself!", "Did everyone see me?"]
}

pub table claims_of_credit(body: Body) -> [Str; 2] {
  :maud    => ["With MY fingers. I had lessons in Geneva.", "You were a passenger."]
  :colonel => ["And whose back will feel it tomorrow?", "Typical staff officer. My troops, your medal."]
  :grimble => ["I believe I had a hand in it. Two, in fact.", "I am glad to have been of use."]
  :cook    => ["Those were my best cuffs.", "And who did the work? Muggins, from the neck down."]
  :pip     => ["When I go up there I get sent to bed.", "They're MY elbows."]
}

pub table protests(head: Head) -> [Str; 3] {
  :maud    => ["I did not authorise this.", "Stop it at once. Do you know who I am?", "I am not with this person."]
  :colonel => ["Halt! HALT! This is mutiny!", "Who gave that order?", "I'll have these limbs court-martialled!"]
  :grimble => ["I wish to dissociate myself from this.", "I can only apologise for the lower orders.", "I was not consulted."]
  :cook    => ["Here! I never told it to do that!", "It's off again! Where's the brake?", "I've known eels with more sense."]
  :pip     => ["It wasn't me! It REALLY wasn't, this time!", "Look, no brain!", "It does it by itself! Ripping!"]
}

pub table excuses(body: Body) -> [Str; 3] {
  :maud    => ["It is not stealing. It is inheriting early.", "Things cling to me. It is the silk.", "My doctor calls it collecting."]
  :colonel => ["Thirty years of sentry-go. Just steer.", "It did that all through my wedding.", "It stops when it meets the sea."]
  :grimble => ["A place for everything.", "It is best to go limp and let it finish.", "It once put away a bishop."]
  :cook    => ["It thinks it's left something on.", "It don't feel right above stairs.", "It can hear a pan from forty yards."]
  :pip     => ["It doesn't like missing things.", "It thinks there might be a fight.", "You have to hold on to a banister."]
}

pub table ignorance(head: Head) -> [Str; 2] {
  :maud    => ["I was expensively educated not to know that.", "One has people to know such things."]
  :colonel => ["Not the foggiest. Could we shoot it?", "Wasn't covered at Sandhurst."]
  :grimble => ["It was not said near any keyhole of mine.", "I really could not say."]
  :cook    => ["I could try boiling it.", "Not on eighteen pounds a year, I don't."]
  :pip     => ["We don't do that till next term.", "I was away that day. I had worms."]
}

pub table defenses(body: Body) -> [Str; 2] {
  :maud    => ["That body was made for sitting for portraits.", "It is an heirloom, not an appliance."]
  :colonel => ["It lifts things and it hits things. What more d'you want?", "Wrong ground for heavy cavalry."]
  :grimble => ["My person was designed chiefly for looming.", "That is not among its duties."]
  :cook    => ["It's built for ovens, not for circuses.", "You'll not get that out of it, not with my back."]
  :pip     => ["It's only NINE.", "It might grow into it, if you wait."]
}

pub table cries_from_the_net(head: Head) -> [Str; 2] {
  :maud    => ["Unhand me! I am not a haddock!", "I wear a net at night, young man, and only on the hair."]
  :colonel => ["Name, rank and number! The number's somebody else's.", "Ambushed! Who's for a tunnel?"]
  :grimble => ["Whom shall I say is trawling?", "I regret that I am detained."]
  :cook    => ["Strained! At my time of life!", "I've hung onions with more respect."]
  :pip     => ["I'm a specimen! Do I get a pin?", "You have to throw me back. I'm undersized."]
}

pub table net_worries(body: Body) -> [Str; 2] {
  :maud    => ["That body has never been seen in fishnet.", "Do not struggle. You will come out in diamonds."]
  :colonel => ["Thirty years uncaptured, and I lend it to YOU.", "Tell him nothing! Hold my stomach in!"]
  :grimble => ["I did suggest standing behind the door.", "One might at least dangle with the feet together."]
  :cook    => ["Trussed! And he's done the legs all wrong.", "Don't let him weigh it."]
  :pip     => ["The keeper never got me ONCE.", "Let the frog out first. He's got a family."]
}
