// Ilka's notes on the people and things in the drawing.
import ../rules/gift { Gift }
import ../town/errands { Good }
import ../town/favors { Favor }
import ../town/households { Household }
import ../town/seasons { Season }
import ./spot { Person }

pub table gate(season: Season) -> Str {
  :calm     => "The whistle goes at noon. Anton puts the envelope in his lunch tin and strolls home by the river."
  :creeping => "The men count their pay at the window now, and then go and look at the baker’s slate."
  :runaway  => "I am at the gate before the whistle, with the basket. Anton pushes the pay through the bars and I run it to the baker. We do not stop to say hello."
  :after    => "Nobody waits at the gate. I went once, out of habit, and we walked home together."
}

pub table prices(season: Season) -> Str {
  :calm     => "A drell here and a drell there. It is hardly worth writing down."
  :creeping => "I used to know the price of everything in this town. Now I ask, like a stranger."
  :runaway  => "Mrs Lenz keeps the chalk behind her ear. She serves with one hand and rubs out with the other."
  :after    => "The number is ridiculous, but it has nearly stopped moving. One can live with any number that keeps still."
}

pub table roof(season: Season) -> Str {
  :calm     => "The week’s money lives in the blue jug. I do not often look inside."
  :creeping => "I look in the jug every evening, as you would look in on a child with a fever."
  :runaway  => "Keeping money overnight is like keeping ice."
  :after    => "I left some notes in the jug, and in the morning they were still money."
}

pub table shavings(season: Season) -> Str {
  :calm or :after => "A crumb or two, such as any mouse might take."
  :creeping       => "I keep a column for what we spent and one for what we saved. They no longer add up, so I have ruled a third."
  :runaway        => "Nobody ate this. Nobody stole it, that I could name. Anton worked for it all the same."
}

pub table dry_day(day: Int) -> Str {
  0    => "Payday. A clean cloth, and the crust goes to whoever laid the table."
  1    => "Market in the morning and baths at night, in order of size."
  2    => "Sunday dinner. Anton carves as though there were a great deal of it."
  3    => "Washday. The whole kitchen smells of wet wool."
  4    => "Mira practices scales on the edge of the table, to be ready."
  5    => "Darning, while Anton reads us the paper and disagrees with it."
  6    => "Herring night. The cat becomes affectionate."
  else => "The last of the loaf, toasted. The whistle will go at noon."
}

pub table wet_day(day: Int) -> Str {
  0    => "Payday, and the jug is empty already. I put out the clean cloth, so as to have something on the table."
  1    => "Saturday, and nothing to take to market. We have our baths early, since the water is free."
  2    => "Sunday dinner is mostly grace. Anton sharpens the knife out of habit."
  3    => "The jug is empty and the week has hardly begun. I lay the table anyway."
  4    => "We go to bed early. It saves the lamp, and one is less hungry lying down."
  5    => "Anton says that he ate at the works. I say that I ate while cooking."
  6    => "Pim asked if it was Friday yet. I said nearly."
  else => "Hot water for breakfast. Only a few hours more."
}

// How the Brandls' week goes. One that they cut short by giving may end at any hour of any season.
pub type Lot = dry | short | cut_short

pub const light_jug =
  "Some of the pay never got as far as the blue jug this week. I keep looking in it all the same."

pub const no_shavings = "Nothing to put in this column. Money cannot go bad if it does not stay."

pub const no_coal = "No coal. We sit in our coats, like people waiting for a train."

pub table person(who: Person, lot: Lot) -> Str {
  :anton | :dry       => "Nineteen years at the kilns and never late. He believes that if a man does his work, the rest follows."
  :anton | :short     => "He works the same hours and makes the same saucepans. He keeps asking me what he is doing wrong."
  :anton | :cut_short => "He has not said a word about where the pay went. He has taken in his belt, and he whistles."
  :ilka  | :dry       => "My father drew houses for a living. I find that I cannot keep accounts any other way."
  :ilka  | :short     => "I multiply in my sleep. Anton says that I carry the one aloud."
  :ilka  | :cut_short => "I have been down the column three times. It is quite right, and there is still nothing at the bottom."
  :mira  | :dry       => "She has drawn a keyboard on the table in pencil, and thinks I have not seen."
  :mira  | :short     => "She has stopped asking about the piano. I wish she would ask."
  :mira  | :cut_short => "She asked whose dinner ours had turned into, and then whether they had liked it."
  :pim   | :dry       => "He comes to table with his spoon already raised."
  :pim   | :short     => "He builds forts out of bundled notes, and thinks that we are very rich."
  :pim   | :cut_short => "He has licked his spoon clean, in case anything should turn up."
  :cat   | :dry       => "Anton named him. He sleeps all day and takes the cream."
  :cat   | :short     => "He has found the dry end of the room, as ministers do."
  :cat   | :cut_short => "He has resigned, and refers all questions to next Friday."
}

pub table purchase(good: Good, was_bought: Bool) -> Str {
  :bread     | true  => "Rye, from Mrs Lenz. I reckon everything in loaves, since a loaf is always a loaf."
  :bread     | false => "I cut it thinner. Mira held a slice up and read through it."
  :groceries | true  => "Potatoes, cabbage, onions and lard. Pim carries one onion, with both hands."
  :groceries | false => "Went round the stalls at closing time, looking at the ground."
  :meat      | true  => "Something for Sunday, with a bone in it for Monday."
  :meat      | false => "We crossed the road before we came to the butcher’s."
  :milk      | true  => "A can from the dairy cart. It gets bluer as the year goes on."
  :milk      | false => "Heard the dairy cart, and kept away from the window."
  :coal      | true  => "The dearest thing on the list, and we leave it until Monday, when the yard has its delivery."
  :coal      | false => "Took the pram to the coal yard, and could have taken a bucket."
  :oil       | true  => "Enough for homework and darning, if they sit close."
  :oil       | false => "We tell stories in the dark. Anton’s are all about dinners."
  :soap      | true  => "Yellow soap, for floors, shirts and children alike."
  :soap      | false => "Wood ash will do, Miss Sabo says. It does not."
  :herring   | true  => "Four herring, wrapped in last week’s news."
  :herring   | false => "The cat waited by the door all evening."
}

// A gift's heading and note.
pub fn on_gift(gift: Gift) -> (Text, Text) {
  match gift {
    :recorded(kind) => favor(kind)
    :penciled(pair) => (
      "Your gift, {pair.giver.mid_sentence()} to {pair.receiver.mid_sentence()}",
      penciled(pair.giver),
    )
  }
}

table penciled(giver: Household) -> Str {
  :brandl => "This is not my pencil. It says that we shared the pay before it was home, and I should like to think that we did."
  :havel  => "Not my pencil, but he would, you know. He would carry it round in his good collar, and go without."
  :tull   => "Someone has added this in violet. It is just like her. She will say that she made too much."
  :gorse  => "I did not write this, but I believe it. He would leave it at the door and blame the horse."
  :sabo   => "Another hand has been at my book. Well, she would do it, and iron the cloth that it came in."
  :lenz   => "This is not my writing. It seems that Mrs Lenz has had another of her accidents with the oven."
}

pub table favor(kind: Favor) -> (Str, Str) {
  :medicine => ("Cough syrup for downstairs", "A bottle of syrup and something hot. We can spare it, so it hardly counts.")
  :supper   => ("A fifth plate", "We ask Mr Havel as though we needed a fourth at cards. He stays late, and takes his breakfast home in a napkin.")
  :lesson   => ("A lesson in fractions", "The teaching costs me nothing. The lamp does, and the slice that the boy eats while he thinks.")
  :goose    => ("A share of a goose", "It does not come near to paying for the potatoes. Miss Sabo says that nobody was counting. I was.")
  :bread    => ("Bread on the step", "Every week Mrs Lenz has an accident with exactly three loaves.")
  :soup     => ("Soup from downstairs", "Mrs Tull bangs on her ceiling with the ladle, and Mira goes down for the pot. She always says that she made too much.")
  :coal     => ("A lesson traded for coal", "An evening of fractions for a sack of coal. Mr Gorse insists that he has the better of the bargain.")
  :potatoes => ("Potatoes over the wall", "They come over the yard wall in a pillowcase. The pillowcase is always ironed.")
  :tea      => ("A twist of tea", "He went out the moment that his pension came. It is the smallest awning, and it cost the most.")
  :broth    => ("A jug goes upstairs", "Three flights, with her chest. She says that it is on her way.")
  :rolls    => ("Rolls for the postmaster", "Mrs Lenz has him check her spelling on the slate, and pays in rolls. There is only the one word.")
  :kindling => ("Kindling for the copper", "A laundress with no fire has no trade. Things fall off Mr Gorse’s cart just at her door.")
  :washing  => ("The baker’s aprons", "Miss Sabo finds the soap herself, and will not send a bill.")
}

pub table household(who: Household) -> Str {
  :brandl => "I set out to keep account of what we had. It has turned into an account of who we had."
  :havel  => "Top floor. Forty years the postmaster, and he saved all his life. In January he was the one we all envied."
  :tull   => "Downstairs. She feeds three hundred men a day, and cannot cook for fewer than six."
  :gorse  => "Across the yard. People will always want coal, so he does better than most, and is ashamed of it."
  :sabo   => "Over the wall. She washes for the big houses, who pay late and think that it makes no difference."
  :lenz   => "On the corner. People blame her for the prices. What she takes today will not buy tomorrow’s flour."
}
