// Ilka Brandl's note in the margin of each week's accounts.
import ../rules/calendar { WeekIndex }

pub fn entry(week: WeekIndex) -> Text { entries[week] }

const entries: List<Text> = [
  // January
  "A new account book. Anton’s pay lasts the week with some over, and the rest goes to the thrift club. Mira shall have a piano.",
  "Bread is up eight drells. Mrs Lenz apologized to each of us separately.",
  "Snow. Mr Havel goes out in it only to air his fur collar. A postmaster’s pension is a fine thing, he says.",
  "Anton carried his pay about all afternoon and forgot that he had it.",
  // February
  "The paper says that prices are only finding their level. I hope they find it soon.",
  "The works canteen is on short hours, and Mrs Tull coughs all night below us.",
  "Took syrup down to Mrs Tull. She said she would not forget it. I told her it was nothing, and it nearly was.",
  "Pim has lost a tooth. He has heard that everything is going up, and means to hold on to it.",
  // March
  "Mrs Tull is sitting up and finding fault with my dumplings. A good sign.",
  "The piano in Orlo’s window has a new ticket, pinned over the old one.",
  "Another raise! Anton came home whistling. It is odd that I have no more left over.",
  "Whitewashed the kitchen. The man wanted more for the second bucket than the first.",
  "The canteen is busy again and Mrs Tull is back at her pots. Eggs for the holiday, one each.",
  // April
  "Mr Havel has given up his newspaper. He says there is nothing in it.",
  "Wages are put up every week, but pensions are forgotten. Asked Mr Havel to supper, as a favor to us.",
  "Mr Havel came in his good collar and ate very slowly, so that we should not see.",
  "Nobody bends down for a coin now. Pim has collected a jarful.",
  // May
  "Hardly anything for the thrift club. The clerk did not look up.",
  "A thousand drells for a loaf. We all stood in the shop and laughed.",
  "Opened the purse on Friday morning and there was not enough for the bread. I counted it three times.",
  "Short again. So it was not my arithmetic.",
  // June
  "The money gave out on Thursday. Told the children that we were playing at shipwrecks.",
  "Mr Havel saw me thin the stew. He finds that he is engaged every Thursday from now on.",
  "Mrs Tull has taken on Mr Havel. Nobody arranged it. She just began going upstairs with a jug.",
  "Mrs Lenz has stopped painting her prices and bought a slate.",
  "Bread on the step at dawn, still warm. Mrs Lenz says it was burnt and unfit to sell. It was not burnt.",
  // July
  "Saw Mr Gorse drop kindling at Miss Sabo’s door and drive on, looking hard at his horse.",
  "No outing to the lake this year. We had a picnic in the yard and Anton did the ducks.",
  "The new notes are printed on one side only. Mira does her sums on the other.",
  "Anton earns more in a week than his father did in his life. We had turnips.",
  // August
  "I wait at the factory gate now, with the other wives. Anton passes the pay through the bars and I run.",
  "Miss Sabo has potatoes from her plot by the railway. She could have sold them, and we both know it.",
  "The purse is too small. I have taken to using the laundry basket.",
  "The farmers will not come to market. Why swap a good cabbage for paper?",
  "Someone stole Miss Sabo’s basket outside the shop. They tipped the money out first.",
  // September
  "I was a teacher once. Mr Gorse’s boy cannot do fractions, and we have no coal to last. We have come to terms.",
  "The Gorse boy is quick with zeros. All the children are.",
  "Out of money by Tuesday breakfast. It is almost restful. There is nothing left to hurry for.",
  "A million for a loaf. Mrs Tull came up with soup, and said it was for the syrup.",
  // October
  "Monday. It has never been Monday before.",
  "Paid on Friday, penniless on Monday. After that we live on knocks at the door. I know them all by their knuckles.",
  "Bread went up while I stood in the queue. The woman ahead of me would chat. I never paid so much to hear about a knee.",
  "Pim has made a kite out of last month’s wages. It flies very well.",
  // November
  "Mr Havel came down with a twist of tea. He has nothing at all. I have never been so careful with a kettle.",
  "Lit the stove with banknotes. They are cheaper than kindling, but there is no warmth in them.",
  "The worst week. Bread is four times what it was last Friday. Everyone in the lane is short, and still they knock.",
  "They say that the presses are to be stopped. They have said so before.",
  "The presses have stopped. You can hear the river from the square again.",
  // December
  "Anton brought the pay home himself. I did not know what to do with my afternoon.",
  "We got as far as Thursday. Mrs Lenz is asking what paint costs.",
  "Friday morning, and money in the purse. I sat and listened to the rain staying outside.",
  "The thrift club pays out. All the spring’s piano money will not buy a slice. We bought a share of a goose, and took it round to Miss Sabo.",
]

expect entries.size == calendar.weeks_per_year
