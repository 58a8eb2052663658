# Reviews

## 8 January 2027, at df8777b

I tried the built page in Chromium, with a mouse, keys and simulated fingers, at six sizes of window.

- **The figures held.** Some 3,000 random steps (penciling, repeating, rubbing out, moving, putting back, and changing week or unit) were read back against a separate model. The accounts, the tags' hours, the most loaves, the wet hours, the repeat's report and the street's totals never differed.
- **Nothing went wrong** with drags that were abandoned, let go outside the drawing or cut off by a turn of the week; with 0, -3, 2.5, nothing or 20 digits for the loaves; with sorting the account book; with the Brandls giving all that they can all year; or with all 30 pairs repeated from 5 January.

### Bugs

Both lose a press without a word, and a second press works. Stet's test browser sees both too, and says that the button "moved between the press and the release".

**1. After typing the loaves, "Every week from here" can do nothing.**

- Input: at 1440 by 900, on 11 May, pencil in Mrs Lenz's gift to Mr Havel. Type 99 loaves and press Enter, so that the pad says that she can give at most 48. Type 9 instead, and without pressing Enter, click "Every week from here".
- Right answer: 33 later weeks have the gift, 297.0 loaves in all, as README.md says of the button and as happens if 9 is the first number typed.
- What it did: 11 May's gift became 9 loaves, and nothing was repeated. There was no report, and 18 May had no gift.
- The click is also lost straight after typing 99. A finger loses it both ways at 320 by 568, 390 by 844, 667 by 375, 768 by 1024 and 1024 by 768.
- So is a click on "Rub out". With the report showing, type 6 and click "Rub out": the gift stays, at 6 loaves.

**2. On a tablet, after a tap for a story, "Pencil in a gift" and "All on payday" miss the first tap.**

- Input: on a touch screen of 1024 by 768 or 768 by 1024, on a fresh page, tap Mrs Lenz's cottage or the first bread tag. Then tap "Pencil in a gift", or "All on payday".
- Right answer: the pad opens, or the purchases move, as they do after the same taps at 390 by 844 and 667 by 375.
- What it did: the pad stayed shut, or nothing moved. The button jumped 35 to 45 pixels down.

### For the owner to decide

README.md names the first three, and they look deliberate.

- **The saving in banknotes can be far more than the roof gained.** On 3 August, move Wednesday's groceries to payday. The page says "13,566 drells of roof saved". But the unmoved week only had 41,929 drells for them, and they now cost 41,100, so the roof gains 829.
- **Less than a slice keeps the rain off.** Those 829 drells "will buy 0.0 loaves", and carry the roof for 15 more hours, which from a neighbor would take nearly four loaves.
- **Work can't be got back.** "Put back 34 redrawn weeks" clears a year of gifts at one click, without asking, and so does a reload. On 12 October, after "All on payday", a slip of 99 loaves from the Brandls undoes four moves, and correcting it doesn't restore them.
- **A notice outlasts its reason.** After that correction to 1 loaf, the pad still says "The gift leaves too little for 4 of your moves", though all four are allowed again. Such a notice also stays under a new gift from Mrs Lenz to Mrs Tull, which can't be to blame.
- **Typing the loaves doesn't pause the year.** With a gift repeated and the year playing, I typed 12 on 19 January and pressed Enter a second later. It was 2 February's gift that changed.
- **Repeated gifts crowd the recorded lines out of the street.** With all five neighbors giving to the Brandls from 5 January, a tenth or less of the soup, coal, broth and kindling lines still told their own story when pointed at. On a fresh page, 60% to 97% does.

## 8 January 2027, a second look, at fcae87b

I tried the built page in Chromium, with a mouse, keys and simulated fingers, and looked where the review above didn't. The code hasn't changed since then, so its two bugs are still open.

- **The words agreed with the figures** in all 52 diary entries. I also read each kind of story that the Tab key reaches, collected from every week, before and after "All on payday".
- **The story's heading and note stayed in sight** at 21 sizes of window from 667 by 375 to 3840 by 2160, with the pad open and shut.
- **Nothing went wrong** with playing the whole year while changing the unit and the scene and opening the account book; with zooming and panning the street; with the hour under the pointer at four sizes; with shortcuts pressed many times or inside the pad; or with the account book on a phone. A second press in the same place, after "Done" or "Rub out", hit no other control at ten sizes.
- **It stayed quick** with all 30 pairs repeated all year. No switch of week, scene or unit took 0.2 seconds to start drawing, and memory held steady over 156 turns of the week.

### Bug

**Loaves that are typed for one week go to another week's gift, if the ruler is clicked next.**

- Input: at 1440 by 900, on 11 May, pencil in Mrs Lenz's gift to Mr Havel, and press "Every week from here". Type 9 for the loaves. Without pressing Enter, click 12 October's bar on the ruler.
- Right answer: 11 May's gift is 9 loaves, and 12 October's is still 1. The 9 was typed on 11 May, and README.md says that penciling "changes no other week". That's what happens with Enter, or with "Next week" in place of the ruler.
- What it did: 12 October's gift became 9 loaves, and 11 May's stayed at 1, without a word.
- If the week that's clicked has no gift for that pair, as on 9 March, the 9 is lost.
- It can undo other work. Press "All on payday" on 12 October. On 11 May, repeat a gift from the Brandls to Mr Havel, type 30, and click 12 October. October's gift becomes 30 loaves, and the pad says that four of its moves went back.
- A finger does it with a tap or a slide on the ruler, at 390 by 844, 667 by 375 and 1024 by 768. There 12 October first shows 9 in the field and "1 loaf" in the list, and its gift changes on "Done".

The review above saw a number land in the wrong week while the year was playing. This needs no playing and no haste.

### For the owner to decide

- **A move can leave a caption in the street untrue.** Press "All on payday" on 18 May and 26 October, and pull back. "the first rain" stands over a dry house, and "it ends on Monday" under a roof that ends on Tuesday. README.md only promises to drop a caption that a gift makes untrue, but it also says that moves count in every view.
- **High-contrast mode loses the ruler.** With forced colors on a light theme, its 52 bars are blank, and so are the account's bar and swatches. The gifts' lines are pale yellow on white, and the family is black on dark blue.
- **The zoomed street doesn't follow the keyboard.** After two presses of "Zoom in" and a drag to September, 13 of the 19 Tab stops were out of the frame. Their stories still showed.
- **In the street, Enter can open a week other than the marked one.** With the focus on 12 October's house, press ] twice. The ruler says 26 October, and Enter opens 12 October.
