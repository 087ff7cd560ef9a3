# Reviews

## 2027-01-09, at 21615ab

I drove the built page in Chromium, in real time, by mouse, touch and keys. No real phone was used.

- A whole game of three people and a shrewd rival, with 56 bids, 38 refusals, 17 take-backs and 6 reloads. Each refusal and the final standings matched a separate model, and each take-back restored the save exactly.
- Double clicks, held keys, Enter and Space with modifiers, two windows at once, a tab that has missed moves, full storage, a save that's cut short or edited, odd names, and windows from 320x568 to 1920x1080. I didn't try killing the browser.

I found no fault in the sales, the purse rule or the scoring. The four bugs are all in the page.

### Bugs, worst first

**1. A tab that has missed moves rolls the dice of a market that it never showed.**

- Input: four people have finished bidding in the Dawn Market, and the tab offers "Roll the dice". It then misses another tab's saves, up to the end of the bidding in the Dusk Market, whose last move is Kit's slip of 30 at Owl. Press "Roll the dice" in the first tab.
- Right: it catches up and rolls nothing, so Kit can still take the slip back. README.md says that such a tab "catches up when it next tries one of its own, and that move is dropped". Bid, Take back and Next market do so.
- Seen: it catches up, and then rolls all five of the Dusk Market's dice. The first lands about three seconds after the press, and Take back is then refused. It does the same if the newer save is another game, with other seats.
- I made the tab miss the saves by writing the storage unheard, as the tests do. A tab that was frozen, or left and reached again by Back, caught up by itself, so this should be rare.

**2. A price that's set in one tab outlasts the move, the market and the game, if another tab plays on.**

- Input: open a new game of one person in two tabs. In the second, raise the price at Camel to 14. In the first, pass, or start a new game. Or, with four people, set Lee's price at Fox to 14 in both tabs in turn 12, and go on to the next market in the first.
- Right: the second tab's price starts over. README.md says that a price lasts "until the market ends", and that "a person who plays alone has theirs dropped after every move".
- Seen: the second tab still offers "Bid 14" each time. The first offers "Bid 7" after the pass, and "Bid 1" in the new game and the new market, where the stall has no bids. Someone alone couldn't take that 14 back.

**3. In a window 961 to 995 pixels wide, the minus button covers the leading price.**

- Input: a game of one person at 980x768, with Nadira leading Camel at 12. Choose Camel, and press the up arrow.
- Right: "Camel stall" and "Nadira leads at 12" can be read, as they can at 1024x768.
- Seen: "Camel sta" and "Nadira leads at", with the rest under the button. The rug still shows the price.

**4. Some names that can't be seen or told apart are accepted, and one reverses the price.**

- Input: in "Choose seats", name two people "A B" and "A  B", with two spaces. Or paste a lone braille blank (U+2800), or "Amira" after a right-to-left override (U+202E).
- Right: README.md says that a name has 1 to 8 characters "as a reader counts them", that it isn't another seat's, and that characters that can't be seen don't count. So the first two should be refused, and the third shouldn't change the words around it.
- Seen: all are accepted. Two traders are both shown as "A B", and the blank one has no name to see. When the third leads at 12, the controls read "21 ta sdael arimA".

### For the owner to decide

- **A slip in turn 12 is easily made final.** "Roll the dice" takes the place and the focus of Bid with no pause, and Take back ends 0.8 seconds after it's pressed. Two presses of Enter or Space on the last move, 0.15 seconds apart, rolled the dice, and so did two taps 0.45 seconds apart. A quick double click or double tap didn't. If a rival speaks last, the focus also jumps there from Take back, so an Enter that's meant to take back rolls instead.
- **A second tap on a dialog's button can bid.** At 375x667, the seats' Cancel lies right over Bid, and two taps 0.45 seconds apart made a bid in a game of one person, which can't be taken back. At 1280x800, part of the help's "Back to the market" does too. Again, a quick double click or double tap is safe.
- **Two open windows often save at the same moment,** since both move the rivals on the same beat. README.md names this gap. In one market, 5 of the rivals' 36 moves were announced in one window and replaced a few milliseconds later, as when "Zuri bids 13 at Camel" became "Zuri bids 4 at Ibis". The windows ended in agreement. A press on Take back just as a rival was due to speak had no effect, with no word of that.
- **A yes to "Leave this game?" leaves whichever game is saved by then.** With that question open in one window, I began a game with other seats in a second, and bid. The yes then threw that game away.
- **The dice can be had again,** as README.md's Limits say. With storage full, a die landed and the page warned that it wasn't saved. After a reload the die was gone, and the last move could be taken back. A save that was edited to have luckier dice was played.

README.md's other two named gaps, a new game with the same deal and an edited save that hides a bid that was too dear, behave as it says and hurt nobody.

## 2027-01-09, a second look, at c897c38

I drove the built page in Chromium, where the first review hadn't. The code is the same, so that review's four bugs still stand. No real phone, screen reader or other browser was used.

- 182 whole games with mixed seats, about half of them alone, with the clock sped up. They had 5,485 bids, 4,218 refusals, 522 take-backs and 10 games with equal fortunes. The cards, captions, odds, standings and best fortune all matched a separate model. The 2,745 dice looked fair, with each face coming up 206 to 252 times.
- The rules' tests as JavaScript (`stet test --js`), which pass.
- Killing and quitting the browser, crashing the tab, blocked storage, no audio, clearing the site's data in a game, two unreadable saves in a row, and five minutes of idling, in which memory stayed level.
- Keys behind each dialog, a dialog left open over the dice, a swipe from Bid, two fingers, and turning the phone. Names in Arabic, Hebrew, Hindi, Thai, emoji and markup, and Enter while one is being composed.
- Larger fonts, high contrast, and every tenth width from 341 to 1301 at four heights.

I found no fault in the rules or the figures. Both new bugs need a larger font in the browser's settings, and neither changes a game's result.

### Bugs, worst first

**1. With a very large font, the picture freezes on a die that shows the wrong number.**

- Input: set Chromium's font size to "Very large" (24), in a window of 1024x600. Four people, Amira, Jo, Kit and Lee, finish a market's bidding and roll the dice.
- Right: the last die comes to rest beside its closing turn, as it does at the usual size, and shows the turn that the page announces.
- Seen: the picture is squashed, and stops with the last die in the air. That die showed 2, above "Gecko closed on turn 9". After a reload there's no picture at all, and who paid what is dark brown on near black. With names of eight letters, a reload before the roll left it blank for all five dice. The picture has enough room at 1024x680 and at 1280x600.

**2. With a larger font, words in the standings and on the title can't be read.**

- Input: with "Very large", at 1366x650, count the fortunes, and scroll the table down to fourth place. Or with "Large" (20), at 375x667, open the title.
- Right: the winner's row and "Choose seats" can be read, as they can at the usual size.
- Seen: the table's headings are printed over the first row, with "Fortune" across the winner's 54. The title's buttons hang below the sand, where "Choose seats" is dark red on near black.

### For the owner to decide

- **A killed browser forgets a whole roll,** as README.md's Limits say. I killed it 1 and 8 seconds after watching all five dice land. Both times they were all gone, and Take back was on offer again. They were kept after 70 seconds, after quitting, and after the tab crashed.
- **With the "Large" font, New game is off the side of the screen** in a game of several people at 390x800 or 768x1024, and the page has to be scrolled sideways.
- **B does nothing with a Russian keyboard layout,** though the help lists it. Enter on Bid is the way round.
