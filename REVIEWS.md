# Reviews

## 2027-01-09, of ea88f72

**Tried.** In Chromium: seven tries in a row, keys pressed while a dialog is open, Undo across Try again, a paint stroke that ends off the chart, and windows from 320 by 640 to 1200 by 720, phones on their side included. Without the page: opening 12,000 lands, 60 years on each of 1,500, and 400 long games of random rain, digging, filling, undoing and going back. Nothing panicked, an open reckoning's living always matched the plain's, and every repeated try came out the same. No real GPU or phone was used.

"In year 54" below means on the opening land, paused where Try again leaves you.

### Bugs

**1. Elephants who are gathering at water can be led away without a drink, and die of thirst.** It happens when the last one or two of a family join another that has just drunk there.

- Input: in year 54, fill Moon Spring and Honey Spring. Run to year 105, open the card of Zalika, of the Myrrh family, and watch at 1×.
- Right answer: she and Dofi drink, and gain a bead of the spring. README.md says that "a family drinks at any water that it comes to", and that one that gathers "has an ordinary drink, if the water is still there". They need 1,040 mouthfuls, and Leopard Spring has 3,172.
- What it did: her card says "Gathering at Leopard Spring". Just before they would have drunk, "What's left of the Myrrh family joins the Baobab family". Her card then says "Drinking at Leopard Spring", but her thirst stays nearly full and she gains no bead. Then it says "Walking to pasture". Both die of thirst early in year 106, as the family grazes, and the reckoning has "Myrrh family 0 of 5 live".
- A shorter input: in year 54, fill Moon Spring, dig Warthog Pan and press Drought. In year 59 Oni leads what's left of the Ebony family to Warthog Well, joins the Baobab family, walks off without drinking, and dies of thirst at 37.
- It needs no meddling. Left alone for 60 years, 12 of the lands with seeds 0 to 1,499 had a death from thirst after such a missed drink. Seed 286 has one in year 57.

**2. On a phone held sideways, an elephant's card can't be read.**

- Input: open the page at 667 by 375 with a touch screen, and tap "Find the oldest".
- Right answer: a card on which her name and memories can be read. README.md says "Tap an elephant to read her memories", and the reckoning is readable at this size.
- What it did: the card is a strip 43 pixels tall, and "More below" covers 20 of them. It opens showing only the tips of the letters of her name, and no memory. Follow and Close are 36 pixels tall, so they never show whole. The card is 37 pixels tall at 640, 740 or 800 by 360. It's 25 at 667 by 331 and 21 at 568 by 320, which leaves almost nothing but "More below" to see.

### For the owner to decide

The first two are gaps that README.md names.

- **Try again brings back a tap that was undone, and the try doesn't list it.** Fill Honey Spring as the page opens, and press Z during year 54. Try 1 has 2 dead of thirst. Try again and touch nothing: the spring is filled again, and try 2 has 14. Both say "You dug and filled nothing", and no message tells of the spring.
- **The slip that Undo was made for is soon too late to undo.** With Dig selected, tap a family that's grazing on bare ground. It drinks at the new well, and Undo is then disabled for good. In 57 such taps, that took 2.6 to 6.2 seconds of the world at 1×, which is under half a second at 16×. The button doesn't say why.
- **A try's list doesn't say how a well was left.** In year 54, fill Honey Spring and dig it open: 2 die of thirst. In another try, fill it, dig it and fill it: 14 die. Both say "You dug Honey Spring. You filled Honey Spring."

## 2027-01-09, a second review, of 91f947b

**Tried,** where the review above didn't look. In Chromium, on the built site: taps by finger against the same taps by mouse, two fingers, cancelled touches, Caps Lock and Ctrl with the keys, windows wide but short, and about 1,400 random taps, pinches and keys over 120 years. Without the page: the story and the deaths through 110 years on each of 400 lands, and where the bodies stand at 11,000 drinks. I also ran 250 years of nine extreme climates, with the wells left alone, every place dug or every well filled, and made the map of each of the million lands that "Another land" can pick. Nothing panicked, no two wells shared a place, and everyone who drank stood at the water. Touch was Chromium's emulation, and no real GPU or phone was used.

The two bugs above are still open, since no code has changed. "In year 54" means what it does there.

### Bugs

**1. On a phone, tapping an elephant can show another's card, or none.** The one tap both opens her card and presses whatever part of the card appears under the finger. That can happen in about the top two fifths of the plain.

- Input: open the page at 390 by 844 with a touch screen. In year 54, with the reckoning closed and Look selected, tap the Ebony family's calf, just above and right of Hornbill Pan, at (267, 240).
- Right answer: the card of "Lindiwe, 3", which a mouse click at that point gives. README.md says "Tap an elephant to read her memories".
- What it did: it showed "Efua, 41" and Efua's memories, three times out of three. With the plain dragged so that the calf is at (200, 220), tapping her gives "Nuru, 64", and at (200, 260) it gives "Ife, 37". At (342, 88) the tap presses Close, so no card stays, and at (290, 88) it presses Follow.

**2. Two fingers on the rain chart repaint every year between them.** The bars are under 8 pixels wide on a phone, so it's natural to pinch there.

- Input: at 390 by 844 with a touch screen, in year 54, put one finger near the foot of year 63's bar. Put a second near the foot of year 77's, and lift both without moving them.
- Right answer: years 64 to 76 keep their rain, since no finger touched or crossed them. The chart says "Drag to paint the rain".
- What it did: all fifteen years from 63 to 77 became drought. Undo doesn't take back painting, and Try again keeps it.

### For the owner to decide

The first three follow from rules that README.md gives.

- **Drought, pressed after Try again, drops every earlier try without warning.** Play two tries, go back to year 54, and press Drought. That eases year 55 from a drought to a dry year, so the rains fail in 56, and the panel then has only "Try 1, year 56". The help says "Your last five tries are kept".
- **A try's list doesn't say where a new well was dug.** In year 54, I dug each of the 49 bare places in a try of its own. All say "You dug Weaver Well", though 0, 1, 2 or 7 die of thirst. Only one place saves everyone, and once the viewer has gone back, nothing shows which it was.
- **A family can turn back one road short of a full spring, and die of thirst in good years.** It chooses afresh when the year turns, however thirsty it is. On seed 288, left alone, the Mopane family turns from Leopard Spring as year 72 begins, because a bead of a pan now matches better. The pan runs out, and three die in years 73 and 74. Left alone for 110 years, 14 of 400 lands had a death from thirst more than three years after any dry year. I traced five, and four followed such a turn.
- **In a wide, short window the zoom buttons lie over the card.** At 844 by 390, press "Find the oldest". They cover the right end of the lowest row in view, and part of the last member's beads and thirst once it's scrolled to its end.
