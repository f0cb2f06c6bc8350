# Reviews

## 2027-01-09, of ea88f72

**Tried.** In Chromium: seven tries in a row, keys pressed while a dialog is open, Undo across Try again, a paint stroke that ends off the chart, and windows from 320 by 640 to 1200 by 720, phones on their side included. Without the page: opening 12,000 lands, 60 years on each of 1,500, and 400 long games of random rain, digging, filling, undoing and going back. Nothing panicked, an open reckoning's living always matched the plain's, and every repeated try came out the same. No real GPU or phone was used.

"In year 54" below means on the opening land, paused where Try again leaves you.

### Bugs

**1. Elephants who are gathering at water can be led away without a drink, and die of thirst.** It happens when the last one or two of a family join another that has just drunk there.

- Input: in year 54, fill Moon Spring and Honey Spring. Run to year 105, open the card of Zalika, of the Myrrh family, and watch at 1×.
- Right answer: she and Dofi drink, and gain a bead of the spring. README.md says that "a family drinks at any water that it comes to", and that one that gathers "has an ordinary drink, if the water is still there". They need 1,040 mouthfuls, and Leopard Spring has 3,172.
- What it did: her card says "Gathering at Leopard Spring". Just before they would have drunk, "What's left of the Myrrh family joins the Baobab family". Her card then says "Drinking at Leopard Spring", but her thirst stays nearly full and she gains no bead. Then it says "Walking to pasture". Both die of thirst early in year 106, as the family grazes, and the reckoning has "Myrrh family 0 of 5 live".
- A shorter input: in year 54, fill Moon Spring, dig Warthog Pan and press Drought. In year 59 Oni leads what's left of the Ebony family to Warthog Well, joins the Baobab family, walks off without drinking, and dies of thirst at 37.
- It needs no meddling. Left alone for 60 years, 12 of the lands with seeds 0 to 1,499 had a death from thirst after such a missed drink. Seed 286 has one in year 57.

**2. On a phone held sideways, an elephant's card can't be read.**

- Input: open the page at 667 by 375 with a touch screen, and tap "Find the oldest".
- Right answer: a card on which her name and memories can be read. README.md says "Tap an elephant to read her memories", and the reckoning is readable at this size.
- What it did: the card is a strip 43 pixels tall, and "More below" covers 20 of them. It opens showing only the tips of the letters of her name, and no memory. Follow and Close are 36 pixels tall, so they never show whole. The card is 37 pixels tall at 640, 740 or 800 by 360. It's 25 at 667 by 331 and 21 at 568 by 320, which leaves almost nothing but "More below" to see.

### For the owner to decide

The first two are gaps that README.md names.

- **Try again brings back a tap that was undone, and the try doesn't list it.** Fill Honey Spring as the page opens, and press Z during year 54. Try 1 has 2 dead of thirst. Try again and touch nothing: the spring is filled again, and try 2 has 14. Both say "You dug and filled nothing", and no message tells of the spring.
- **The slip that Undo was made for is soon too late to undo.** With Dig selected, tap a family that's grazing on bare ground. It drinks at the new well, and Undo is then disabled for good. In 57 such taps, that took 2.6 to 6.2 seconds of the world at 1×, which is under half a second at 16×. The button doesn't say why.
- **A try's list doesn't say how a well was left.** In year 54, fill Honey Spring and dig it open: 2 die of thirst. In another try, fill it, dig it and fill it: 14 die. Both say "You dug Honey Spring. You filled Honey Spring."
