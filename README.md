# The Oldest One Remembers

This is a small world to watch and meddle with in a browser. It shows why a family of elephants needs its old ones.

Elephant families live on a plain of water holes. Each elephant carries up to six memories, drawn as beads above her back, of where she drank and how dry that year was. Blue is a wet year and red is a drought. A thirsty family follows whoever remembers the year most like this one. In good years that's often a youngster, and the roads to the far springs grow over. Then the rain fails, and an old cow with one red bead turns down a road that nobody has walked for decades. A family that has lost its elder has to search.

You decide the rain, dig and fill wells, and can play a drought again to see what would have saved them.

## How to run it

You need Stet, and a browser with WebGPU.

```
stet run     # serves it at http://127.0.0.1:8080
stet test    # runs the tests, some of them in Chromium
stet prove   # proves the claims
```

The page opens in year 52 of a history that was really played out, half a minute before a drought. Try this first:

1. Press 3 to speed up, and press P to pause once year 60 has come.
2. Press R to open the reckoning. The drought has killed 2 by thirst, and 37 are living.
3. Press **Try again** and then **Go back**, which returns you to year 54. Press R to close the reckoning.
4. Choose **Dig**, and tap Heron Pool, Jackal Pool and Oryx Pool.
5. Run to year 60 as before, and press R. This time none has died of thirst, and 39 are living.

With **Look**, tap an elephant to read her memories, see each bead tied to its well, and follow her. Drag on the chart to paint the rain of the next thirty years, or use the buttons to send a drought or good years. **Undo**, or Z, takes back a wrong dig or fill. You can drag and zoom the plain, and at the top speed a lifetime takes about a minute. The help lists the keys.

## What is proved and what is only tested

The compiler proves the heart of the world for every input. A memory comes from a real drink and goes with its owner. A family picks its best memory in range, and explores only when it has none. Water drunk comes exactly out of the well. The reckoning counts nobody twice, going back leaves no bead, water or road of the abandoned years, and Undo changes one well and no elephant. The rules below say just how far each proof goes, and all of the proofs share three gaps:

- Most are about one step, such as a family's turn, a month or a new year. It's only tested that each step is taken once and at the right time, and that no other code gives a drink or changes what a family has crossed off.
- It's only tested that no two elephants share an id, and no two wells share a place.
- It isn't proved that nothing panics.

Everything else is only tested. That includes the rates of rain and thirst, whose time has come to die, how roads wear and fade, and all of the page's words, picture and layout. A watcher (rules/watcher.tests) checks the whole world at every tick against books of its own, while a viewer meddles at random and through 130 years on each of five lands. A slow reckoning (reckoning/model.tests) works each drought out afresh from a log, and replays the land to check going back. Other tests open the page in Chromium, read its text and look at its picture. They use a software GPU and an emulated touch screen, and it hasn't been tried on a real GPU or phone.

## The rules

A rule is only tested unless it's marked **Proved**. The mark covers the sentences that follow it in its item.

### Memories

- **Proved.** An elephant starts with no beads and has at most six. Each records one of her own drinks, at a well that exists and has been drunk from, with the true dryness of its year. Nobody gains one by a birth, a death, a split or a join.
- **Proved.** When a family drinks, whoever gets water gains a bead of that well and this year, calves too. Nobody else's beads change.
- A visit replaces a bead of the same well if the two years were within five points of dryness, out of a hundred, though only a drought replaces a drought. Otherwise a full string forgets the older of its two most alike memories. **Proved.** A drinker forgets one bead at most, and only if her string was full or the bead was of that well in a like year. One who has a memory of drought is never left without one.
- A bead can mislead, as when a pool still had water in a drought's first month.
- **Proved.** A memory disappears with its owner, since a family only ever follows a bead that one of its members holds.

### Finding water

- **Proved.** A family that's looking for water chooses a bead at each place, and at once when it loses a member. Of its beads that are in range and not crossed off, it follows the one closest to this year's dryness, and a tie goes to the elder. It explores only when it has no such bead and there's no water where it stands.
- Of one elephant's equally good beads, the nearer well is chosen. A family gets to a place only by walking there, and takes the shortest roads to the well that it chose. An explorer can smell water one road away.
- The range is a fixed walk by road, about half the width of the plain. It's measured afresh at each place, or between two places from the one ahead. So a family that changes its mind can walk farther than that between drinks, and when the year turns it can turn back short of a full spring.
- **Proved.** A family crosses off a well when it comes to it dry, sees it dry up as it gathers, or drinks and is left thirsty. It never crosses off one that has water, one that it isn't standing at, or one where everyone has just had her fill. The well is restored at the third new year after, or when the family drinks its fill there.
- A well stays crossed off even if it refills out of sight, and the beads of it are kept. The list is the family's, so those who split off or join another leave it behind.
- Between drinks a family grazes away from the wells that it remembers, unless it's coming home from the badlands, when it makes for one.

### Drinking

- **Proved.** A family gathers at any water that it comes to, even on the way to somewhere else. So does one that wants water and stands at some, whatever it remembers or has crossed off, and however the water came. The one exception keeps it from being held at a trickle: a family that has just drunk a well dry, and is still thirsty, goes on to choose, and so may leave, though rain or digging has since brought more.
- An elephant who gathers gets her drink before she leaves, if she lives and the water lasts. No death, split or new year ends a gathering. **Proved.** In its own turns, a family that has gathered stays until it drinks or finds the well dry.
- **Proved.** A family drinks its thirst or all that's there, whichever is less, and the youngest drinks first. That well's water and the family's thirst each fall by just that much, and no other well changes.
- **Proved.** What the wells count as drunk is just what the elephants, living and dead, have drunk. All the water that a well ever gathered, digging included, is still in it, was drunk, or was lost to sun and sand. Both hold after an Undo too.

### Families

- Only cows are shown. They die of age or of thirst, and calves are the first to die of thirst. A large family splits, and strangers with no memories wander in when the plain is green and nearly empty.
- **Proved.** Burying a family's dead takes out just those whose time has come, and leaves the others as they were. When families split or join, no elephant is lost or copied.
- The last one or two of a family are strays, and join another family that they meet. If their hosts are gathering, the strays drink with them, even if they've just drunk. Otherwise strays who are gathering at water drink at once, and then join. **Proved.** Only strays who were gathering drink before a join. After it, everyone who was gathering at a well that still has water is gathering there yet, or has no thirst left.

### The land and its rain

- The page opens on a land where most families meet the drought with an elder who remembers, and one doesn't. "Another land" may open where nobody remembers a spring.
- Left alone, a drought comes every 48 years.
- The page can change a land only by ticking it, planning rain, digging, filling, undoing and going back. **Proved.** Once a year has begun, only going back to before it can change its rain.
- The same rain, digging and filling give the same history at any speed, which changes only how many ticks a frame has. **Proved.** A tick does to the savanna just what it would do with no reckoning, story or picture.

### Digging and filling

Digging opens a well that refills even in a drought, and filling buries one in sand. Either is called a tap.

- **Proved.** Digging brings a well up to half full at once, which is 2,000 mouthfuls, or 2,500 for a reopened spring. A well that holds more keeps what it has, and an open spring or open dug well gains nothing.
- **Proved.** Each month adds water to an open spring or dug well that has room for it.
- The elephants aren't told of a tap, so no family acts on it until it comes to that well or smells it. **Proved.** A tap changes no other well and no elephant.

### Undo

- Undo takes back the latest tap, paused or running, and a message says what it was. It doesn't ask, and leaves the speed, the tool and the view alone.
- There's one step. A tap that changes nothing doesn't count, and nor does looking or painting the rain. With nothing to take back, the button is disabled and Z does nothing.
- The place becomes what it would be by now without the tap. It has its old name, and the water that the rain and sun would have left it, less whatever has really been drunk there since. Bare ground is bare again, and its name goes to the next new well.
- Time doesn't go back and the elephants aren't told, so a family that has crossed the well off still has, and one that's gathering there may find no water. **Proved.** Undo changes nothing in the savanna but the well at that one place, and leaves nothing more to take back.
- A fill can always be taken back. A dig can't once elephants have drunk water that wouldn't have been there without it, since a drink has to come out of some well, and a bead has to be of one. On bare ground or at a filled well, that's the first mouthful. At a pan or a pool, it's the first drink that it couldn't have given in full. So it can be too late within seconds, and only the help says why.
- A tap that's taken back before the world moves on gives the same history, reckoning, story and picture as no tap at all. **Proved.** Any tap can be taken back at once, and the elephants, wells, roads, rain and chance are then just as they were. Having a tap to take back changes nothing that the elephants or the wells do.

### The reckoning

- The reckoning is of the latest drought since the land opened. Its panel stays up to date, and doesn't pause the world.
- **Proved.** It begins just when the rains fail, which is when a drought year comes and no reckoning is open. They return in the first lush, good or lean year, and it closes as the next year begins, unless that one is a drought too. Once closed, it never changes.
- What happens at a new year belongs to that year. As a reckoning closes, the story gives its totals in a line that opens it.
- For each family that was there at the beginning, it shows how many began and live, who held a drought bead then, and each death. An elephant counts with the family that she began in. Later calves and strangers count together as newcomers, and their deaths are in the totals.
- It's given every family, and notes every newcomer and death. **Proved.** Began plus newcomers always equals dead plus living. The count starts with every member of the families that it's given, and never has anyone twice. Once counted, nobody is dropped or changes family, and a death that's been noted stays as it is.
- It lists each well that a family drank from in a drought year, once, in order, by the name that it had then. The first such drink at each well says who led them, or "by chance" if they weren't following a bead of that well. A leader who dies while they gather there still led them. A family that joins another lists no more wells, and nor do those who split off.
- An elephant's name opens her card for as long as she's really alive.

### Trying again

- Try again asks first, and the world waits for the answer. **Proved.** The page goes back only after a yes.
- It returns the world, paused, to a copy that was saved at the start of the year before the drought, or at the land's opening if that's later. The story is cleared, any card closes, and the same years then follow. **Proved.** The elephants, wells, roads, bones and past rain are just those of the saved copy. The thirty planned years are the rain that really fell since, followed by what was planned.
- Rain that doesn't fit in the thirty years comes into the plan as they pass, unless you send good years.
- A tap from before that moment is still there, and Undo is as it was then. But a tap that's been taken back never returns, however often you go back. Its place is as it would have been then without it and Undo is disabled, while the elephants and the roads return as they really were.
- A tap is told from any other by its tick, which picks out the copies that have it. **Proved.** After an Undo, neither of the saved copies has that tap to take back. Taking it out of a copy does to its savanna just what an Undo does, and a copy that doesn't have it is left alone.
- Until the rains fail again, Try again returns to the same moment. **Proved.** Going back adds a try only if the rains have failed, and keeps the latest five, numbered in order. The earlier tries are dropped just when the rains fail in a different year.
- Drought, pressed after Try again, can move the drought and so drop the earlier tries. "Another land" drops everything.
- Each try lists the wells that were dug or filled from the moment that it returns to until its reckoning closed, and is unfinished if it hadn't closed. The list doesn't say how a well was left, or where a new one was dug. Undo takes a tap off the list, unless the reckoning has closed, when it only puts the place right.

### The page

- Each family carries its name on the plain, with a red bead while any member holds a drought bead. The name hangs below the family, and moves farther down to clear a well's name or another family's. No names show while there's no picture.
- With the plain focused, the arrows pan it and + and - zoom. U uses the tool in the middle of the view. From any key press until the pointer next moves or presses on the plain, the middle is marked, and the place or elephant that U would act on lights up.
- A finger on the plain does just what a click there does. It never also presses a card or a message that it has brought up.
- One finger paints the rain at a time. One that comes down on the chart while another is painting does nothing until it's lifted, even if the other lifts first.
- In any window from 568 by 320 up, an elephant's card opens with her name, Follow, Close and her first three memories whole, and scrolls to the rest. Choosing another elephant scrolls it back to its top.
- No control or message covers the card. While it's open, only the newest message shows, in the title's row. It keeps off the zoom buttons and the controls if there's room, and otherwise lies over them until it's closed. The zoom buttons never cover the story.
- The reckoning stands beside the plain, or over it in a narrow window, and in a short, narrow one it stands beside the card. It takes the focus as it opens. Escape closes a card first, and then the reckoning. Each says "More below" until it has been scrolled to its end.

## The code

It's all in site/src.

- rules/ is the savanna, and knows nothing of how it's drawn. Start with recall.stet, and then herd.stet, whose rules are spelled out in proofs/turn.stet. The claims about the whole savanna are at the top of savanna.stet, and tap.stet has a tap and what Undo needs.
- world.stet adds the story and all that moves only for the eye. game.stet holds a world, its tries and the saved copies to go back to, and state.stet holds the game for the page.
- reckoning/ counts what a drought did, story/ puts events into words, scene/ moves the bodies and draws them, and ui/ has the views.
- A test file is named for the module or the rule that it tests, as undo.tests and ui/card_layout.tests are. app.tests looks at the picture. Helpers that tests share are in the files whose names end in helpers.tests.

The page uses Stet's look, icons, dialog, toasts, tooltips, shortcuts and gestures, and extra/zoomable's rules and buttons. These parts don't fit:

- `Zoomable` enlarges markup, but the canvas is redrawn sharp at each zoom.
- extra/data_table and extra/panes would have nothing to sort or resize.
- A `Sheet` for the reckoning would stop the digging, and toasts for the story wouldn't last through a pause.
- extra/undo restores an old copy, but Undo and Try again each keep some of what has happened since.
