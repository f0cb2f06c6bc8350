# The Oldest One Remembers

Elephant families live on a plain of water holes. Each elephant carries up to six memories, drawn as beads above her back: where she drank, and how dry that year was. Blue is a wet year and red is a drought. A thirsty family follows whoever remembers the year most like this one. In good years that's often a youngster, and the roads to the far springs grow over. Then the rain fails, and an old cow with one red bead turns down a road that nobody has walked for decades. A family that has lost its elder has to search.

The page opens in year 52 of a history that was really played out, half a minute before a drought. It needs a browser with WebGPU, and shows no names on the plain while there's no picture.

- **Paint the rain** of the next thirty years on the chart, or send a drought or good years.
- **Dig** a well that refills even in a drought, or **fill** one in. The elephants aren't told.
- **Undo** your latest dig or fill, with its button or Z.
- **Tap an elephant** to read her memories, see each bead tied to its well, and follow her.
- **Read the reckoning** of the latest drought, with its button or R. Then **try again** from the year before, and compare your tries.
- Drag and zoom the plain, pause, or run a lifetime in about a minute. The help lists the keys. With the plain focused, the arrows pan it and + and - zoom.
- U uses the tool in the middle of the view. From any key press until the pointer next moves or presses on the plain, the middle is marked, and the place or elephant that U would act on lights up.

```
stet run     # serves it at http://127.0.0.1:8080
stet test    # runs the tests, some of them in Chromium
stet prove   # proves the claims
```

## The rules

The proofs are about site/src/rules, the reckoning and going back. They share three gaps:

- Most are about one step, such as a family's turn, a month or a new year. It's only tested that each step is taken once and at the right time, and that no other code gives a drink or changes what a family has crossed off.
- It's only tested that no two elephants share an id, and no two wells share a place.
- It isn't proved that nothing panics.

The page can change a land only by ticking it, planning rain, digging, filling, undoing and going back. Beside the proofs, a watcher (rules/watcher.tests) checks the whole world at every tick against books of its own, while a viewer meddles at random and through 130 years on each of five lands.

**Every memory comes from a visit that the elephant really made.**

- Proved: an elephant starts with no beads and has at most six. Each records one of her own drinks. Nobody gains one by a birth, a death, a split or a join, though strays may have an ordinary drink just before they join.
- Proved: when a family drinks, whoever gets water gains a bead of that well and this year, calves too. Nobody else's beads change. A drinker forgets one bead at most, and only if her string was full or the bead was of that well in a like year.
- Proved: every bead is of a well that exists and has been drunk from, and has the true dryness of its year. Once a year has begun, only going back to before it can change its rain.
- Only tested: that a family gets to a place only by walking there.

**A memory disappears with its owner.**

- Proved: a family only ever follows a bead that one of its members holds. Burying a family's dead takes out just those whose time has come, and leaves the others as they were. When families split or join, no elephant is lost or copied.
- Only tested: whose time has come.

**A family picks the best matching remembered well within its range, and explores only when none remains.**

A family crosses off a well that has let it down, and a crossed-off well doesn't remain.

- Proved: a family that's looking for water chooses a bead at each place, and at once when it loses a member. Of its beads that are in range and not crossed off, it follows the one closest to this year's dryness, and a tie goes to the elder. It explores only when it has no such bead and there's no water where it stands.
- Proved: a family that wants water and stands at some gathers there instead, whatever it remembers or has crossed off, and however the water came. Once it has gathered, it drinks, if the water is still there. There's one exception, so that nobody is held at a trickle: a family that has just drunk this well dry, and is still thirsty, goes on to choose, even if rain or digging has since brought more.
- Proved: a family crosses off a well when it comes to it dry, sees it dry up as it gathers, or drinks and is left thirsty. It never crosses off one that has water, or one that it isn't standing at. The well is restored at the third new year after, or when the family drinks its fill there.
- Only tested: how far the range is, that the distances are the shortest walks, that the road taken leads to the chosen well, and that of one elephant's equally good beads, the nearer well is chosen.

**An elephant who gathers at water gets her drink before she leaves, if she lives and the water lasts.**

The last one or two of a family still join another that they meet. If they're gathering at water, they first drink at once, or else with their hosts if those are gathering too. Strays who join a gathering family drink with it, even if they've just drunk.

- Proved: a family that has gathered stays until it drinks or finds the well dry. After a join, everyone who was gathering at a well that still has water is gathering there yet, or has no thirst left. Only the last one or two of a family, and only if they were gathering, drink before a join.
- Only tested: that nothing else, such as a death, a split or a new year, ends a gathering. The watcher follows each elephant from the moment that she gathers.

**Water drunk is subtracted exactly from the well.**

- Proved: a family drinks its thirst or all that's there, whichever is less, from the well where it stands. That well's water and the family's thirst each fall by just that much, and no other well changes.
- Proved: what the wells count as drunk is just what the elephants, living and dead, have drunk. All the water that a well ever gathered, digging included, is still in it, was drunk, or was lost to sun and sand. Both still hold after an Undo.
- Proved: digging brings a well up to half full at once, which is 2,000 mouthfuls, or 2,500 for a reopened spring. A well that holds more keeps what it has, and an open spring or open dug well gains nothing.
- Only tested: how much the rain brings and the sun takes, and how fast thirst grows.

It's also proved that digging or filling changes no other well and no elephant, and that a month never fails to add water to an open spring or dug well that has room for it. It's only tested that no family acts on the change until it comes to that well or smells it.

Nothing is proved about how roads wear and fade, or about the picture, its marks or the page's layout. Tests open the page with a GPU and look for the grass, water, roads, trees, elephants, beads, bones, birds and rain, and they read its text. They use a software GPU, and it hasn't been tried on a real one.

## Reckoning up a drought

**The reckoning** is of the latest drought since the land opened. Its panel stays up to date, and doesn't pause the world.

- It begins with the year when the rains fail, which is a drought year. They return in the first lush, good or lean year, and it closes as the next year begins, unless that one is a drought too. What happens at a new year belongs to that year. Once closed it never changes, and the story gives its totals in a line that opens it.
- For each family that was there at the beginning, it shows how many began and live, who held a drought bead then, and each death. An elephant counts with the family that she began in. Later calves and strangers count together as newcomers, and their deaths are in the totals.
- It lists each well that the family drank from in a drought year, once, in order, by the name that it had then. The first such drink at each well says who led them, or "by chance" if they weren't following a bead of that well. A leader who dies while they gather there still led them. A family that joins another lists no more wells, and nor do those who split off.
- An elephant's name opens her card for as long as she's really alive.
- The panel stands beside the plain, or over it in a narrow window. It takes the focus as it opens. Escape closes a card first, and then the panel. Each says "More below" until it has been scrolled to its end.

**Try again** asks first, and the world waits for the answer. It returns the world, paused, to the start of the year before the drought, or to the land's opening if that's later. The story is cleared and any card closes.

- All else is put back, except for the rain and a tap that's been taken back. The plan becomes the rain that really fell since then, followed by what was planned. Whatever doesn't fit in the thirty years comes into the plan as they pass, unless you send good years.
- The panel keeps the latest five earlier tries. Each lists the wells that were dug or filled from the moment that it returns to until its reckoning closed, and is unfinished if it hadn't closed. The list doesn't say how a well was left, or where a new one was dug.
- Until the rains fail again, Try again returns to the same moment and adds no try. If they fail in a different year, the tries are dropped. Drought, pressed after Try again, can move the drought and so drop them. "Another land" drops everything.

**Each family carries its name** on the plain, with a red bead while any member holds a drought bead. It hangs below the family, and moves farther down to clear a well's name or another family's.

**Every elephant is counted once.**

- Proved: began plus newcomers always equals dead plus living. The count starts with every member of the families that it's given, and never has anyone twice. Once counted, nobody is dropped or changes family, and a death that's been noted stays as it is. A closed reckoning never changes.
- Only tested: that it's given all the families, that each elephant is put under the right family, that every newcomer and death is noted, and the wells and their leaders. A slow reckoning (reckoning/model.tests) works all that out afterward from a log, and is compared each month while a viewer meddles and goes back.

**After going back, no bead, water or road remains from the abandoned years.**

- Proved: the elephants, wells, roads, bones and past rain are just those of a copy that was saved, less any tap that Undo has taken out of it, and the thirty planned years are the rain that fell since, followed by what was planned. The page goes back only after a yes.
- Only tested: that the copy is of the right moment, and that the same years then follow.

**The same rain, digging and filling give the same history at any speed.**

- Proved: a tick does to the savanna just what it would do with no reckoning, story or picture.
- Only tested: that the speed changes nothing but how many ticks a frame has.

**A reckoning begins and closes in the right years, and the right tries are kept.**

- Proved: a reckoning begins just when a drought year comes and none is open, and closes by the rule above. The earlier tries are dropped just when the rains fail in a different year. Going back keeps the latest five, numbered in order, and adds one only if the rains have failed.
- Only tested: the wells that each try lists, the panel, its words and the families' names.

## Taking back a tap

**Undo** takes back the latest dig or fill, paused or running, and a message says what it was. It doesn't ask, and leaves the speed, the tool and the view alone.

- The place becomes what it would be by now without the tap. It has its old name, and the water that the rain and sun would have left it, less whatever has really been drunk there since. Bare ground is bare again, and its name goes to the next new well.
- Time doesn't go back, and the elephants aren't told. A family that has crossed the well off still has, and one that's gathering there may find no water.
- There's one step. A tap that changes nothing doesn't count, and nor does looking or painting the rain. With nothing to take back, the button is disabled and Z does nothing.
- The try no longer lists that dig or fill.
- A tap from before the moment that Try again returns to is still there, and Undo is as it was then. But if that tap has since been taken back, its place is as it would have been then without it, and Undo is disabled. The elephants and the roads return as they really were.

Two older rules outrank Undo:

- **A dig can't be taken back once elephants have drunk water that wouldn't have been there without it.** On bare ground or at a filled well, that's the first mouthful. At a pan or a pool, it's the first drink that it couldn't have given in full. Otherwise water drunk wouldn't be subtracted exactly from any well, and a bead could be of a well that doesn't exist. That can happen within seconds, and only the help says why Undo is then disabled. A fill can always be taken back.
- **A closed reckoning never changes.** Undo still puts the place right, but a try that has closed goes on listing the dig or fill that it was played with.

**Undo changes no other well, and no elephant.**

- Proved: it changes nothing in the savanna but the well at that one place, and leaves nothing more to take back. Every mouthful that was drunk there stays counted, and every bead is still of a well that exists.
- Only tested: that an Undo after the world has moved on makes the place what it would have been, that a fill can always be taken back, and just when it's too late for a dig. The watcher keeps a second set of wells without the tap, and compares them. The try's list, the names, the message, the button and which taps count are only tested too.

**A tap that's taken back never returns, however often you go back.**

- Proved: after an Undo, neither of the copies that are saved for going back has that tap to take back. Taking it out of a copy does to its savanna just what an Undo does, and a copy that doesn't have it is left alone.
- Only tested: that a tap is told from any other by its tick, and so that the right copies lose it. Tests draw taps, Undos and goings back, and compare the wells with a list of the taps that still stand, and the whole land with a slow replay.

**A tap that's taken back before the world moves on gives the same history as no tap at all.**

- Proved: any dig or fill can be taken back at once, and the elephants, wells, roads, rain and chance are then just as they were. Having a tap to take back changes nothing that the elephants or the wells do.
- Only tested: that the reckoning, the story and the picture are the same too.

## On a phone

All of this is only tested, in Chromium with an emulated touch screen. It hasn't been tried on a real phone.

**One touch does one thing, and only where that finger is.**

- A tap on the plain does just what a click there does. It never also presses a card or a message that it has brought up.
- One finger paints the rain at a time. One that comes down on the chart while another is painting does nothing until it's lifted, even if the other lifts first.

**In any window from 568 by 320 up, an elephant's card can be read.**

- It opens with her name, Follow, Close and her first three memories whole, and scrolls to the rest. Choosing another elephant scrolls it back to its top.
- No control or message covers it. While it's open, only the newest message shows, in the title's row.
- It keeps off the zoom buttons and the controls if there's room, and otherwise lies over them until it's closed. In a short, narrow window, it and the reckoning stand side by side.

## Where the brief was silent

These are only tested, except where this or an earlier section says that they're proved.

- A family's range is a fixed walk by road, about half the width of the plain. It chooses afresh at each place on the way, and measures the range afresh there, so a family that changes its mind can walk farther than that between drinks. When the year turns, it can turn back short of a full spring. If it has to choose between two places, it measures from the one ahead.
- A well that was found dry, or ran out before everyone had had her fill, is crossed off. One that's drunk dry with nobody left thirsty isn't. It doesn't "remain" until the third new year after, or until the family happens to drink its fill there. That's so even if it refills out of sight, since the family can't know. The beads of it are kept. The list is the family's, so those who split off or join another leave it behind.
- A family drinks at any water that it comes to, even on the way to somewhere else. An explorer can smell water one road away. Between drinks a family grazes away from the wells that it remembers, unless it's coming home from the badlands, when it makes for one.
- The youngest drinks first, which is proved, and calves are the first to die of thirst.
- A visit replaces a bead of the same well if the two years were within five points of dryness, out of a hundred, though only a drought replaces a drought. Otherwise a full string forgets the older of its two most alike memories, but never its only drought. It's proved that an elephant who has a memory of drought is never left without one. A bead can mislead, as when a pool still had water in a drought's first month.
- Only cows are shown. A large family splits, the last one or two of a family join another that they meet, and strangers with no memories wander in when the plain is green and nearly empty.
- Left alone, a drought comes every 48 years.
- The page opens on a land where most families meet the drought with an elder who remembers, and one doesn't. "Another land" may open where nobody remembers a spring.

## The code

It's all in site/src. rules/ is the world, and knows nothing of how it's drawn: start with recall.stet, and then herd.stet. The claims about the whole world are at the top of savanna.stet, and tap.stet has a dig or a fill and what Undo needs. reckoning/ counts what a drought did and keeps the tries, and game.stet saves copies of the world to go back to. scene/ moves the bodies and draws them, with every shape cut from a quad by its shader. story/ puts events into words, and ui/ has the views.

The page uses Stet's look, icons, dialog, toasts, tooltips and shortcuts, with extra/gestures and the zoom rules and buttons of extra/zoomable, which are placed so that they never cover the story. It leaves out the `Zoomable` view, which enlarges markup, because the canvas is redrawn sharp at each zoom. It leaves out extra/data_table, because a family's card is a few buttons with nothing to sort or filter, and the reckoning and its five tries are mostly sentences in a narrow column. The reckoning isn't a dialog's `Sheet`, which would stop the viewer from digging while it's open, or one of extra/panes, since it has one width and lies over the plain on a phone. Going back doesn't use extra/undo, because it returns to one moment again and again, and keeps the rain. Nor does Undo, because it restores one well as it would be by now, and not a copy of how it was. The story isn't told in toasts, because its lines are pressed to find an elephant and have to stay through a pause.
