# The Oldest One Remembers

Elephant families live on a plain of water holes. Each elephant carries up to six memories, drawn as beads above her back: where she drank, and how dry that year was. Blue is a wet year and red is a drought. A thirsty family follows whoever remembers the year most like this one. In good years that's often a youngster, and the roads to the far springs grow over. Then the rain fails, and an old cow with one red bead turns down a road that nobody has walked for decades. A family that has lost its elder has to search.

The page opens in year 52 of a history that was really played out, half a minute before a drought. It needs a browser with WebGPU.

- **Paint the rain** of the next thirty years on the chart, or send a drought or good years.
- **Dig** a well that never fails, or **fill** one in. The elephants aren't told.
- **Tap an elephant** to read her memories, see each bead tied to its well, and follow her.
- Drag and zoom the plain, pause, or run a lifetime in about a minute. The help lists the keys.

```
stet run     # serves it at http://127.0.0.1:8080
stet test    # runs the tests, some of them in Chromium
stet prove   # proves the claims
```

## The rules

**Every memory comes from a visit that the elephant really made.** It's proved that an elephant starts with no beads, that each of her beads records one of her own drinks, and that she has at most six. Whoever gets water remembers that well, calves too, and whoever gets none gains nothing. It's also proved that a year's rain can't be changed once it has begun. That the family was standing at that well, and that the bead has the right year, are only tested.

**A memory disappears with its owner.** It's proved that a family only ever follows a bead that one of its members holds, and that removing a member leaves the others' beads as they were. That the dead are removed, and that nobody is copied or lost when families split or join, are only tested.

**A family picks the best matching remembered well within its range, and explores only when none remains.** It's proved that no bead in range is closer to this year's dryness than the chosen one, that a tie goes to the elder, and that a family takes an exploring step only when every bead is out of range or of a well that it has found dry. The walking distances, the list of wells found dry, and walking to the chosen well are only tested.

**Water drunk is subtracted exactly from the well.** It's proved that a family drinks its thirst or all that's there, whichever is less, and that the well's water and the family's thirst each fall by just that much. All the water that a well ever gathered is still in it, was drunk, or was lost to sun and sand.

Nothing about the picture is proved. Tests open the page with a GPU and look for the grass, water, roads, trees, elephants, beads, bones, birds and rain, and they read its text. They use a software GPU, and it hasn't been tried on a real one.

## Where the brief was silent

- A family's range is a fixed walk by road, about half the width of the plain. It chooses afresh at each place on the way.
- A well that was found dry, or was drunk dry, doesn't "remain" until the third new year after. The beads of it are kept.
- A family stops at any water that it comes to, even on the way to somewhere else. An explorer can smell water one road away.
- The youngest drinks first, and calves are the first to die of thirst.
- A full string forgets the older of its two most alike memories. So good years never push out an elephant's only memory of a drought, which is tested. A bead can mislead, as when a pool still had water in a drought's first month.
- Only cows are shown. A large family splits, the last of a small one joins another, and strangers with no memories wander in when the plain is green and nearly empty.
- Left alone, a drought comes every 48 years.

## The code

It's all in site/src. rules/ is the world, and knows nothing of how it's drawn: start with recall.stet, and then herd.stet. scene/ moves the bodies and draws them, with every shape cut from a quad by its shader. story/ puts events into words, and ui/ has the views.

The page uses Stet's look, icons, dialog, toasts, tooltips and shortcuts, with extra/gestures and the zoom rules and buttons of extra/zoomable. It leaves out the `Zoomable` view, which enlarges markup, because the canvas is redrawn sharp at each zoom. It leaves out extra/data_table, because a family's card is a few buttons with nothing to sort or filter. The story isn't told in toasts, because its lines are pressed to find an elephant and have to stay through a pause.
