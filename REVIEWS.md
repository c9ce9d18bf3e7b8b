# Reviews

## 2027-01-09, of 68623f9

**I found no bug.**

### What I tried

- Twelve worlds of an hour each, in six shapes. Half were left alone, and half had taps, wipes, rain and orders at random. The nectar added up at every tick, nothing panicked, and no trip took over 70 seconds. Of some 19,000 first trails after a defeat, none had more leaves than her last had marked.
- The ticket's case 6 in 69 shapes of the page's own world, from the tallest to the widest. It held in all of them. Case 7, in six shapes, is the second point below.
- In Chromium, on a desktop and a phone: changing and lifting orders, sorting the field notes while they change, keys under a dialog, a drag that ends off the canopy, a two-finger tap, an interrupted touch, twenty taps in a pause, zooming, turning the phone, a window of one pixel, a hidden tab, a lost GPU and 60 random steps. No real GPU was at hand.
- Four slips, planted together in a copy, with which all 142 claims were still proved: the clock ran at double speed, every mark gave away the flowers' place, nectar from flowers was counted as Plundered, and a bee lost daring just by flying to flowers. The program has none of them, but README.md should say that they're only tested.

### For the owner to decide

I saw each of these, and an owner could fairly want any of them.

1. **A defeat's ceiling never wears off, though the fear does.** Open the page at 1280 by 760 and leave it. At 437 seconds of the world's time, a Mandaçaia who dares 13 sets out to lay 4 leaves, over three minutes after her latest defeat. In worlds left alone, the ceiling cuts about half of all first trails after a defeat, which is 4% of all trails. README.md gives the rule, and the brief needs some ceiling. But the ticket says that nothing else changes, and the guide says that only a forager who has "just" lost a patch is held back.
2. **A middling trail doesn't lead by a tenth in the tallest or the widest canopy.** With seeds 1 to 8, case 7's mean gains at 0, 8 and 24 are 3,685, 3,977 and 3,394 where the width is half the height, a lead of 8%. Where it's 2.2 times the height they're 3,075, 3,651 and 3,337, a lead of 9%. README.md only reports a shortfall in tall worlds. In the four shapes between, 8 led by 14% or more.
3. **In a hurry, a nest flashes more than three times a second.** README.md's limit holds only in the world's time. At 1280 by 760 with Hurry on from the start, Tubuna's nest flashed 4 times in one of the viewer's seconds after 8 of them, and 7 times after 119. That matters if the limit is for people who are sensitive to flashing.
4. **After a phone is turned, no zoom shows the whole canopy.** Open the page at 390 by 800, turn it to 800 by 390 and press 0, which the guide says zooms right out. The middles of all four nests are out of sight, and the viewer has to pan to them or reload.
5. **A trail after a defeat can reach farther than her last,** since its length is its leaves. That was 2% to 3% of them in worlds left alone and up to 7% with meddling, by as much as 77 paces. Most had just as many leaves as her last, where README.md speaks only of fewer.
6. **A tap on a patch beside a nest can open another patch instead of filling it.** Tap 100 paces above Jataí's nest, and then 20 paces lower, among those same blossoms. A second patch opens on the nest's inner side. README.md has both rules, and doesn't say which wins.
7. **Holding P pauses and plays by turns,** once for each repeat of the key.

## 2027-01-09, of 217eda8

**I found two bugs, both small.** Neither loses nectar or breaks a rule of the brief.

### What I tried

I looked where the review above didn't: at the built site in Chromium, at how bees follow trails, and at what the captions say.

- The built site against a native run. After twenty minutes, the nectar and all four stores agreed to the drop. Through forty more of taps, wipes, rain, zooming and orders at random, the notebook added up at each of 500 readings, nothing panicked and the heap stayed under 7 MB. A tick took about a quarter of a millisecond.
- Every time that a bee lost a trail, in twelve windows for twenty minutes each, both left alone and with all ordered to mark 24. In sixteen more worlds, half of them crowded with patches, no trail ended early at a gap between trees, none dabbed a leaf twice, and no mark pointed over 78 paces.
- Going Back to the page and reloading it with an order given, an order's list opened by the mouse while the world ran, Caps Lock and modifier keys, two fingers on one spot, three fingers, and huge turns of the wheel. All were right.
- The toolbar and the hint in 371 upright windows. They covered the middle of a nest only on a touch screen 441 to 540 wide and under 600 high, which is no usual phone's shape.
- Very wide windows, and a small phone's notebook and field notes after an hour. The GPU was a software one again.

### Bugs

1. **A bee can lose an unbroken trail, and the caption says that a mark is missing while she's touching it.** I saw it where two trails of one colony run together.
   - *Input:* open the page at 1920 by 900, touch nothing, and press S at 481 seconds of the world's time. In a test, that's `Viewing(vec2(1600, 900))` with `:toggle_stakeout` at tick 28,850, which picks bee 54.
   - *Right answer:* she follows Mandaçaia's marks on to the flowers, since each points to another and the last to a patch with nectar. At the least, she isn't said to have found one missing. README.md says that she follows a trail, that it's a wide gap which stops her, and that what's told of a spy's trip is true.
   - *What it did:* at tick 28,904, "with 8 leaves to go" turned to "The next mark is missing. She circles, feeling for it." The next mark was glowing inside her dashed circle, with a whole chain beyond it. She circled for three seconds and went home.
   - *How often:* a colony's own recruits are lost this way too. In twenty minutes, bees gave up on an unbroken trail to nectar in six of twelve worlds that were left alone, up to 20 times. With all ordered to mark 24 they did in all twelve, 4 to 50 times. It's rarely the bee who's being followed.
2. **A very wide window opens with its nests out of sight, and can't be zoomed out.**
   - *Input:* open the page at 3840 by 950, which is a full window on a 32:9 screen.
   - *Right answer:* the whole canopy, with its four nests. README.md says that "the canopy takes the shape of the window when the page opens", and gives no limit.
   - *What it did:* it showed the middle three fifths of the canopy's height, with Arapuá's nest wholly hidden and only the edges of the other three. That's already as far out as it zooms. A small phone that's held sideways, at 640 by 280, opens without the middle of Arapuá's nest. Point 4 above is alike, but this needs no turning, and a reload doesn't cure it.

### For the owner to decide

1. **"The next mark is missing" is mostly said when it's the flowers that have gone.** She has followed every mark to the trail's end. That was 34 of the 52 times that it was said in two hours of following spies, in worlds left alone.
2. **A spy who reached no flowers "goes home, shaken by losing a patch to rivals".** The bee in bug 1 is said to, though her defeat was on an earlier trip, two minutes before. It's true of her, but reads as what the viewer has just watched.
3. **"Routes it stole" counts a colony's own finds.** If a rival steals a route and one of the finder's bees then follows the rival's trail, that's counted, though the marks that she lays have no ring. It was 94 of 665 in some twenty minutes at 1280 by 760.
4. **After an order is given, + and - don't zoom** until the focus leaves its menu. README.md says that the menu keeps only the arrows and digits and that "the page's other keys still work from it", but also that + and - need the canopy or the toolbar to have the focus.
