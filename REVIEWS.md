# Reviews

## 2027-01-09, of 68623f9

**I found no bug.**

### What I tried

- Twelve worlds of an hour each, in six shapes. Half were left alone, and half had taps, wipes, rain and orders at random. The nectar added up at every tick, nothing panicked, and no trip took over 70 seconds. Of some 19,000 first trails after a defeat, none had more leaves than her last had marked.
- The ticket's case 6 in 69 shapes of the page's own world, from the tallest to the widest. It held in all of them. Case 7, in six shapes, is the second point below.
- In Chromium, on a desktop and a phone: changing and lifting orders, sorting the field notes while they change, keys under a dialog, a drag that ends off the canopy, a two-finger tap, an interrupted touch, twenty taps in a pause, zooming, turning the phone, a window of one pixel, a hidden tab, a lost GPU and 60 random steps. No real GPU was at hand.
- Four slips, planted together in a copy, with which all 142 claims were still proved: the clock ran at double speed, every mark gave away the flowers' place, nectar from flowers was counted as Plundered, and a bee lost daring just by flying to flowers. The program has none of them, but README.md should say that they're only tested.

### For the owner to decide

I saw each of these, and an owner could fairly want any of them.

1. **A defeat's ceiling never wears off, though the fear does.** Open the page at 1280 by 760 and leave it. At 437 seconds of the world's time, a Mandaçaia who dares 13 sets out to lay 4 leaves, over three minutes after her latest defeat. In worlds left alone, the ceiling cuts about half of all first trails after a defeat, which is 4% of all trails. README.md gives the rule, and the brief needs some ceiling. But the ticket says that nothing else changes, and the guide says that only a forager who has "just" lost a patch is held back.
2. **A middling trail doesn't lead by a tenth in the tallest or the widest canopy.** With seeds 1 to 8, case 7's mean gains at 0, 8 and 24 are 3,685, 3,977 and 3,394 where the width is half the height, a lead of 8%. Where it's 2.2 times the height they're 3,075, 3,651 and 3,337, a lead of 9%. README.md only reports a shortfall in tall worlds. In the four shapes between, 8 led by 14% or more.
3. **In a hurry, a nest flashes more than three times a second.** README.md's limit holds only in the world's time. At 1280 by 760 with Hurry on from the start, Tubuna's nest flashed 4 times in one of the viewer's seconds after 8 of them, and 7 times after 119. That matters if the limit is for people who are sensitive to flashing.
4. **After a phone is turned, no zoom shows the whole canopy.** Open the page at 390 by 800, turn it to 800 by 390 and press 0, which the guide says zooms right out. The middles of all four nests are out of sight, and the viewer has to pan to them or reload.
5. **A trail after a defeat can reach farther than her last,** since its length is its leaves. That was 2% to 3% of them in worlds left alone and up to 7% with meddling, by as much as 77 paces. Most had just as many leaves as her last, where README.md speaks only of fewer.
6. **A tap on a patch beside a nest can open another patch instead of filling it.** Tap 100 paces above Jataí's nest, and then 20 paces lower, among those same blossoms. A second patch opens on the nest's inner side. README.md has both rules, and doesn't say which wins.
7. **Holding P pauses and plays by turns,** once for each repeat of the key.
