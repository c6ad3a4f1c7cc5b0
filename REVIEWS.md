# Reviews

## 2027-01-08, of fa42342

One bug was found. No proved rule was seen to break.

### What was tried

- **Without the page:** 150 wild pours with swaps, trades and "Enough water" at random, about 33,000 brews with short bursts of pouring, pauses of 20 minutes, and every recipe on every grind split into 30 g cups. Nothing panicked or overflowed. The wild pours all ended, the slowest at 2:41, and the map's shading stayed put through a pause.
- **On the page,** in Chromium with a GPU in software: a double click on "Bring it back", B and C in one frame, a held Enter, a pour released over a button, a hidden tab, a trade asked for while the GPU was lost, a reload, 150 random steps, and six sizes of window. It wasn't tried on a real GPU or phone.

### Bugs

**1. After "Enough water", a brew sometimes never finishes.** It was seen after short, hard splashes on dry grounds.

- **Input.** Open the page at 1040 by 552, and press "Fine". Hold the pointer at (400, 50), high over the left of the bed, for a second. Press for 0.4 s, let go, and move at once to (520, 50). A second later, press "Enough water". The timing matters, so here are the steps as a page test, with the helper from looking.tests:

      tab = open_undrawn()
      tab.click("Fine")
      wait(200ms)
      tab.point_at(css("canvas"), 400.0, 50.0)
      wait(1s)
      tab.pointer_down()
      wait(400ms)
      tab.pointer_up()
      tab.point_at(css("canvas"), 520.0, 50.0)
      wait(1s)
      tab.click("Enough water")
      wait(300s)
      expect tab.is_visible("The verdict")

- **The right answer.** The brew drains, the verdict becomes final, and the bed turns into the map. README.md says that after "Enough water" a brew "drains and finishes as usual", and that "A brew ends once the kettle has been emptied or shut". A similar splash that did finish took 13 s.
- **What it did.** With 1 g poured, Time ran on to 5:01, and the heading was still "The cup so far". The kettle is shut, so more water can't help, and the only way on is to clear the brew away.
- **A second input, by keys,** at 60 frames a second. Press "Fine", and then "Fresh bed" six times. In the picture, press Left four times and Up five times, wait a second, hold Space, and click "Enough water" 483 ms later. At 10:20 there was still no final verdict and no map. At 500 ms it finishes.
- **How often.** Without the page, 69 of 7,500 brews of one to four splashes from the top were unfinished 90 s after "Enough water": 65 of 6,000 on Fine, and 4 of 1,500 on Medium. It's rarer after a real pour, but it happens. One of 3,600 brews with 12 s of gentle pouring before the splashes, on Medium, was unfinished after two minutes, with 47 g in its cup. None was seen to stick with an empty kettle.

### For the owner to decide

Each of these was seen. They look deliberate or arguable, so they aren't counted as bugs.

- **Should a cup of the brew in hand be lost without warning?** A fourth swap pushes cup 1 off the counter for good, and a last cup of under 20 g is poured away by the next bed.
- **Should a brew that you've split count as your own?** A recipe stays lit through swaps, and after its last drip. So pressing "Medium", which is already lit, clears away that brew and its map.
- **Should "Swap the cup" leave the focus on a recipe?** Click "Slow circles", and later "Swap the cup". B now does nothing, and Space, which is the key for pouring, starts the recipe over and clears the brew away.
- **Should looking inside stop a pour?** Hold Space, and click "Flavor". The pour stops though Space is still down, while README.md says that the kettle pours for as long as anything is held.
- **Should an earlier brew's cup come back?** This is README.md's open question. With three such cups on the counter and 25 g under the cone, the button is unavailable, and nothing says why. Those cups keep their numbers too, so the counter can read "cup 1", "cup 2", "cup 1" with another "cup 2" under the cone.
- **Does the remark for "Thin" mislead, as the one for "Hollow and harsh" did?** Watch "Slow circles" on Medium, and swap every 30 g. Cup 4 is told that it "wants more time in more of the bed", while "Still dry" is 0%.
- **Should the buttons keep still in a low window?** At 800 by 480, "Bring it back" moved by up to 25 pixels during a brew. It kept still in the other five windows.
- **Should anything survive a reload?** The brew and all the cups are lost, as README.md says.

## 2027-01-08, a second look, of 4e115f5

One bug was found, and it may be the one above in a wider form. No proved rule was seen to break.

### What was tried

- **Without the page:** 300 recipe brews on up to 60 beds, 108 pours held still from rim to rim at four heights, 24 brews split into 50 g cups with pauses of up to ten minutes, and about 2,600 brews whose last few grams fell on dry grounds. Nothing panicked, and all but two of the last kind finished. Each recipe and grind gave the same verdict on every bed.
- **The site that `stet build` makes,** in Chromium on a real clock, with a GPU in software and mostly with drawing off: a five-minute tour, in which the GPU's memory stayed level, a killed GPU process, windows from 1 by 1 to 5120 by 1440, two mouse buttons at once, Enter and Space on the buttons, and taps that were long, slid or just missed.
- **Pictures** of three finished maps, and of a full counter in five windows. It still hasn't been tried on a real GPU or phone.

### Bugs

**1. A brew can also fail to finish with an empty kettle, without "Enough water".** The review above saw no such case, so a cure for that button alone won't do.

- **Input.** On Fine, pour gently in pulses at the left, which leaves the right dry. Then pour the last 3 g hard, just right of the middle. The timing matters, so here it is as a page test, with the helper from looking.tests. It takes over two minutes.

      set_time_limit(9m)
      tab = open_undrawn()
      tab.click("Fine")
      tab.point_at(css("canvas"), 384.0, 200.0)
      wait(1s)
      for pulse in 0..56 {
        tab.pointer_down()
        wait(if pulse < 55 { 1s } else { 800ms })
        tab.pointer_up()
        wait(if pulse < 55 { 2s } else { 15s })
      }
      tab.point_at(css("canvas"), 548.0, 116.0)
      wait(1s)
      tab.pointer_down()
      wait(2s)
      tab.pointer_up()
      wait(60s)
      expect tab.is_visible("The verdict")

- **The right answer.** The verdict becomes final, and the bed turns into the map. README.md says that "A brew ends once the kettle has been emptied or shut". With 552 in place of 548, it finishes at 3:07.
- **What it did.** At 11:05 the heading was still "The cup so far", and the hint still said "The last of the water is draining". The cup had read 236 g for seven minutes.
- **How often.** It's rare: 2 of about 2,300 such endings on Fine, on two different beds, and none of 280 on Medium. No recipe stuck.

### For the owner to decide

Each of these was seen. They look deliberate or arguable, so they aren't counted as bugs.

- **Should a swipe press "Enough water"?** At 390 by 800, a finger that lands low on that button and moves up 35 pixels, as if to scroll, shuts the kettle for the rest of the brew.
- **Should a wave count as a full cone?** At 1040 by 552, press "Fine" and hold the pointer down at (360, 50). From about 0:10, the hint says "The cone is full to the brim" over a dozen times, for under a second each, and the stream stutters. Twice it said "Press and hold to pour" while the pointer was down.
- **Should a hard pour beside the bed be rewarded?** On the first fresh bed of Medium, the hardest pour, held still at either rim, ends "Sweet and balanced". The gentlest, held still in the middle, ends "Bitter" and is told to "Pour lower and wider".
- **Should the map's "Fair share" go by the water that was poured?** Stop "Slow circles" on Medium at 49 g. The pour was even and "Still dry" is 2%, but most of the map is paler than "Fair share".
- **Should C work on a keyboard that isn't Latin?** With a Russian layout, the key in C's place does nothing.
