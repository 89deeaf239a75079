# Reviews

The bugs below have since been fixed, except for the dashed circle that pebbles push out of sight. README.md gives that, and the questions for the owner, as limits.

## 2027-01-08, after "Lift out a pebble"

Three bugs, all in what the picture does with a pointer. None was found in placing seeds, counting, or keeping endings.

### What was tried

- 2,000 random lessons (all six packets, the slider, aimed pebbles, lifts and going back), whose 376,000 seeds were checked by a separate program that works from every pair of discs. No seed overlapped or lay outside a notch, and every count at the rim matched. In ten lessons, all with shrunken Peas, a seed passed over a hole that it would only just have fitted. That's put down to places being whole numbers, and isn't counted as a bug.
- The served page in Chromium, on the software GPU, with a mouse, keys and fingers, from 320 by 568 to 1920 by 1080. That took in dragging the slider during a replay, a rewind and with five endings; keys during a question and the help; odd entries in "Go to seed"; a whole packet at 200% with forty pebbles and a lift; the deepest zoom; and pressing things twice. Nothing panicked.

### Bugs, worst first

Each begins on a fresh page with Sunflower, at 1280 by 760 unless it says otherwise.

1. **A double click on "Keep it" wedges a pebble into the head that was being kept.**
   - Input: go to 300, press W, go to 420, click "Start over", and double-click "Keep it". In a test with a GPU, `tab.double_click("Keep it")` does it.
   - Right: A is still "pebble after 300". README.md says that keeping leaves the endings as they were.
   - Seen: A has a second pebble, and is "pebble after 420". An ending never loses a move, so A can't be put right. U only makes a copy without it, and with five endings is refused.
   - A double click on "Discard" likewise leaves a fresh head as "pebble after 1", and one in "Discard ending A?" puts a pebble in the ending that's shown. So does one on the help's "Close" at 1920 by 1080, and a double tap on "Back to the rim" at 390 by 800, though README.md says that button doesn't change the head.
2. **A ring that the keys or a finger left near the edge doesn't stay.**
   - Input: go to 330, and press Shift+Right 36 times. The page says "On your ring". Go to 360, and then to 390.
   - Right: the ring and "Back to the rim" stay throughout. README.md says that such a ring stays, and growing isn't among the things that remove it.
   - Seen: at 360 the ring and its button have gone, and at 390 they're back. While it's gone, the picture offers a pebble there. With 37 presses at 300 and then "Grow", the ring came on at 313, and dropped out at 355, 389 and 406.
   - With a finger, at 390 by 800: go to 300, tap 105 pixels to the right of the center, and go to 50. The ring has gone. At 300 it's back.
3. **A click on the legend or the hint wedges a pebble behind it.**
   - Input: go to 300, and click the middle of the legend, at the top right of the picture. The hint at the bottom does the same.
   - Right: nothing changes. Both are all but opaque, and a pebble is for a click beside the seeds. A teacher who's explaining the legend hasn't asked for one.
   - Seen: A goes from "left alone" to "pebble after 300". The pebble is almost wholly hidden by the legend.

### For the owner to decide

These were tried, and are as README.md or an earlier closing note describes them.

- **Should letters work as keys in the "Go to seed" box?** Typing "twelve" there at 300 wedged a pebble, began two endings and changed the view. "1e3" began an ending and went to 13. The rule for the box is that any other entry changes nothing.
- **Should a lift keep the slider where it is?** Go to 300, set 40%, click beside the seeds by accident, and press U. The slider goes back to 100% without a word, so the lesson goes on at the wrong size.
- **Should a mouse that crosses the picture remove the keys' ring?** It does, even if it only brushes a corner. So a mouse can't be brought over to press "Back to the rim".
- **Should a long lift say that it's working?** Lifting a pebble from after seed 10 of 1,600 stood the page still for 3 seconds, with no sign.

## 2027-01-08, a second look

Four more bugs: three in what the picture shows, and one in the slider on a phone. None gives a wrong count or loses an ending. The program hasn't changed since the review above, so its bugs stand too.

### What was tried

- 720 lessons of 600 seeds (all six packets, some left alone and the rest with random pebbles and sizes), for the rim, the traced spirals and the graph's labels. Unless the slider had been moved down, no count at the rim was altered by a later seed. After shrinking, the rim stood still for up to 56 seeds, and later seeds altered a ring's count by up to 9, as README.md allows. Every seventh seed was pointed at, and each was picked and traced. Every label gave a count that its line had.
- The built page in Chromium, on the software GPU: the numbers on the ring for every packet, held keys, Caps Lock and modifiers, keys in the menu and the list, keys after the focused button has gone, other mouse buttons, a pen, two fingers, drags that leave the picture, a lost GPU, no GPU, and leaving the page and coming back. Three minutes with five full endings showed no leak. Nothing panicked. No real phone or GPU was tried.

### Bugs, worst first

Each begins on a fresh page with Sunflower, at 1280 by 760 unless it says otherwise.

1. **Where rows have just split, the numbers on the ring hide each other, so the count can't be checked.**
   - Input: go to 300, set the slider to 40%, go to 450, and choose "Other way". That's the head in the ticket's case 3.
   - Right: the 40 rows can be told apart by their numbers. README.md says they're "numbered so that a class can check the count", and splitting is what the class is there to watch.
   - Seen: 35 numbers can be read. 8, 14, 23, 32 and 38 are under the next one, so the ring reads "13, 15, 16" and "22, 24, 25", as if the page had miscounted. 14 and 15 are a pixel apart, and take four presses of "Zoom in" to part.
   - A head that's left alone does it too. At 500, in "Clockwise", 11, 24 and 45 can't be seen, and 3, 16, 29, 37 and 50 are mostly covered.
2. **Scrolling the panel with a finger can change the seeds' size.**
   - Input: at 390 by 800 with touch, go to 300, press "Grow", and scroll until the slider is in the middle of the panel. Put a finger on its track, four fifths of the way along, and swipe straight up to reach the endings.
   - Right: the panel scrolls, and A is still "left alone". A phone has to scroll past the slider, which spans most of the panel.
   - Seen: the slider jumps to 171% as the panel scrolls, and A becomes "171% after 310", for good. Paused at 200 with seeds ahead, the same swipe begins ending B. The touches were Chromium's emulated ones.
3. **The zoom buttons move or remove a ring that a finger left.** This may share a cause with bug 2 of the review above, but here the head stands still.
   - Input: at 390 by 800 with touch, go to 300, and tap 55 pixels to the right of the center. The ring has 21 and 13. Press "Zoom in" three times.
   - Right: it's the same ring, seen closer, with 21 and 13. README.md says that it stays, and the buttons aren't among the things that remove it.
   - Seen: the ring slides in through the seeds, and has 8 and 13, and then 8 and 12, "Not a famous pair".
   - Press "Zoom in" twice first, tap 175 pixels to the right of the center, and press "Show all". The ring and "Back to the rim" have gone. "Show all" does the same to the keys' ring.
4. **Pebbles can push the next seed's dashed circle out of the picture, where nothing brings it back.**
   - Input: go to 100, and wedge in forty pebbles. That's the ticket's case 4.
   - Right: the circle can be seen. README.md says that it marks the seed that comes next, and the hint says "The small dashed circle is the innermost place with room for one more seed."
   - Seen: there's no circle, and the outer pebbles are cut off. "Zoom out" and "Show all" are disabled. The picture only draws back once that seed is sown. At seed 5, six pebbles leave just an arc of the circle at the top edge.

### For the owner to decide

- **Should a held key repeat U, E and P?** Go to 300, wedge four pebbles, and hold U. All four are lifted and all five letters are used, and three of the new endings must each be discarded with a question. A held E fills the list too, and a held P flickers between Pause and Grow.
- **Should "Discard" ever come up under "Start over"?** At 568 by 320, with the panel scrolled to its end, they overlap by a strip 15 pixels high. Two taps there, 0.4 seconds apart, discarded an experiment. At 0.3 seconds or less the question stayed up.
- **Should a pebble be wedged where the click can't be honored?** With no WebGPU, a click on the blank picture wedges one that can't be seen. At 1920 by 1080, with 1,550 seeds at 200%, a click at the picture's left edge is off the plot, and the pebble lands 165 pixels away.
