# Reviews

## 2027-01-08, after "Lift out a pebble"

Three bugs, all in what the picture does with a pointer. None was found in placing seeds, counting, or keeping endings.

### What was tried

- 2,000 random lessons (all six packets, the slider, aimed pebbles, lifts and going back), whose 376,000 seeds were checked by a separate program that works from every pair of discs. No seed overlapped or lay outside a notch, and every count at the rim matched. In ten lessons, all with shrunken Peas, a seed passed over a hole that it would only just have fitted. That's put down to places being whole numbers, and isn't counted as a bug.
- The served page in Chromium, on the software GPU, with a mouse, keys and fingers, from 320 by 568 to 1920 by 1080. That took in dragging the slider during a replay, a rewind and with five endings; keys during a question and the help; odd entries in "Go to seed"; a whole packet at 200% with forty pebbles and a lift; the deepest zoom; and pressing things twice. Nothing panicked.

### Bugs, worst first

Each begins on a fresh page with Sunflower, at 1280 by 760 unless it says otherwise.

1. **A double click on "Keep it" wedges a pebble into the head that was being kept.**
   - Input: go to 300, press W, go to 420, click "Start over", and double-click "Keep it". In a test with a GPU, `tab.double_click("Keep it")` does it.
   - Right: A is still "pebble after 300". README.md says that keeping leaves the endings as they were.
   - Seen: A has a second pebble, and is "pebble after 420". An ending never loses a move, so A can't be put right. U only makes a copy without it, and with five endings is refused.
   - A double click on "Discard" likewise leaves a fresh head as "pebble after 1", and one in "Discard ending A?" puts a pebble in the ending that's shown. So does one on the help's "Close" at 1920 by 1080, and a double tap on "Back to the rim" at 390 by 800, though README.md says that button doesn't change the head.
2. **A ring that the keys or a finger left near the edge doesn't stay.**
   - Input: go to 330, and press Shift+Right 36 times. The page says "On your ring". Go to 360, and then to 390.
   - Right: the ring and "Back to the rim" stay throughout. README.md says that such a ring stays, and growing isn't among the things that remove it.
   - Seen: at 360 the ring and its button have gone, and at 390 they're back. While it's gone, the picture offers a pebble there. With 37 presses at 300 and then "Grow", the ring came on at 313, and dropped out at 355, 389 and 406.
   - With a finger, at 390 by 800: go to 300, tap 105 pixels to the right of the center, and go to 50. The ring has gone. At 300 it's back.
3. **A click on the legend or the hint wedges a pebble behind it.**
   - Input: go to 300, and click the middle of the legend, at the top right of the picture. The hint at the bottom does the same.
   - Right: nothing changes. Both are all but opaque, and a pebble is for a click beside the seeds. A teacher who's explaining the legend hasn't asked for one.
   - Seen: A goes from "left alone" to "pebble after 300". The pebble is almost wholly hidden by the legend.

### For the owner to decide

These were tried, and are as README.md or an earlier closing note describes them.

- **Should letters work as keys in the "Go to seed" box?** Typing "twelve" there at 300 wedged a pebble, began two endings and changed the view. "1e3" began an ending and went to 13. The rule for the box is that any other entry changes nothing.
- **Should a lift keep the slider where it is?** Go to 300, set 40%, click beside the seeds by accident, and press U. The slider goes back to 100% without a word, so the lesson goes on at the wrong size.
- **Should a mouse that crosses the picture remove the keys' ring?** It does, even if it only brushes a corner. So a mouse can't be brought over to press "Back to the rim".
- **Should a long lift say that it's working?** Lifting a pebble from after seed 10 of 1,600 stood the page still for 3 seconds, with no sign.
