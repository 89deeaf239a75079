# Room for One More Seed

This page lets a math class watch a sunflower's spirals appear, though nothing that places a seed knows of an angle. Left alone, the spirals climb through 2, 3, 5, 8, 13, 21, 34, 55 and 89, and the seeds come to lie 137.5° apart. The class can then disturb the head, and compare how it turns out.

To run it, type this in the project's folder, and open the address that it prints in a browser that has WebGPU.

    stet run

"How it works", at the foot of the panel, lists the keys.

## A first lesson

The page opens with the Sunflower packet, which grows at once. So begin by pressing "Start over" and then "Pause". Keep the mouse off the picture, or the page will count where it points.

1. Type 140 in "Go to seed", and press Enter. There are **21** spirals clockwise and **13** the other way. The page says "Fibonacci numbers", and has measured a turn of 137.5°.
2. Choose "Other way", at the top of the picture. The 13 rows are numbered, so the class can check the count.
3. Go to 300. The counts are **21 and 34**, and the green seeds show where rows have split.
4. Press "Wedge in a pebble", and go to 420. The counts are **20 and 33**, which is "Not a famous pair".
5. Press "Lift out a pebble". The list now has two endings. A keeps the pebble, with 20 and 33, and B has grown without it, with **21 and 34**.
6. Go back to 300, drag the slider all the way to "Shrink", and go to 450. That makes ending C, whose small seeds have split into **58 and 40** rows.

## The rules

These three must always hold.

1. **Each seed takes the innermost available notch, and overlaps nothing.**
2. **The spiral counts come from the actual contacts,** even when they aren't famous numbers.
3. **The seeds placed and the seeds left always add up to the packet's starting count.**

### Seeds and pebbles

- The packets differ only in the sizes and number of their seeds. They give Fibonacci numbers, doubled ones, Lucas numbers, 50 and 81, a jumble or a honeycomb. Equal seeds make the honeycomb, so a sunflower's seeds grow along a smooth curve, which is one of a wide range that give Fibonacci numbers.
- The slider scales the coming seeds from 40% to 200%. They ease to a new size over a few laps of the rim at most.
- No seed may cover the center, so the first two meet there and make the first notches. A hole is a notch too, so seeds that have shrunk far enough fill the old holes first, and are counted and painted like any others. A balanced seed takes the lower of the notches on its two sides.
- A click beside the seeds wedges in a pebble. Each ending has forty, counting those that it began with.

### Counts and paint

- A seed rests on the earlier seeds and pebbles that it touches, or on the outer two if there are more. Each contact with a seed that it rests on is a step of a spiral, and no spiral runs through a pebble. A contact between level seeds runs from the older, and one that points straight outward is counterclockwise.
- The Contacts view joins two seeds just when they touch, and only once. A pair that's no step of a spiral gets a thinner, pale line, which no other view has. It's never counted, traced, numbered or painted.
- The rim is about a seed's width in, where even the smallest seed that's still to come, at the slider's setting, couldn't touch one inside it. Moving the slider down can send seeds into holes all through the head. The rim then follows the growing edge, and the counts and paint inside it change with the contacts. The graph and the list keep what was counted at the time.
- A seed is green where "A row splits or begins", pink where "Rows merge or end", and half of each for "Both". Those are the legend's words, and in the Contacts view it adds "Touching, not counted". A view of the rows that run one way paints only their splits and merges.
- That view also numbers its rows on the ring, and no number covers another. One may move along the ring by at most 16 pixels, and at most three quarters of the mean gap between rows. If that isn't enough, only every second, fifth or tenth shows, or else just the last. The last always shows.

### Pointing and zooming

- Pointing at a seed traces its spirals, and counts those that cross a ring there. The ring stops at the rim.
- Shift with the arrows points as a mouse does, and the zoom buttons then zoom in on that place. The zoom goes as far as the first seed.
- A finger or the keys *pin* their ring. It stays among the same seeds, at its distance from the center, however the picture is zoomed or pinched and however the head grows. The keys also pin one if they point beside the seeds and the head grows to meet them.
- A ring that's pinned on a seed beyond the rim keeps the distance that the rim had then. While the head is too small for a ring, it stops at the rim. The keys move it from where it shows.
- Only a pinned ring has the button "Back to the rim", which removes it and its traced spirals, and changes neither the head nor the zoom. A drag, Escape, a fresh start and a tap that wedges in a pebble remove it too.

### Going back and forth

- An ending remembers its *moves*, which are its pebbles and its seeds, each with the slider's setting. Going back puts seeds back in the packet, and leaves the moves ahead. Going forward replays them, and then sows new seeds. The dashed circle marks the seed or pebble that comes next.
- "Go to seed" takes a whole number from 0 to the packet's count, written as "1600" or "1,600". It pauses just after that seed, before any pebble that followed it, and empties its box. Any other entry changes nothing, and shows the range.
- "One seed back" goes to one seed fewer, and "One more seed" replays any pebbles before its seed.
- Going back, replaying, and beginning or showing another ending all set the slider to the newest seed's setting, or to 100% if there's no seed.

### Endings

- A packet opens with ending A. "New ending" begins another from the head as it stands, under the first free letter, and keeps the old one whole. Moving the slider or wedging a pebble while moves lie ahead does that first, unless it would do nothing, as with S at 40% or a forty-first pebble. Beginning an ending stops a rewind, or one drag of the slider would use every letter.
- With five endings, whatever would begin another is refused. It changes nothing, and the page says to remove one.
- "Lift out a pebble", or U, begins a paused ending without the pictured head's newest pebble, which is then neither a change nor one of the forty. The seeds that came after it settle again, in the same order and at the same sizes, so this is the head that would have grown without it. The other pebbles, the tally, the view and the zoom stay. While the pictured head has no pebble, even if one lies ahead, the button is disabled and U does nothing.
- A *change* is a pebble, or a seed whose setting differs from that of the seed before it, or from 100% if it's the first. The list gives each ending's letter, its last change, and its counts at the rim after as many seeds as are now placed, or else where it stops.
- Choosing an ending shows it, paused, at the same number of seeds, or at its last seed if it has fewer. The view and zoom stay. Choosing the one that's already shown only pauses it.
- The graph has a scale of seeds, in which pebbles take no room. It draws the whole of the shown ending, marks its changes, and has a line at the seed now reached. The ending that was shown just before is dashed and named, unless it's been removed. No label touches a solid line, so a count that has no room goes unlabeled. The big figures, the paint and the tally describe only the pictured head.

### Discarding

- An ending is an *experiment* if it has a change, even one that lies ahead. Any other can be grown again exactly, so it's discarded unasked.
- Any ending but the shown one can be removed, and removing an experiment asks, as in "Discard ending B?". "Start over" and choosing a packet clear all the endings, and ask "Discard this head?" if any is an experiment.
- While a question is up, nothing is sown, wedged, lifted out or taken back. "Keep it" has the focus, and Escape does the same. Keeping leaves the endings, slider, pace and zoom as they were, and the menu names the head's own packet.

### Stray presses and small screens

- A double click or tap that begins on a button, or beside the help, never reaches the picture or the slider. A press is part of one if it comes within three quarters of a second of the last and in nearly the same place, or if the browser counts it so.
- The legend and the hint pass no click, tap, wheel or drag on to the picture. On a phone, the legend is beside the picture, and so hides no seed.
- A swipe up or down the panel only scrolls it, even if it begins on the slider, and a touch that stops the panel coasting only stops it. Tapping the slider, or dragging along it, sets the size.
- At 1280 by 760, the tally and its bar are in sight just above the list, however many endings there are. At 667 by 375, all four view buttons can be read whole and pressed.

## Limits

- The page saves nothing, so reloading loses every ending, even an experiment.
- Touch has only been tried as Chromium emulates it, and not on a real phone. Drawing has only been tried on a software GPU.
- The page stands still, with no sign that it's working, while it sows its way to a far seed or sows again after a lift. In headless Chromium on a slow server, a whole packet took from 1 to 4 seconds, and a lift with forty pebbles under a whole packet took about 5. A seed that an ending already has takes a few hundredths of a second.
- Many pebbles can push the next seed's dashed circle out of sight, until that seed is sown.
- The letter keys work in every control, so typing a word in "Go to seed" can change the head.
- A held key repeats, so holding U or E can use up all five letters.
- A lift sets the slider back to the newest seed's setting, even if it has been moved since.
- A mouse that passes over the picture removes the keys' ring.
- The second of two taps that are 30 pixels apart can press another button.
- On a very small screen, "Discard" can come up under "Start over", where a second tap presses it.
- At 1280 by 760, the packet's menu and the later endings need scrolling.
- A click wedges in a pebble even with no WebGPU, when it can't be seen. A click beyond the square plot that the head grows on wedges it at the nearest place inside.

## What's proved

`stet prove` proves these for any sizes, and for any order of sowing, wedging, lifting out and taking back.

- **Placing.** No two seeds or pebbles overlap, and laying one moves no other. Each seed takes the innermost place where it fits, and each pebble the free place that's nearest to where it's aimed. No pebble is offered while the pointer is on a seed or a pebble. A seed is refused only if the packet is empty or there's no room, and the search for its place always ends.
- **Rounding.** Places are whole-number points, so a seed can pass over a hole that it would only just fit. A balanced seed may roll into a notch that's at most three units higher, and takes the lower if it finds two. Touching allows a gap of at most 6% of the newer seed's radius if that's 150 or more, and a thousandth if it's 260,000 or more.
- **The tally.** The seeds placed and left always add up.
- **Contacts.** The spirals have just the contacts between each seed and the seeds that it rests on, once each. Each runs from the lower seed to the higher, and is clockwise just when that step is. Every other pair of seeds that touch is listed once, for the pale lines.
- **Counts.** The counts on any ring are the numbers of those contacts that cross it each way, and the graph's are those at the rim as it was after each seed. From one ring to another, a count changes only at the splits and merges, by just the rows that they add or take away.
- **Paint.** Inside the rim, a seed is chosen for green just when more contacts leave it than arrive, in a direction that the view shows, and for pink just when fewer do. None beyond the rim is chosen.
- **Rings.** No two numbers on a ring overlap, because each layout is checked before it's used, and the last is the ring's count. A pinned ring is at its own distance, or at the rim if that's nearer. After a seed is sown with the slider lower than for an earlier one, the rim is at most two seed's widths behind it.
- **Going back.** The pictured head is always the start of the shown ending, and a point in an ending always has the same seeds, pebbles, counts and choice of paint. Going to a seed pauses. Going to one that the ending has, or showing another ending, stops at the seed that the rules say, and changes no ending.
- **Endings.** Until it's removed or cleared, an ending never loses or alters a move, and only the shown one gains any. The shown one can't be removed. "New ending" copies the pictured head under a free letter. While moves lie ahead, the slider and a pebble either begin an ending or change nothing.
- **Refusals.** With five endings, and only then, "New ending" is refused. So is a lift if there's a pebble to lift, and so are the slider and a pebble if moves lie ahead. A refusal changes nothing.
- **Lifts.** A lift takes out the pictured head's newest pebble in a new, paused ending, and changes nothing if there's none. The tally and all that was laid before the pebble stay as they were. Each later seed keeps its size and setting, and takes the innermost place again. That it finds room is checked on every lift, which would panic otherwise.
- **Discarding.** An ending counts as an experiment just when it has a pebble, or a seed that was sown at other than 100%. No control discards one until a question has been answered yes. While the head is waiting for an answer, no move and no passing of time changes it or the endings.

## What's only tested

`stet test` checks the rest, in about a quarter of an hour. No proof rules out a panic, or limits how long a search takes.

- **Notches.** Each seed touches two earlier seeds or pebbles, unless it reaches the very center. That's compared with a slow construction from every pair, and tried with Peas at every size and in random play. So it's only tested that a balanced seed does roll off, and finds the notches beside it.
- **The rim.** The contacts inside it are complete, unless the slider is moved down after the first seed. That's tried on each packet left alone, on its first 150 seeds as they shrink, and on random swelling, wedging and taking back. Left alone, the rim stays within a seed and a quarter of the newest seed.
- **The packets.** Each fits the plot at the smallest size and the largest. No seed's radius is under 150, and a full-grown sunflower's is over 260,000. The tests also have the sunflower's angle, and the counts that it and the three "alike" packets pass through.
- **The claims' formulas.** Those for "clockwise" and "the outer two" agree with measured angles.
- **The endings' other rules.** Random lessons are compared with a plain model that keeps lists of moves. That covers where the slider is left, which letter an ending takes, that the slider and pebbles do begin one, which ending is dashed, and the head that a replay or a lift leaves. Other tests cover the forty pebbles and the dashed circles, and that a head which goes unasked can be grown again.
- **The controls.** It's only tested that a button, key or click tells the head the right thing, such as the slider's size or the place of a click. The same goes for the notice of a refusal, that "Discard" is the only yes, and that the head waits for just as long as a question is up.
- **Pointing.** Any seed can be pointed at and traced, the keys count and wedge as the mouse does, and the page holds on to a pinned ring through zooming and growing.
- **The numbers on a ring.** They fit the room that's allowed for them, and go around in steady steps, each within 16 pixels of its row. None is skipped unless three rows cross within 45 pixels, and a whole sunflower shows all 89 at 1280 by 760.
- **Stray presses and small screens.** Double presses are tried on a question, the help, the notice and the picture's buttons, single ones on all that lies over the picture, and swipes all down a phone's panel. The layout is measured on several phones.
- **What's drawn and said.** The tests look in the picture for seeds, paint, contacts, pale lines, rings, pebbles and petals. They read back the figures, the hints, the list and the graph, and run the lesson above.

## The code

It's all in site/src, and a file's tests are beside it. app.tests looks at what's drawn, and the helpers that tests share are in helpers/. A *disc* is a seed or a pebble, a *garden* is a head with its contacts and counts, and a *lens* is one of the four views.

| Subject | Files |
|-|-|
| Placing a seed | disc, room, notch, head and packets |
| Counting | contacts, grazes, spirals, rim, lens and findings |
| Growing, and the endings | garden, endings, changes and world |
| The page and its state | app, state, keys, help and discarding |
| The panel | readout, graph, controls, slider and comparing |
| The picture | stage, picture, numbering, hints and art/ |
| Pointing and zooming | pointing, focus, pinned_ring, viewpoint and framing |
| Stray presses | doubles and grip |

Some things repeat the code on purpose, so that one slip can't change both. Never merge these with what they check: actual.stet, gains.stet, the other spec functions, the `Model` in endings.tests, and the tests' own measurements, such as `measured_links`, `measured_pairs`, `meetings` and `lowest_notch`.

The page uses Stet's look, icons, dialog, toasts, data table, shortcuts, gestures and zoom buttons. It leaves out extra/zoomable's frame, which would stretch the canvas where this has to draw it afresh at up to a thousand times the size. It leaves out tabs, since the four views share one canvas, and tooltips, since a hint should stay up while a class reads it. It leaves out gestures' Taps, which allows a double click less than the usual half second. It leaves out extra/undo, which keeps one line of versions, where the endings branch.
