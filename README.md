# Room for One More Seed

A flower head that grows by one rule: each seed settles as near to the center as it can without overlapping anything. Nothing that places a seed knows of an angle. Left alone, the sunflower's spirals climb through 2, 3, 5, 8, 13, 21, 34, 55 and 89, and its seeds come to lie 137.5° apart.

    stet run    # serves the page, for a browser that has WebGPU

- **Shrink or swell** the coming seeds. A seed is painted green where a row splits or begins, and pink where one merges or ends. One that splits a row one way and merges rows the other is half green and half pink. A view of the rows that run one way paints only their changes.
- **Wedge in a pebble** by clicking beside the seeds, and see whether the pattern heals. There are forty. Lift the newest out again, and see the head as it would have grown without it.
- **Point at a seed** to trace its spirals, and to count those that cross a ring there. The ring stops at the rim.
- **Change the view** to see the contacts, or the rows that run one way, numbered so that a class can check the count. Zoom in as far as the first seed.
- **Pause, step, rewind or go to any seed.** Going back puts seeds back in the packet, and going forward replays what was done.
- **Compare up to five endings.** Go back and change something, and the old ending stays in the list and the graph.
- **Try another packet.** They differ only in the sizes and number of their seeds, and give doubled Fibonacci numbers, Lucas numbers, 50 and 81, a jumble or a honeycomb.

"How it works", on the page, lists the keys. With Shift, the arrows point as a mouse does, and the zoom buttons then zoom in on that place.

## The rules

The owner has settled these:

- **A third contact is drawn, but not counted.** The Contacts view joins two seeds just when they touch, and only once. A pair that's no step of a spiral gets a thinner, pale line, which is never counted, traced, numbered or painted. None runs to a pebble, and each goes when one of its seeds is taken back. No other view has these lines.
- **The legend** says "A row splits or begins", "Rows merge or end" and "Both", and in the Contacts view "Touching, not counted". On a phone it's beside the picture, and so hides no seed. Neither it nor the hint passes a pointer on to the picture.
- **A hole is a notch.** Seeds that have shrunk far enough fill the old holes before they go back to the rim, and are counted and painted like any others. The slider runs from 40% to 200%.
- **A balanced seed takes the lower of the notches on its two sides.**
- **"Go to seed"** takes a whole number from 0 to the packet's count, and pauses just after that seed, before any pebble that followed it. Anything else changes nothing, and shows the range. "One seed back" goes to one seed fewer.
- **An ending remembers its moves:** each seed with the slider's setting, and each pebble. Going back leaves them ahead. Going forward replays them, and then sows new seeds. "One more seed" replays any pebbles before its seed, and the dashed circle marks the seed or pebble that comes next. Going back, replaying or showing another ending sets the slider to the newest seed's setting, or 100% if there's no seed.
- **A packet opens with ending A.** "New ending" begins another from the head as it stands, and keeps the old one whole. Moving the slider or wedging a pebble while moves lie ahead does that first. Each ending takes the first free letter, and has its own forty pebbles, counting those it began with. With five endings, whatever would begin another is refused, and the page says to remove one.
- **"Lift out a pebble,"** or U, lifts the newest pebble out of the pictured head, and pauses. Any other pebbles stay. As many seeds are placed and left as before, each of the size that it had, and the view and zoom stay. It begins an ending as "New ending" does, in which that pebble is neither a change nor one of the forty. While the pictured head has no pebble, even if one lies ahead, the button is disabled and U does nothing. A lift that's refused changes nothing.
- **The list** gives each ending's letter, its last change, and its counts at the rim after as many seeds as are now placed, or else where it stops. A change is a pebble, or a seed whose setting differs from that of the seed before it (100% for the first). Choosing an ending shows it, paused, at the same number of seeds, or at its last seed if it has fewer. The view and zoom stay.
- **The graph** has a scale of seeds, in which pebbles take no room. It draws the whole of the shown ending, marks its changes, and has a line at the seed now reached. The ending that was shown just before, unless it's been removed, is dashed and named. No label touches a solid line. The big figures, paint and tally describe only the pictured head.
- **An experiment isn't discarded unasked.** An ending is one if it has a change, even one that lies ahead. Any ending but the shown one can be removed, and removing an experiment asks, as in "Discard ending B?". "Start over" and choosing a packet clear all the endings, and ask "Discard this head?" if any is an experiment. "Keep it" has the focus, and Escape does the same. While a question is up, nothing is sown, wedged, lifted out or taken back. Keeping leaves the endings, slider, pace and zoom as they were, and the menu names the head's own packet. Any other ending can be grown again exactly, so it goes unasked.
- **At 1280 by 760, the tally is in sight** without scrolling, however many endings there are. At 667 by 375, all four view buttons can be read whole and pressed.
- **No number on a ring covers another.** One may move along the ring to make room, by at most 16 pixels and three quarters of the mean gap between rows. If that isn't enough, only every second, fifth or tenth shows, or else none but the last. The last always shows.
- **A double click or tap that begins on a button, or beside the help, never reaches the picture or the slider.** A press is part of one if it comes within three quarters of a second of the last and in nearly the same place, or if the browser counts it so.
- **A swipe up or down the panel only scrolls it,** even one that begins on the slider, and a touch that stops it coasting only stops it. Tapping the slider, or dragging along it, sets the size.
- **Reloading loses every ending,** even an experiment. That's a limit of the page, which saves nothing.
- **A ring that a finger or the keys put there stays,** among the same seeds and at its distance from the head's center, however the picture zooms or the head grows. While the head is too small for it, it stops at the rim. Shift with the arrows moves it. While it shows, the picture has a button, "Back to the rim", which removes the ring and its traced spirals, and changes neither the head nor the zoom. A drag, Escape and a fresh start remove it too, and so does a tap that wedges in a pebble. A ring under a mouse has no button.

## Limits

The owner has left these as they are:

- Many pebbles can push the next seed's dashed circle out of sight, until that seed is sown.
- Letters are keys in the "Go to seed" box, so typing a word there can change the head.
- A held key repeats, so holding U or E can use up all five letters.
- A lift sets the slider back to the newest seed's setting. A long lift gives no sign that it's working.
- A mouse that passes over the picture removes the keys' ring.
- On a very small screen, "Discard" can come up under "Start over", where a second tap presses it.
- A click wedges a pebble even with no WebGPU, when it can't be seen. One beyond the plot's edge wedges it at the nearest place inside.

## What's proved, and what's only tested

These are **proved**, for any sizes and any order of sowing, wedging, lifting out and taking back.

Seeds and pebbles:

- No two seeds or pebbles overlap, and laying one moves no other.
- The seeds in the head and those left in the packet always add up to the packet's starting count.
- Each seed takes the innermost place where it fits. Places are whole-number points on a square plot, so a seed can pass over a hole that it would only just fit.
- There's one exception, for rounding. A seed that would be balanced on a single disc may roll into a notch that's at most three units higher. If it finds one on each side, it takes the lower.
- A pebble takes the free place that's nearest to where it's aimed. None is offered while the pointer is on a seed or a pebble.
- The head refuses a seed only if the packet is empty, or there's no room for it anywhere. The search for its place always ends.

Contacts, counts and paint:

- The spirals are made of just the contacts between each seed and the seeds that it rests on. None is missed, made up, listed twice or left behind by a seed that was taken back. A seed rests on the earlier discs that it touches, or on the outer two if there are more.
- Every other pair of seeds that touch is listed once, for the pale lines. No pebble is in either list.
- Touching allows a small gap for rounding. That's at most 6% of the newer seed's radius if the radius is 150 or more, and a thousandth if it's 260,000 or more.
- Each contact runs from the lower seed to the higher, and is clockwise just when that step is.
- The counts on any ring are the numbers of the spirals' contacts that cross it each way. The counts that are kept for the graph are those at the rim as it was after each seed.
- From one ring to another, a count changes only at the splits and merges, and by just the rows that each adds or takes away.
- Inside the rim, a seed is chosen for green just when more contacts leave it than arrive, in a direction that the view shows. It's chosen for pink just when fewer do. None beyond the rim is chosen.
- No two numbers on a ring overlap, at any size or zoom, and the last is the ring's count. That's because each layout is checked, and passed over for one with fewer numbers if it fails. That numbers aren't skipped needlessly, and fit the room that's allowed for them, is only tested.
- Whatever head it's asked about, a ring that was left is still a ring, at its own distance or at the rim if that's nearer. That the page holds on to it through zooming and growing is only tested.
- When a seed is sown with the slider lower than it was for an earlier one, the rim is left no more than two seed's widths behind it.

Endings:

- The pictured head is always the start of the shown ending. However a class returns to a point in an ending, the seeds, pebbles, counts and choice of paint are as they first were there.
- Until it's removed or cleared, an ending never loses or alters a move, and only the shown one gains any. Removing one leaves the others as they were, and the shown one can't be removed.
- Going to a seed pauses. If the shown ending already has that seed, the head stands just after it, before any pebble, and no ending changes.
- Showing another ending changes none of them. The head stands just after the same number of seeds, or after that ending's last if it has fewer.
- "New ending" copies the pictured head under a free letter. With five endings, it changes nothing.
- While moves lie ahead, moving the slider or wedging a pebble either begins an ending or changes nothing. With five endings, it changes nothing.
- A lift never changes how many seeds are placed, or how many are left.
- A lift takes out the pictured head's newest pebble, and all that was laid before it stays put. Each later seed keeps its size and its setting, and takes the innermost place again. The result is a new ending under a free letter, shown and paused. That each seed finds room again is checked on every lift, which would panic otherwise.
- With no pebble in the pictured head, or with five endings, a lift changes nothing in the head, the endings, the slider or the pace.
- An ending counts as an experiment just when it has a pebble, or a seed that was sown at other than 100%, even one that lies ahead.
- Before a control opens a packet or removes an ending, it has either found no experiment among what would go, or had a question answered yes.
- While the head is held for a question, nothing changes it or the endings: not time, the slider, or any move.

The proofs leave three things open:

- **The page.** Apart from asking before a discard, they say what the head and the endings do when they're told to. That a button, key or click tells them the right thing is only tested, and so is what's drawn. That includes sowing a new seed at the slider's size, and aiming a pebble where the click was.
- **Where the rim is.** The counts are right for whatever ring they're taken on. It isn't proved that the rim is far enough in for its contacts to be complete, or that it keeps up, except in the one case above.
- **Panics and speed.** Nothing rules out a panic, or limits how long a search takes.

These are **only tested**:

- A seed's place is a notch, where it touches two earlier discs, unless it reaches the very center. It's compared with a slow construction from every pair, and tried with Peas at every size and in random play. So it's only tested that a balanced seed does roll off, and that rolling finds the notches beside it.
- Each packet fits the plot at the smallest size and the largest. No seed's radius is under 150, and a full-grown sunflower's is over 260,000.
- The contacts inside the rim are complete, unless the slider is moved down after the first seed. That's tried on the whole of every packet left alone, on each one's first 150 seeds as they shrink, and on random swelling, wedging and taking back. Left alone, the rim stays within a seed and a quarter of the newest seed.
- The claims' whole-number formulas for "clockwise" and "the outer two" agree with measured angles.
- That any seed can be pointed at, which spiral is traced through it, and which row it's shaded as.
- The keys work in every control, and count and wedge as the mouse does.
- The counts that the sunflower and the three "alike" packets pass through, and the sunflower's angle.
- Where the slider is left, which letter an ending takes, that the slider and pebbles do begin one, that new seeds follow the replayed ones, and which ending is dashed. Random lessons are compared with a plain model that keeps lists of moves.
- After a lift, the head and its counts are just those that the remaining moves grow, and the view and zoom stay. When its button is disabled, and when the page says to remove an ending.
- Which entries "Go to seed" takes, what the list and the graph say, and that the graph's labels are off its solid lines.
- "Discard" is the only yes. The head is held for just as long as a question is up, no key works meanwhile, and keeping it changes nothing. A head that goes unasked is the one that its packet grows again.
- When "Back to the rim" shows, what it does, and that the legend is clear of the picture on six sizes of phone. The hint is clear of the zoom buttons on six small screens, and the list fits on three. The view buttons fit on five phones held sideways, and the tally is in sight at 1280 by 760, both with and without a touch screen.
- A double click or tap changes no head by way of the picture or the slider, if it begins on a question, the help, the notice or one of the picture's buttons.
- The numbers on a ring go around in order and in steady steps, each within 16 pixels of its row. None is skipped unless three rows cross within 45 pixels, and a whole sunflower shows all 89 at 1280 by 760.
- Nothing that lies over the picture passes on a click or a tap.
- A swipe changes nothing, from any row of a phone's panel, and a tap or a drag on the slider sets the size. The touches are Chromium's emulated ones.
- Each ending has only forty pebbles, and seeds and pebbles go where their dashed circles were shown.
- What's drawn and what the page says. The tests look in the picture for seeds, paint, contacts, pale lines, rings, pebbles and petals, and read the figures back. They use a software GPU, and the page hasn't been tried on a real one.

## What the brief left open

- **Sizes are chosen, though the angle isn't.** Equal seeds make a honeycomb, as Peas shows. So a sunflower's seeds grow along a smooth curve, which was picked from a wide range that give Fibonacci numbers. The slider scales that curve, and eases to a new size over a few laps of the rim at most.
- **The center is a point that no seed may cover,** so the first two seeds meet there and make the first notches.
- **No spiral runs through a pebble,** and a seed that touches three discs is taken to rest on the outer two.
- **Ties are settled one way.** A contact between level seeds runs from the older, and one that points straight outward is counterclockwise.
- **The rim's count is taken about a seed's width in,** where the contacts are complete: even the smallest seed that's still to come couldn't touch one that's inside the rim. That goes by where the slider stands. Moving it down can send seeds into holes all through the head. The rim doesn't wait for those, but follows the growing edge, and the counts and the paint inside it then change with the contacts. The graph and the list keep what was counted at the time.
- **Beginning an ending stops a rewind.** Otherwise moves would lie ahead again at once, and one drag of the slider would use every letter. Any other pace goes on.
- **A pinch is a zoom and not a drag,** so it keeps a ring that was left. A ring that's left on a seed beyond the rim keeps the distance that the rim had then. The keys move a ring that has stopped at the rim from there. If they point beside the seeds and the head grows to meet them, that leaves a ring too.
- **What does nothing begins no ending,** such as S with the slider at 40%, or a forty-first pebble. Choosing the ending that's already shown only pauses it.
- **"New ending" and a lift show another ending,** so they too set the slider to the newest seed's setting.
- **The seeds that came after a lifted pebble settle again,** in the same order and at the same sizes, so they may move. The new ending is the head that would have grown without that pebble. If they stayed put around its hole, they wouldn't be in the innermost notches, and an ending that's "left alone" would be discarded unasked though it couldn't be grown again.
- **The letter keys work in the "Go to seed" box,** as they do in every control, so it takes no letters that are keys. It accepts "1,600" as well as "1600", and is emptied once it has gone there.
- **The page stands still while it sows its way to a far seed.** In headless Chromium on a slow server, a whole packet took from 1 to 4 seconds. A seed that an ending already has takes a few hundredths of a second. A lift stands still in the same way while it sows the seeds that came after the pebble. With forty pebbles under a whole packet, that took about 5 seconds.
- **The tally and its bar are just above the list of endings.** At 1280 by 760, the packet's menu and the later endings still need scrolling.
- **A count that has no room** beside its line in the graph goes unlabeled.

## The code

It's all in site/src. room.stet, notch.stet and head.stet have the rule, contacts.stet, spirals.stet and rim.stet do the counting, grazes.stet finds the contacts that aren't counted, and garden.stet and world.stet grow a head over time. endings.stet keeps each ending whole, changes.stet finds its changes, and comparing.stet lists them. art/ draws it, numbering.stet numbers its rows, and app.stet is the page. viewpoint.stet follows the pointer, and doubles.stet and slider.stet tell a press that was meant from one that wasn't. actual.stet and gains.stet say what the claims mean by a contact, a split and a merge. They repeat some of the code on purpose, so that one slip can't change both.

The page uses Stet's look, icons, dialog, toasts, data table, shortcuts, gestures and zoom buttons. It leaves out extra/zoomable's frame, which would stretch the canvas where this has to draw it afresh at up to a thousand times the size. It leaves out tabs, since the four views share one canvas, and tooltips, since a hint should stay up while a class reads it. It leaves out gestures' Taps, which allows a double click less than the usual half second. It leaves out extra/undo, which keeps one line of versions, where the endings branch.
