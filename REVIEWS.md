# Reviews

## 2027-01-08, at 3afe5d2

I played the built page in Chromium, by mouse, touch and keys, and looked at its buttons from 320 to 1,280 pixels wide. About 1,200 random steps of throwing, picking, taking back, changing day and reloading kept every name, place and second shown. I also tried keys under each dialog, two tabs, a browser that won't save, time running out during a pick or a drag, a link cut short by 1 to 40 characters, and saves, a guest and a link made by the build before names. Through the rules, I tried taking each figure out of 3,250 random piles, and let those that touched it fall for four seconds, with and without it. I found no lost window, wrong name or panic, and one small bug.

Below, a mannequin faces left unless it's turned, and is held for two seconds, as in TICKET.md. Each case starts with nothing saved.

### Bug: a figure has to stay for one that wouldn't fall

- **Input.** Sunday: throw by the head to 280,300, and turned by the near hand to 330,360. Margot sits on the chair, and Hugo lies on his back on the floor, with his feet against her legs. Press P, then Z.
- **Right answer.** Margot goes back into stock. README.md says that being touched keeps nobody in the window unless the other "would otherwise shift 4 cm or 4° within a second". Let go without her in the game's own physics, Hugo shifts at most 0.6 cm and 0.9° in four seconds.
- **What it did.** It says "Hugo would fall without Margot. Take Hugo back first.", and she stays. So the player has to give up a later throw, which the ticket set out to end.
- **Another input.** Monday: by the near hand to 370,320, and turned by the head to 510,300. It's refused in the same words, and Hugo would shift 0.5 cm and 0.5°. In random piles, about 1 in 100 of the "would fall" refusals is like this.

### For the owner to decide

1. **A request can now need a figure that its maker took back.** Sunday: throw turned by the near hand to 450,300, and again to 550,390. Hugo bounces off Margot and ends upside down. Take her back, and make the request. A friend who repeats Hugo's throw gets "waving, and has no role", and "See how it was done" shows no Margot. Another throw may do it, but nothing shows that such a request can be won, though its card says "I know that it can be done".
2. **A double click on "Take back Margot" takes Hugo too.** After the first two throws of the ticket's case 1, it empties the window, and nothing brings the good throw back. Each click does what the ticket says, since the second finds nobody picked.
3. **A figure that a later one rests or leans on can't be taken back,** as README.md says. That was about half of all the figures in tight piles of four, so there the ticket's complaint remains.
4. **A reload can give back a fraction of a second.** Six rounds of reloading and holding for most of a second cost one second in all. The number on the clock never goes up.

## 2027-01-08, at 1dc9a4c

I looked where the review above didn't: at whether pose names match the picture, and at the furniture, the form, addresses and gestures. I made about 3,200 throws through the rules, compared some 70 of the figures with their drawings, and replayed the inputs below in Chromium. I found three bugs. The throws are given as above, and each case starts with nothing saved.

I found no bug in titles with markup, emoji, accents or right-to-left text, malformed addresses, Back and Forward, plain HTTP, blocked storage, a drag that ends off the picture or is cut across by a dialog, a day or the clock, double clicks on "Open the shop" and double taps on "On to Tuesday", or a full window on a processor slowed six times. Nothing panicked.

### Bug 1: a figure on its knees is "sitting", and wins the role

- **Input.** Monday: throw turned by the head to 660,440, and then by the near hand to 330,440. Margot kneels upright on the chair, facing its back. Her hips are 96 cm off the floor, and 50 cm above its seat.
- **Right answer.** She isn't sitting, and the hostess stays empty. The card asks for "seat on furniture", and her seat is on nothing. SPEC.md says that pose names come from actual angles and contacts.
- **What it did.** "Margot is sitting, and plays the hostess." The shop opens with three stars, and "Margot, the hostess, sits beautifully on the chair."
- **Other inputs.** Monday, turned by the near hand to 600,440: she stands on the floor, with a knee against the chair's front edge. To 580,260: she balances on one knee on top of its back. Both play the hostess. Of 123 figures called sitting in a grid of throws at that chair, 11 were on their knees or feet like these. The claim in rules/meanings.stet allows it.

### Bug 2: a figure outside the bath is "in the bath", and wins the role

- **Input.** Friday: throw turned by the near hand to 550,320, and open the shop. Margot lies to the right of the bath, with her legs on the chaise and a shoulder against the rim. No part of her is in the bath.
- **Right answer.** The bather stays empty, since the card asks for "body in the bath", and the caption doesn't put her there.
- **What it did.** She "plays the bather", and the caption is "Margot, the bather, lounges in the bath without a care."
- **Another input.** Friday, by the head to 420,440: she stands on the floor to the left of the bath, leaning back on its rim. The caption is "Margot sits beautifully in the bath." Of 488 figures captioned "in the bath" in a grid of throws at it, 48 had their hips beyond its width.

### Bug 3: a piece moved by the arrow keys jumps back when the mannequin is grabbed

- **Input.** Sunday: put the focus on the chair's slider, and press the left arrow four times. The chair shows at 310, where it fits. Then grab the mannequin in the picture, by mouse or finger, and throw it.
- **Right answer.** The chair stays at 310, as it does if you press the Head button or 1, or click the empty window. README.md has a piece go back only at Escape, or where it doesn't fit.
- **What it did.** The chair jumps back to 370 at the grab, and the page says nothing of it. Once the figure lands, it can't be moved until the window is emptied.

### For the owner to decide

1. **A press that comes just after the minute ends can wipe the window.** "Dress it again" appears where another button was, and a finished window doesn't ask. Monday: throw by the head to 610,440, and let the clock run out. A fraction of a second later, click where "Open the shop" was (1366 by 768), or tap where "Turn around" was (390 by 844). The figures and the unread caption are gone for good, though the star is kept.
2. **On a phone, scrolling Sunday's card can move the furniture.** A swipe up that starts on the left end of the chair's slider scrolls the page, and also moves the chair from 370 to 249, and saves that. It may be just how Chromium's sliders work.
