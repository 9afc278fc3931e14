# Reviews

## 2027-01-08, at 3afe5d2

I played the built page in Chromium, by mouse, touch and keys, and looked at its buttons from 320 to 1,280 pixels wide. About 1,200 random steps of throwing, picking, taking back, changing day and reloading kept every name, place and second shown. I also tried keys under each dialog, two tabs, a browser that won't save, time running out during a pick or a drag, a link cut short by 1 to 40 characters, and saves, a guest and a link made by the build before names. Through the rules, I tried taking each figure out of 3,250 random piles, and let those that touched it fall for four seconds, with and without it. I found no lost window, wrong name or panic, and one small bug.

Below, a mannequin faces left unless it's turned, and is held for two seconds, as in TICKET.md. Each case starts with nothing saved.

### Bug: a figure has to stay for one that wouldn't fall

- **Input.** Sunday: throw by the head to 280,300, and turned by the near hand to 330,360. Margot sits on the chair, and Hugo lies on his back on the floor, with his feet against her legs. Press P, then Z.
- **Right answer.** Margot goes back into stock. README.md says that being touched keeps nobody in the window unless the other "would otherwise shift 4 cm or 4° within a second". Let go without her in the game's own physics, Hugo shifts at most 0.6 cm and 0.9° in four seconds.
- **What it did.** It says "Hugo would fall without Margot. Take Hugo back first.", and she stays. So the player has to give up a later throw, which the ticket set out to end.
- **Another input.** Monday: by the near hand to 370,320, and turned by the head to 510,300. It's refused in the same words, and Hugo would shift 0.5 cm and 0.5°. In random piles, about 1 in 100 of the "would fall" refusals is like this.

### For the owner to decide

1. **A request can now need a figure that its maker took back.** Sunday: throw turned by the near hand to 450,300, and again to 550,390. Hugo bounces off Margot and ends upside down. Take her back, and make the request. A friend who repeats Hugo's throw gets "waving, and has no role", and "See how it was done" shows no Margot. Another throw may do it, but nothing shows that such a request can be won, though its card says "I know that it can be done".
2. **A double click on "Take back Margot" takes Hugo too.** After the first two throws of the ticket's case 1, it empties the window, and nothing brings the good throw back. Each click does what the ticket says, since the second finds nobody picked.
3. **A figure that a later one rests or leans on can't be taken back,** as README.md says. That was about half of all the figures in tight piles of four, so there the ticket's complaint remains.
4. **A reload can give back a fraction of a second.** Six rounds of reloading and holding for most of a second cost one second in all. The number on the clock never goes up.
