# Reviews

## 2027-01-08, at dceb714

I drove the built page in Chromium, by touch and by keys, from 320 by 568 up to a desktop's size.

- **Figures.** On 1,500 generated plans, some with 9,999 instances, the shares, shortfalls, promised
  limits, rooms, steps and fewest restarts all matched a model written for this review. The summary
  gave the same rooms and steps. The rooms in the ticket's cases 1 to 5 are right.
- **Use.** I tried double taps on the rollout's button, typed numbers left in many ways, odd numbers
  and names, dragging a card, Undo after a removal, Clear all and a link, a damaged save, and two tabs.
  With 1,000 services, the page opens in 4 seconds, and a tap takes 0.6.

I found two bugs, and no wrong figure for a plan as it's entered.

### Bugs

**1. After a slide, typing the old limit back doesn't enter it.** On the sample, at 390 by 844:

1. Tap the connection limit, and change 400 to 500, or just empty the field. Don't press Enter.
2. With a finger, slide the slider to the right. The limit becomes 633, say.
3. Type 400 in the field, press Enter, and tap Copy summary.

The limit should be 400, with shares of 11, 10, 11, 5 and 14, since README.md says that a typed number
counts once you press Enter or leave the field. Neither enters it. The field reads 400, with a small
"Not entered", and the cards stay at 19, 16, 18, 5 and 20. The summary is copied for "the database's
633 connections", with 438 in pools, and a reload shows 633. Typing 401 in step 3 works, and so does
400 if Enter was pressed in step 1.

**2. A name can be invisible (minor).** Rename Storefront to the one character U+2800, a blank Braille
cell. It should be refused, as U+3164 is, since README.md rules out invisible names. It's accepted and
saved. The card has no heading, Checkout is "capped there until   can catch up", and the first step is
"Restart   from 20 to 10".

### For the owner to decide

These follow the rules as README.md or a ticket gives them, but could hurt a user. In the first three,
a service's numbers are its instances, its share and what it runs today.

- **An outage can be chosen where another restart would do.** Take Cron (1, 10, 15) and Web (2, 4, 6)
  at a limit of 34. The page restarts Cron, an outage, since that frees the most. Restarting Web
  instead, and then redeploying Cron with a peak of 33, is also one restart, and takes nothing down.
- **Two steps can avoid an outage, and the page doesn't say so.** Take Cron (1, 10, 11), which needs
  only 5, at a limit of 20. The page restarts it. Redeploying it to 9 and then to 10 would peak at 20
  and 19. "The fewest restarts" counts only orders with one step for each service.
- **A lower count of instances is taken as already done.** Cut the sample's Storefront (12, 10, 20) to
  6 instances. Today's total drops from 426 to 306, the restart goes, and the first step is to redeploy
  Reports, "peaking at 321". If all 12 are still running, that peaks at 441, with a limit of 400. No
  step says to stop the other six first.
- **The room can be less than the ticket's figure,** which is README.md's open question. In case 4 at
  a limit of 321, with 99 spare, Web has no room for an instance of 50, and Jobs has room for 23 and not
  24. The page's figures are the safe ones. It isn't rare: in the generated plans, over four in ten of
  the services that had room by the ticket's count were given less.
