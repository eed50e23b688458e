# Reviews

## 2027-01-08, at dceb714

I drove the built page in Chromium, by touch and by keys, from 320 by 568 up to a desktop's size.

- **Figures.** On 1,500 generated plans, some with 9,999 instances, the shares, shortfalls, promised
  limits, rooms, steps and fewest restarts all matched a model written for this review. The summary
  gave the same rooms and steps. The rooms in the ticket's cases 1 to 5 are right.
- **Use.** I tried double taps on the rollout's button, typed numbers left in many ways, odd numbers
  and names, dragging a card, Undo after a removal, Clear all and a link, a damaged save, and two tabs.
  With 1,000 services, the page opens in 4 seconds, and a tap takes 0.6.

I found two bugs, and no wrong figure for a plan as it's entered.

### Bugs

**1. After a slide, typing the old limit back doesn't enter it.** On the sample, at 390 by 844:

1. Tap the connection limit, and change 400 to 500, or just empty the field. Don't press Enter.
2. With a finger, slide the slider to the right. The limit becomes 633, say.
3. Type 400 in the field, press Enter, and tap Copy summary.

The limit should be 400, with shares of 11, 10, 11, 5 and 14, since README.md says that a typed number
counts once you press Enter or leave the field. Neither enters it. The field reads 400, with a small
"Not entered", and the cards stay at 19, 16, 18, 5 and 20. The summary is copied for "the database's
633 connections", with 438 in pools, and a reload shows 633. Typing 401 in step 3 works, and so does
400 if Enter was pressed in step 1.

**2. A name can be invisible (minor).** Rename Storefront to the one character U+2800, a blank Braille
cell. It should be refused, as U+3164 is, since README.md rules out invisible names. It's accepted and
saved. The card has no heading, Checkout is "capped there until   can catch up", and the first step is
"Restart   from 20 to 10".

### For the owner to decide

These follow the rules as README.md or a ticket gives them, but could hurt a user. In the first three,
a service's numbers are its instances, its share and what it runs today.

- **An outage can be chosen where another restart would do.** Take Cron (1, 10, 15) and Web (2, 4, 6)
  at a limit of 34. The page restarts Cron, an outage, since that frees the most. Restarting Web
  instead, and then redeploying Cron with a peak of 33, is also one restart, and takes nothing down.
- **Two steps can avoid an outage, and the page doesn't say so.** Take Cron (1, 10, 11), which needs
  only 5, at a limit of 20. The page restarts it. Redeploying it to 9 and then to 10 would peak at 20
  and 19. "The fewest restarts" counts only orders with one step for each service.
- **A lower count of instances is taken as already done.** Cut the sample's Storefront (12, 10, 20) to
  6 instances. Today's total drops from 426 to 306, the restart goes, and the first step is to redeploy
  Reports, "peaking at 321". If all 12 are still running, that peaks at 441, with a limit of 400. No
  step says to stop the other six first.
- **The room can be less than the ticket's figure,** which is README.md's open question. In case 4 at
  a limit of 321, with 99 spare, Web has no room for an instance of 50, and Jobs has room for 23 and not
  24. The page's figures are the safe ones. It isn't rare: in the generated plans, over four in ten of
  the services that had room by the ticket's count were given less.

## 2027-01-08, at 656362e

A second review of the same code, so the two bugs above still stand. I left the figures alone, and
drove the built page in Chromium where the first review didn't.

- **Doing it twice.** Double taps and double clicks on Adjust, Add a service, Done, Remove, Raise the
  limit, Clear all and the buttons of both questions. Only a mouse's got through, in bug 1.
- **Saves and links.** Storage that's full or blocked, Back and Forward, a link in a second tab or over
  an open sheet, links with stray endings or huge ids, and a link of 300 services with emoji names.
- **Other ways in.** A mouse, moving a card and marking a step by keys, a phone turned sideways, tablets,
  large text, and paging through 13 vessels.
- **Random use.** Through 1,080 taps and entries, the limit and each card's instances, minimum and wish
  matched the save. After each of the 18 runs, Undo led back to the sample, and Redo retraced it.

I found three more bugs. None is in the calculations.

### Bugs

**1. A double click on Done or Remove changes the connection limit.** With a mouse, in a window under
960 pixels wide, such as half of a laptop's screen. On the sample, at 900 by 800:

1. Click Adjust on Search.
2. Double-click the middle of Done.

The sheet should close and leave the limit at 400, as it does after a finger's double tap, or in a
wider window. Instead the limit becomes 501, and is saved, with no notice. The shares rise from 11, 10,
11, 5 and 14 to 14, 13, 14, 5 and 14. Copy summary gives 344 in pools and 156 for a deploy, which is 500
on a database that has 400. A double click on Remove sets the limit to 176. Its notice says that Undo
brings Search back, but the first Undo brings back only the limit.

**2. A plan that a link replaced can be lost for good, with no reload.**

1. In tab A, on the sample, tap Copy link. Then rename Search to Mine, to have a plan of your own.
2. Open the link in a new tab B, as one from a chat would open, and tap Open it. Undo is now off in A.
3. Go back to A, which now shows the linked plan, and tap + on the limit. Undo is now off in B.

README.md says that "Undo works until you reload", and of a link, that "Undo brings yours back, but only
until a reload". Neither tab was reloaded, yet Undo in A takes back only the +, and the plan with Mine
is in neither tab, nor in storage. A test shows that one tab isn't meant to undo another's work. But
neither the page nor README.md says so, and the owner's decision on links rests on that Undo.

**3. The notice of a failed save covers the slider, and is too small to tap (minor).** At 390 by 844,
fill the site's storage, and tap + on the limit. "Your changes couldn't be saved on this device" rightly
appears, but over the slider, so a slide does nothing until it's dismissed. Its Dismiss button is 56 by
24 pixels, and README.md says that every control is at least 44 each way.

### For the owner to decide

The first two are like the first review's lower count of instances, which is the only one of the three
that README.md warns of.

- **A higher count of instances is taken as already running, which can hide an outage.** Cron has 1
  instance, needs 1, would like 10 and runs 10, at a limit of 30. Set its instances to 3, to plan for
  growth. The step is "Restart Cron from 10 to 5", with no outage warning. While only one instance runs,
  that's an outage, and a needless one: redeploying as three of 5 would peak at 25.
- **A removed service is taken as already stopped.** Remove the sample's Storefront. Today's total drops
  from 426 to 186, and the last step peaks "at 366". While Storefront still runs, that's 606 of 400.
- **Above the slider's end, a slide to the right lowers the limit.** On the sample, type 1000, and slide
  from just left of the knob to the right-hand end. The limit becomes 768. At 5000, one press of the
  left arrow gives 767. The track doesn't say where it ends.
- **On a phone turned sideways, the sheet opens with the name and the pool size out of sight.** At 844
  by 390, you have to scroll up to see whose numbers these are, or what a tap on + did.
- **Large text doesn't fit.** With the browser's text at 150%, the page is 423 pixels wide on a phone of
  390, so Redo and the limit's + are cut off. At 125% it fits.
