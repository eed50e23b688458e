# Waterline

A page that divides a database's connections fairly among services, and keeps room for any one of
them to run double while it redeploys. It also plans the steps from today's pools to those shares. It's
made for a phone in sunlight, and has no server. It's written in Stet, whose pages are experimental.
It has been tried only in Chromium, and not on a real phone.

    stet run --watch     # serves it locally, with Node 22.15 or later
    stet prove           # proves the rules
    stet test --scripts  # runs the tests, some of which need Chromium
    stet release         # writes the site to site/dist

## Using it

Set the **connection limit** to what the services may use between them, leaving out any connections
that you keep for yourself. Tap **Adjust**, or a vessel, to set a service's instances, the least that
each can run on, and what each would like. Each card gives the pool size per instance, a sentence on
what capped it, the limit at which it would grow, and how many more instances it has room for. **Copy
summary** and **Copy link** are for the teams. The plan is kept in your browser, and **Undo** works
until you reload or close the tab.

Give each service the size that it **runs today**, and **the rollout** lists the steps to take. Carry
out the first, and tap **Mark done**, which sets what that service runs to its share. While there are
steps, a button above the cards, such as **Rollout: 4 steps**, scrolls to them.

## The rules

Everyone starts at their minimum, and then rises together, one connection per instance at a time,
until they have what they would like or the next step doesn't fit.

The brief leaves the tie-break open. Here, **services with fewer instances go first, and those with
equally many rise together or not at all.** At the first step that doesn't fit, the rest stays spare,
even if a service further back in line could have used it. That can leave connections idle, but
nobody runs ahead, no name is favored, and a higher limit never shrinks a pool.

**A service's room** is the most whole instances that it could add, each at its share, out of the spare
connections. It may use the last of them, but has to leave enough to run double at its new size, and
can't pass 9,999 instances. That assumes that everyone runs their share, and that only this service
grows. "Runs today" plays no part, and there's no such figure during a shortfall. It's only advice:
changing a service's instances works out the shares afresh.

**The rollout** has one step for each service whose share differs from what it runs today. In a
*redeploy*, old and new instances overlap, so it peaks at everything in pools plus the service's new
total. That may reach the limit, but not pass it. A *restart* needs no room, but leaves the service
short-handed, or down if it has one instance, so it's a last resort, and only for a cut.

The rollout has the fewest restarts that any safe order allows. Among such choices, it takes the one
whose restarts free the most, and then the one whose names come first. Restarts go first, led by the
one that frees the most. Then come the other cuts, and then the rises, each by smallest new total.
Ties go by name. There are no steps during a shortfall, or while any "Runs today" is blank. Today's
sizes change nobody's share, and reordering the services changes no step.

**Undo** is each tab's own, and goes back up to 1,000 steps. A change from another tab clears it, and
Redo too, so one tab can't undo another's work. The exception is a plan of your own that a link replaced.
In the tab that opened the link, Undo brings back each of those, latest first, whatever other tabs have
done and however many steps have come since. Redo then returns to the plan as it stood just before that
Undo. This lasts until that tab is reloaded or closed. Any plan but the sample counts as your own. Once
one has been brought back it's like any other, unless Redo replaces it again.

### What the steps assume

The page can't know what's running, so it takes the instances in the plan to be those that run now.

- **A lower count** is taken as already stopped. Stop the extra instances first, or the real peaks will
  be higher than those shown. With Storefront cut from 12 to 6, a step "peaking at 321" is 441 while all
  12 still run.
- **A higher count** is taken as already running. So a restart gets no outage warning of its own, though
  it's an outage if only one instance really runs.
- **A removed service** is taken as already stopped. Stop it first, since its connections are in no total
  and no peak.

Whenever there are steps, the page and the summary each say so once, between today's total and the first
step. If any step is a restart, they add that it's an outage if only one is running.

### Proved

These hold for every plan that the page accepts. [promises.stet](site/src/promises.stet) defines their
terms apart from the code.

**The shares,** in [filling.stet](site/src/filling.stet):

- Each service gets one whole number for all of its instances, from its minimum to what it would like.
- Once everyone runs their share, any one service can run double without passing the limit.
- There's a shortfall just when the minimums leave too little for some deployment, and its size is exact.
- Reordering the services, or changing what they run today, changes no share and no shortfall.
- If a service wants more, no other gets more per instance than it does, unless that's the other's
  minimum, or the other has fewer instances and is just one ahead.
- No service that wants more could have one more without some deployment passing the limit, given that
  those level with it or ahead of it in line would have to rise too.
- Raising the limit never lowers a share.
- Working out the shares always ends, and never crashes.

**The reasons and the room,** in [allocation.stet](site/src/allocation.stet) and filling.stet:

- Each share's reason is true: it has all it asked for, is held at a minimum above the waterline, won
  the tie-break, is next in line, or waits behind services with fewer instances.
- The right services are picked as next in line, and they stand at the waterline. A share is more than
  one above the waterline only if it's that service's minimum.
- What's spare is just what the costliest deployment leaves.
- The next rise costs more than is spare. Its cost is exact, and so are the parts "to run" and "for a
  deploy".
- "Gets 12 at a limit of 430" is exact. The page accepts that limit, it gives just 12, and no lower
  limit gives the service more than it has. If a service wants more and is promised no limit, none that
  the page accepts would help.
- "Room for 3 more instances" is exact, if everyone runs the share shown and only this service grows.
  Adding up to 3 takes no more than is spare, keeps every deployment within the limit, its own included,
  and doesn't pass 9,999 instances. One more would pass the limit in some deployment, or pass 9,999.
  The same goes for "No room".

**The rollout,** in [rollout.stet](site/src/rollout.stet):

- There's a rollout just when no "Runs today" is blank and there's no shortfall. The list of blanks is
  exact, and so is today's total.
- Each service that doesn't run its share has one step, from today's size to that share. There are no
  other steps.
- Taken in order and one at a time, no redeploy passes the limit, and every restart is a cut. Each peak
  is exact, as is what's left in pools.
- No safe order with one step for each of those services has fewer restarts. That isn't the fewest
  outages: restarting another service, or resizing one in two steps, can sometimes avoid an outage.
- Reordering the services changes no step.
- Planning always ends, and never crashes.

Those figures are for the instances that are entered, which may not be
[those that run](#what-the-steps-assume).

**The names,** in [plan.stet](site/src/plan.stet): adding, adjusting or removing a service, or opening a
save or a link, leaves each service with an id and a name of its own, and every name passes the page's
test for a plain name. That test is meant to keep out invisible names, line breaks and characters that
turn text backward. Whether it does is only tested, and it lets a blank Braille character through.

**Undo's list,** in [history.stet](site/src/history.stet): a plan that's marked to be kept stays there, in
order, until Undo gives it back, and no other step outlasts a clearing. A Redo straight after an Undo
puts the plan and the list back as they were. That a link marks the right plans, and that another tab's
change clears the list, are only tested.

**The proofs cover the calculations, and not the page around them.** These are only tested:

- that what you type, tap or mark done changes the plan as you asked, and that the results are for that plan
- the wording, the drawings, the summary and the outage warning
- the slider's two marks, and the peaks and the costliest services under "If one of them redeploys"
- which order is taken, when several have the fewest restarts
- which names count as the same, and that the search for a free name ends

### Checked at run time

Each number's range, a minimum that's no more than the wish, distinct ids, and plain and distinct names
are part of the types. They're checked as a name is made, as a link or a save is read, and wherever else
a plan is built without a proof, as after a move.

### Only tested

- **The words.** Each verdict, sentence and promised limit is compared with those of a
  [plain model](site/src/by_hand.tests), on generated plans up to the largest numbers and limit.
- **The choice of restarts, and the order of the steps.** They're compared with a
  [model that tries every order](site/src/every_order.tests), on generated plans with up to seven
  changes. On longer ones too, taking the first step leaves the rest as they were.
- **The screen and the summary.** An [audit](site/src/audit.tests) reads them back. The pool sizes have
  to fit every deployment and match the model, and during a shortfall there may be none anywhere.
  The steps, the caution before them and their outage warnings have to match their model too, and the
  rollout's button has to count them. The card, the sheet and the summary have to give the room
  that a model finds by adding one instance at a time.
  It runs on generated plans, on generated changes in two tabs, and during random use, where it reads
  the screen after every step and the summary after every tenth.
- **Links and Undo.** In generated sessions in two tabs, Undo has to give back every plan that a link
  replaced in its tab, and otherwise only that tab's own work.
- **A sleeping tab.** One that missed another's save ends up like one that heard it, after each kind of
  change. If two tabs save within a few milliseconds, one change can still be lost.
- **Sunlight.** On twenty screens, in light and dark mode, [a script](test/sunlight.mjs) finds each
  pool size bold and at least 40 pixels high, its sentence, its room and the rollout at least 16, and
  all text at least 13, with a contrast of 7 to 1. That leaves out disabled buttons, icons and drawings.
  Figures are drawn in order, even beside a right-to-left name.
- **A thumb.** Every control is at least 44 pixels each way. On an upright phone, those that adjust a
  number are in the lower half of the screen, and work by touch. The page fits a phone, and a button
  in the sheet stays still while the result changes. A scroll that starts on a control changes nothing.
  At six sizes, with the sheet open or not, the notice of a failed save covers no control for a number.
- **Entries.** In each field, after another tab's change, a nudge, an entry or a refusal, Enter or leaving
  has to save what's shown, or refuse it once.
- **A double press.** For each way of closing the sheet, a question or a notice, at three sizes, a double
  click or tap has to leave the same screen and the same save as a single click.
- **By examples:** the heights of the vessels and the widths of the bars, refused entries, moving
  services, Redo, damaged saves, links, a double tap on Mark done, the rows of "This also moves", that
  the vessels' names and numbers are whole, and that the rollout's button brings the first step into
  sight and changes nothing, even on a double tap.

## The owner's decisions

- **Connections may sit idle,** since a higher limit must never shrink a pool. At a limit of 400, a
  service with 100 instances gets 1, a service with one instance that would like 50 gets 2, and 198
  stay spare.
- **A service's room has to leave it enough to redeploy,** since one that grows also costs more to
  double. Take Web, with 2 instances, a share of 50 and 50 spare, at a limit of 272. A third instance
  would fit, but its next deploy would peak at 322. So it has no room until the limit is 322.
- **The choice of restarts stands,** with one step for each service, even where another way would avoid
  an outage.
- **Look-alike names count as different,** such as "Search" and the same with a Cyrillic "а".
- **A link replaces the one plan, after asking.** Undo in that tab brings yours back, but only until
  the tab is reloaded or closed, as the question says.
- **A crash may lose the last changes,** up to a minute of them.
- The tie-break, the shortfall's deployment room, the ranges, the handling of duplicate names, and the
  sunlight and thumb sizes all stand as they're given here. Those sizes cover the rollout, what its
  steps assume, the room and the notice of a failed save too.

## Known limits

The owner has accepted these.

- A name that's only a blank Braille character is accepted, though it can't be seen.
- A limit beyond the slider's end drops onto the track when the slider is moved.
- On a phone turned sideways, the sheet opens with its name out of sight.
- With text at 150%, the page doesn't fit a phone.
- On a sideways phone, a toast can cover the limit's controls.
- On a small phone, the failed save's notice can cover part of the sheet's name field.

## Smaller decisions

- The deployment's room counts toward a shortfall, so minimums that fit only while nobody deploys get
  no allocation. Two deployments at once aren't covered.
- The limit is from 1 to 999,999, and a service's numbers are from 1 to 9,999. A name has 1 to 40
  characters, and no two are the same, ignoring case, extra spaces and invisible characters.
- "Runs today" is from 0 to 9,999, whatever the service needs or would like. Emptying its field clears
  it, and + then gives 0. It's blank in a new service, and in a save or a link from before it was added.
- While any is blank, the summary says nothing of the rollout.
- What the room assumes is said above the cards, and after the last service in the summary. The sheet
  doesn't repeat it.
- The rollout's button takes the focus to the rollout. Like any press, it enters a limit that was only typed.
- Names that tie are compared letter by letter, so "Api 10" comes before "Api 2", and "É" is among the Es.
- After a mark, the next Mark done is off for 0.6 seconds. If another tab, or a limit that was only typed,
  changes which service is first or its sizes just as you press, nothing is marked.
- A vessel's name wraps, and is never shortened. If the vessels don't all fit, a whole number of them
  shows, and a button such as "7 more" counts the rest on each side.
- Wherever a name comes from, a tab or a line break in it becomes a space, and other control characters
  and direction overrides are dropped. An invisible name in a save or a link becomes "Service 3".
- The page never offers a limit that it would refuse. A card then says "Stays at 50 even at the highest
  limit", and the slider says "Everyone is full above 999,999".
- A typed number counts once you press Enter, leave the field or nudge it, and a limit also does when
  you scroll with a finger. Until then it's marked "Not entered", and a reload drops it. In any field,
  Enter or leaving enters what it shows, or refuses it with a message, whatever happened before.
- A double click or tap that closes the sheet, a question or a notice does just what a single one does.
  A second press counts as its other half if the browser says so, or if it's within half a second and 24
  pixels of the first.
- A finger has to slide to move the slider. A tap on it does nothing, and nor does a scroll.
- Raising a minimum past what a service would like takes that up too. Nothing lowers a minimum for you.
- A link asks before it replaces a plan of your own. A damaged link says so. So does a damaged save,
  which gives way to the sample, and is kept in the browser's storage as `plan.unread`.
- If a save fails, the page goes on working, and a notice says so until it's dismissed or a save works.
  It keeps clear of the controls that adjust a number.
- A link in which two services have one name counts as damaged. An old save like that is kept, and its
  second "Api" becomes "Api 2".
- A change from another tab replaces whatever you've typed in that field and not yet entered.
- There's no cap on the number of services, but the page grows slow beyond a few hundred.
- The page stays light in dark mode, since that's easier to read in the sun.

It uses Stet's look, dialog, toasts, icons and sortable. It leaves extra/data_table, since the results
are cards built round a large number and a sentence, with no columns to sort or filter. It leaves
extra/undo, which can't spare some steps when it forgets the rest.

## The code

In site/src, `water` and `filling` work out the shares, and `allocation`, `wording` and `message`
explain them and give each service's room. `rollout` plans a step for each `change`, and `restarts`
chooses which have to be restarts. `plan` and `names` cover what's entered, `state` keeps it,
`history` has what can be undone, and `views/` draws it. `double_press` drops the rest of a press that
closed something.
