# Waterline

Waterline is a web page for a database's administrator. It divides the database's connections fairly
among services, and holds back enough for any one of them to run double while it redeploys. It also
lists the steps from today's pool sizes to the new ones. It's made for a phone in sunlight, has no
server, and keeps your plan in your browser.

## Getting started

You need Stet, whose pages are experimental, and Node 22.15 or later. Run `stet run --watch`, and open
http://127.0.0.1:8080. The page starts with a sample plan. To enter your own:

1. Tap **Clear all**, and then **Remove all**.
2. Enter 100 as the **Connection limit**. That's what the services may use between them, so leave out
   any connections that you keep for yourself.
3. For each of these rows, tap **Add a service**, fill in the sheet, and tap **Done**. The last three
   numbers are connections per instance.

| Name | Instances | Needs at least | Would like | Runs today |
|-|-|-|-|-|
| Web | 4 | 2 | 20 | 15 |
| Jobs | 2 | 1 | 5 | 2 |

The cards now give Web **11 per instance**, and Jobs **5 per instance**. That makes 54 in pools, 44 for
a deploy and 2 spare. Each card says what capped its share, the limit at which it would grow, and how
many more instances it has room for. Below the cards, the rollout has two steps:

1. Restart Web from 15 to 11, leaving 48 in pools.
2. Redeploy Jobs from 2 to 5, peaking at 58 and leaving 54 in pools.

Carry out the first, and tap **Mark done**. To change a service, tap **Adjust** or its vessel. To tell
the teams, tap **Copy summary** or **Copy link**.

## What is proved

The calculations are proved for every plan that the page accepts, and the page around them is only
tested. [promises.stet](site/src/promises.stet) defines the claims' terms apart from the code.

**The shares** ([filling.stet](site/src/filling.stet))

- Each service gets one whole number for all of its instances, from its minimum to what it would like.
- Once everyone runs their share, any one service can run double without passing the limit.
- There's a shortfall just when the minimums leave too little for some deployment, and its size is exact.
- If a service wants more, no other gets more per instance, unless that's the other's minimum, or the
  other has fewer instances and is just one ahead.
- No service that wants more could have one more without some deployment passing the limit, given that
  those level with it or ahead of it in line would have to rise too.
- Reordering the services, or changing what they run today, changes no share and no shortfall. Raising
  the limit never lowers a share.

**The cards** ([allocation.stet](site/src/allocation.stet))

- The reason that's picked for each share is true. The waterline, who's next in line and what's spare
  are exact, and so is the next rise's cost, which is more than is spare.
- A share is more than one above the waterline only if it's that service's minimum.
- "Gets 12 at a limit of 430" is exact: the page accepts that limit, it gives just 12, and no lower one
  gives more than now. If no limit is promised, none that the page accepts would help.
- "Room for 3 more instances" is exact: up to 3 fit by [the rule](#a-services-room), and a fourth doesn't.

**The rollout** ([rollout.stet](site/src/rollout.stet)), for the instances that are entered

- There's a rollout just when no "Runs today" is blank and there's no shortfall. The list of blanks and
  today's total are exact.
- Each service that doesn't run its share has one step to that share, and there are no other steps.
- Taken in order, no redeploy passes the limit, every restart is a cut, and each figure is exact.
- No safe order with one step for each of those services has fewer restarts.
- Reordering the services changes no step.
- Working out the shares and the steps always ends, and never crashes.

**The names** ([plan.stet](site/src/plan.stet)). Adding, adjusting or removing a service, or opening a
save or a link, leaves each service with its own id and name, and every name passes the page's test for
a plain one. Wherever else a plan is built, as after a move, its type checks that at run time. The types
check the numbers' ranges too.

**Undo's list** ([history.stet](site/src/history.stet)). A plan that's marked to be kept stays there, in
order, until Undo gives it back, and no other outlasts a clearing. A Redo straight after an Undo puts
the plan and the list back as they were.

## What is only tested

The page has been tried only in Chromium, and not on a real phone.

- **The wording, and the choice among orders with the fewest restarts,** are compared on generated plans
  with a [plain model](site/src/by_hand.tests), and with one that
  [tries every order](site/src/every_order.tests) of up to seven steps.
- **The screen and the summary** are read back by an [audit](site/src/audit.tests), and held to those
  models, on generated plans, after generated changes in two tabs, and during random use. That covers
  putting the results together, the outage warnings, the slider's marks and the deployments' peaks.
- **Undo** is tried in generated sessions in two tabs, for which plans a link marks and what another
  tab's change clears.
- **Sizes and contrast** are measured in Chromium, [for a thumb](site/src/thumb.tests) and
  [for sunlight](test/sunlight.mjs).
- **Everything else has ordinary tests,** including the example above. They cover what your typing and
  tapping do, saves, links, the drawings, which names count as plain or the same, and that the search
  for a free name ends.

## The rules

### Shares

Everyone starts at their minimum, and then rises together, one connection per instance at a time, until
they have what they would like or the next rise doesn't fit. **Services with fewer instances go first,
and those with equally many rise together or not at all.** No name is favored.

At the first rise that doesn't fit, the rest stays spare, even if a service further back could use it.
The owner chose that, so that a higher limit never shrinks a pool. At a limit of 400, a service with
100 instances gets 1, one with a single instance that would like 50 gets 2, and 198 stay spare.

Enough is held back for one deployment, but not two at once. Minimums that fit only while nobody
deploys are a shortfall, and then there are no shares, rooms or steps.

The page never offers a limit that it would refuse. A card then says "Stays at 50 even at the highest
limit", and the slider says "Everyone is full above 999,999".

### A service's room

A service's room is the most whole instances that it could add, each at its share, out of the spare
connections. It may use the last of them, but can't pass 9,999 instances. As the owner decided, it also
has to leave enough to run double at its new size. So at a limit of 272, a service with 2 instances of
50 has no room though 50 are spare, if a third would make its deploy peak at 322.

That assumes that everyone runs their share, whatever they run today, and that only this service grows.
The page says so above the cards, and the summary after the last service, but the sheet doesn't. The
room is only advice, since changing a service's instances works out the shares afresh.

### The rollout

Each service whose share differs from what it runs today has one step. In a *redeploy*, old and new
instances overlap, so it peaks at everything in pools plus the service's new total. That may reach the
limit, but not pass it. A *restart* needs no extra connections, but leaves the service short-handed, or
down if it has one instance. So it's a last resort, and only for a cut.

The rollout has the fewest restarts that any safe order allows. Among such choices, it takes the one
whose restarts free the most, and then the one whose names come first. The owner chose that even where
restarting another service, or resizing one in two steps, would avoid an outage.

Restarts go first, led by the one that frees the most. Then come the other cuts, and then the rises,
each by smallest new total. Ties go by name, letter by letter, so "Api 10" comes before "Api 2", and
"É" is among the Es.

- While any "Runs today" is blank, there are no steps, and the summary says nothing of the rollout.
- While there are steps, a button above the cards counts them. It takes the screen and the focus to
  them, and changes nothing itself.
- Mark done sets what the first step's service runs to its share, leaves the other steps as they were,
  and is then off for 0.6 seconds. If another tab or a typed limit changes that step's service or sizes
  just as you press, nothing is marked.

**The steps assume that the instances in the plan are those that run now.** So first stop any instances
or services that you took out, or the real peaks will be higher. With the sample's Storefront cut from
12 instances to 6, a step "peaking at 321" is 441 while all 12 still run. A higher count is taken as
already running, so its restart has no outage warning of its own. The page and the summary each give
this caution once, between today's total and the first step. If any step is a restart, they add that
it's an outage if only one is running.

### Numbers and names

- The limit is from 1 to 999,999, and a service's numbers are from 1 to 9,999.
- Raising a minimum past what a service would like takes that up too. Nothing lowers a minimum for you.
- "Runs today" is from 0 to 9,999, whatever the service needs or would like. It's blank in a new service,
  and in a save or a link from before it was added. Emptying its field clears it, and + then gives 0.
- A name has 1 to 40 characters, and has to be visible. No two are the same, ignoring case, extra spaces
  and invisible characters. The owner chose that look-alikes differ, as with a Cyrillic "а".
- Wherever a name comes from, a tab or a line break becomes a space, and other control characters and
  direction overrides are dropped. An invisible name in a save or a link becomes "Service 3", say.

### Typing and pressing

- In any field, Enter or leaving enters what it shows, or refuses it with one message, whatever happened
  before. A nudge enters a number too, and any other press or a finger's scroll enters the limit.
- Until then a number is marked "Not entered". A reload drops what's typed, and another tab's change to
  that field replaces it.
- A finger has to slide to move the slider, and a tap on it does nothing. A scroll that starts on a
  control doesn't press or move it.
- A double click or tap that closes the sheet, a question or a notice does just what a single one does.
  A second press is its other half if the browser says so, or if it's within half a second and 24 pixels.

### Saves, links and Undo

- Tabs share the one plan, and one that slept through another's save catches up before it acts.
- If a save fails, the page goes on working, and a notice says so until it's dismissed or a save works.
- A damaged link or save says so. The save gives way to the sample, and is kept in the browser's storage
  as `plan.unread`.
- A link in which two services have one name counts as damaged. An old save like that is kept, and its
  second "Api" becomes "Api 2".
- A link replaces the one plan. If that would lose a plan of your own, it asks first, and says how long
  Undo can bring yours back. Any plan but the sample counts as your own.
- Undo is each tab's own, can go back 1,000 times, and lasts until the tab is reloaded or closed. Changes
  to the limit, or to one service, are undone together if they come within two seconds of each other.
- A change from another tab clears Undo and Redo, so one tab can't undo another's work.
- The exception is a plan of your own that a link replaced. In the tab that opened the link, Undo brings
  back each of those, latest first, however many changes any tab has made since. Redo then returns to the
  plan from just before that Undo. Once back, it's like any other plan, unless Redo replaces it again.

### Sunlight and a thumb

- The page stays light in dark mode. Each pool size is bold and at least 40 pixels high. Its sentence,
  its room and the rollout are at least 16, and all text is at least 13, with a contrast of 7 to 1. That
  leaves out disabled buttons, icons and drawings. Figures are drawn in order, even beside a
  right-to-left name.
- The page fits a phone, and every control is at least 44 pixels each way. On an upright phone, those
  that adjust a number are in the lower half. A button in the sheet stays still as its result changes.
- The notice of a failed save keeps those sizes too, and covers no control that adjusts a number.
- A vessel's name wraps, and is never shortened. If the vessels don't all fit, a whole number of them
  shows, and a button such as "7 more" counts the rest on each side.

## Known limits

There's no cap on the number of services, but the page grows slow beyond a few hundred. If two tabs save
within a few milliseconds, one change can be lost. The owner has also accepted these limits.

- A crash may lose up to a minute of changes.
- A name that's only a blank Braille character is accepted, though it can't be seen.
- A limit beyond the slider's end drops onto the track when the slider is moved.
- On a sideways phone, the sheet opens with its name out of sight, and a toast can cover the limit's
  controls.
- On a small phone, the failed save's notice can cover part of the sheet's name field.
- With text at 150%, the page doesn't fit a phone.

## Working on it

[AGENTS.md](AGENTS.md) has the commands, and says where the code and its tests are.

The page uses Stet's look, dialog, toasts, icons and sortable. It leaves extra/data_table, since the
results are cards with no columns to sort or filter. It leaves extra/undo, which can't spare some plans
when it forgets the rest.
