# Waterline

A page that divides a database's connections fairly among services, and keeps room for any one of
them to run double while it redeploys. It's made for a phone in sunlight, and has no server. It's
written in Stet, whose pages are experimental. It has been tried only in Chromium, and not on a real
phone.

    stet run --watch    # serves it locally, with Node 22.15 or later
    stet prove          # proves the rules
    stet test           # runs the tests, some of which need Chromium
    stet release        # writes the site to site/dist

## Using it

Set the **connection limit** to what the services may use between them, leaving out any connections
that you keep for yourself. Tap **Adjust**, or a vessel, to set a service's instances, the least that
each can run on, and what each would like. Each card gives the pool size per instance, a sentence on
what capped it, and the limit at which it would grow. **Copy summary** and **Copy link** are for the
teams. The plan is kept in your browser, and **Undo** works until you reload.

## The rules

Everyone starts at their minimum, and then rises together, one connection per instance at a time,
until they have what they would like or the next step doesn't fit.

The brief leaves the tie-break open. Here, **services with fewer instances go first, and those with
equally many rise together or not at all.** At the first step that doesn't fit, the rest stays spare,
even if a small service could have used it for a second step. That can leave connections idle, but
nobody runs ahead, no name is favored, and a higher limit never shrinks a pool.

### Proved

These hold for `allocate` in [filling.stet](site/src/filling.stet), for every plan that the page
accepts. [promises.stet](site/src/promises.stet) defines their terms apart from the code.

- Each service gets one whole number for all of its instances, from its minimum to what it would like.
- The shares stay within the limit, whichever one service is running double.
- There's no allocation exactly when the minimums can't get through some deployment, and the
  shortfall is then exact.
- Reordering the services changes nobody's share, nor the shortfall.
- A service that wants more is outdone only by another's minimum, or by one connection per instance
  that went to a service with fewer instances.
- Nobody who wants more could have one more, along with everyone whose turn comes as soon, without
  some deployment going over the limit.
- Raising the limit never lowers a share.
- Working out the shares always ends, and never panics.

### Only tested

- Everything between those shares and the screen: the sentences, "Gets 12 at a limit of 430", the
  vessels, the bars and the summary. Page tests compare them with answers worked out by hand, and the
  reason for each share is checked on generated plans.
- Entering numbers, adding, removing and moving services, saving, Undo, two tabs at once, and links.
- That the page fits a phone, and that a button in the sheet stays still while the result changes.

## Smaller decisions

- The deployment's room counts toward a shortfall, so minimums that fit only while nobody deploys get
  no allocation. Two deployments at once aren't covered.
- The limit is from 1 to 999,999, and a service's numbers are from 1 to 9,999. A name has 1 to 40
  characters, and you can't give a service another's name.
- Raising a minimum past what a service would like takes that up too. Nothing lowers a minimum for you.
- A link asks before it replaces a plan of your own. A damaged link says so, and a damaged save gives
  way to the sample.
- The page stays light in dark mode, since that's easier to read in the sun.

It uses Stet's look, dialog, toasts, icons, sortable and undo. It leaves extra/data_table, since the
results are cards built round a large number and a sentence, with no columns to sort or filter.

## The code

In site/src, `water` and `filling` work out the shares, and `allocation`, `wording` and `message`
explain them. `plan` is what's entered, `state` keeps it, and `views/` draws it.
