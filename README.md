# The Ranch Before the Ranch

Cattle often pass through several ranches before they're sold, which hides where they grazed. This
web page follows dated shipments backward from a meatpacking plant, and shows which buyers are
linked to cleared forest. The records count cattle but never identify one, so each answer is a lower
and an upper *bound* on how many grazed on cleared land, such as "90–130 of 130 head". It has one of
three labels.

- **Certain** means that some of the cattle had grazed on cleared land, however the trucks were
  loaded.
- **Possible** means that a chain of shipments leads there from cleared land, but the page can't
  show that any animal came along it.
- **No link** means that these records allow no such animal.

## Getting started

The page has no server, and is written in Stet, whose web pages are experimental. Run
`stet run --watch`, and open http://127.0.0.1:8080, which shows an invented sample.

**1. Load records.** Click **Load records**, and replace the text in the Places box with this sheet.
A ranch's *own herd* is the cattle that were there at the start, plus all those born since.

```csv
name,kind,own_herd,cleared_on
Fim da Linha,ranch,400,2025-02-18
Santa Luzia,ranch,40,
Jaburu Meats,plant,,
```

Replace the text in the Shipments box with this one, and click **Load**.

```csv
id,date,from,to,head
S1,2025-03-12,Fim da Linha,Santa Luzia,160
S2,2025-07-03,Santa Luzia,Jaburu Meats,130
```

**2. Read the buyer's card.** On the **Trace** screen, Jaburu Meats is "Certain", with "90–130 of
130 head". Santa Luzia had only 40 cattle of its own, so at least 90 came from Fim da Linha after it
was cleared. The card also says "Direct: none" and "Indirect: certain, 90–130", since the ranch that
made the delivery wasn't itself cleared.

**3. Step back.** Click Santa Luzia in the list of deliveries, or its arrow on the timeline. The
dates that can no longer matter fade, and the panel says why the bounds are what they are. Then
click Fim da Linha in the list, and the panel says "Fim da Linha was cleared on 18 Feb 2025. They
left 22 days later."

**4. Download the findings.** Choose **More**, and then **Download findings**, to get this file. The
same menu downloads the two sheets.

```csv
id,date,from,to,head,grazed_at_least,grazed_at_most,link,warning
S1,2025-03-12,Fim da Linha,Santa Luzia,160,160,160,Certain,
S2,2025-07-03,Santa Luzia,Jaburu Meats,130,90,130,Certain,
```

The **Shipments** and **Places** screens list the records. Edit one there, and the bounds follow.

## Rules and limits

### What counts as a link

- A link needs a *chain* of shipments that runs in date order, obeys the stays, and starts at a
  ranch that may already have been cleared. A ranch is cleared as a whole, from one date onward.
- A ranch whose own herd is blank could have filled any truck with its own cattle. So an indirect
  link can only be certain if herds are counted.
- One day's events may have come in any order, so cattle can leave on the day that they arrive.
- A clearing date is a day, a month or a year, written as `2024-02-18`, `2024-02` or `2024`.
  **Leaving within that day, month or year makes a link possible, but doesn't make it certain,**
  since the forest may have stood until its end. So upper bounds go by its first day, and lower
  bounds by its last.
- A ranch may give a *shortest stay*, a *longest stay* or both. An animal that came by shipment can
  leave only that many days later, both ends included, or else never. Each visit counts separately,
  a ranch's own animals may first leave at any time, and a blank stay is no limit.
- A buyer's card counts each delivery on one line, by the ranch that sent it. It's "Direct" if it
  left after that ranch's clearing day, month or year, "Direct or indirect" if it left within it,
  and otherwise "Indirect". A line speaks only for its own deliveries. So "Direct: none" doesn't
  rule out a direct link if there's also a "Direct or indirect" line, and "Indirect: none" says
  nothing about where the other lines' cattle had been before.
- **The records are taken on trust** wherever nothing contradicts them. A missing shipment can hide
  a link, a herd count that's too low can make one look certain, and a wrong stay can do either.

### When the counts don't add up

- The page *reports* a ranch as *short* if its shipments up to the end of some day can't all be
  filled from its own herd and from arrivals within their stays, each used once.
- It also reports every ranch in a circle of one day's shipments, unless it finds an order in which
  their herds could fill the trucks within their stays.
- A reported ranch's herd count and stays aren't used, though they stay in its record. All others
  are *kept*.
- In the findings, the `warning` column names the reported ranches that *lie behind* a shipment.
  Those are its sender, and any ranch, cleared or not, from which shipments lead to it in date order
  and within the stays. It names three at most, in the order of the places, as in
  `Counts don't add up at A; B; C; and 2 more`.

### Stepping back

- Each hop gives the dates on which its cattle could have arrived, given the stays. Other arrivals
  are "too early" or "too late", and can't be followed. The list gives its count, and is ranked by
  lower bound, then upper bound, then date. Buyers are ranked by lower and then upper bound too.
- The timeline shows the kept stays, and fades the dates that are too early or too late for every
  shipment that still matters. It half fades the last days of a shortest stay, when it's too late to
  arrive but a clearing still counts. An arrow that reaches the buyer only by another trail is
  dimmed, and clicking it changes to that trail.
- A timeline that would need over 30 places or 100 shipments draws only the trail and the first six
  of the list, and says what it left out. Each linked one gets a chain back to a cleared ranch, as
  far as there's room.
- A clearing date keeps the form that it was given in. The Places table and the timeline show "Feb
  2024" or "2024", and an explanation says "cleared in Feb 2024", with no count of days. It sorts by
  its first day, and starts there on the timeline.

### What the records may hold

- There can be up to 2,000 places and 2,000 shipments, of up to a million head each. A shipment
  needs a full date, and goes from a ranch to another known place.
- Stays are whole days from 0 to 3,650, and the shortest can't be above the longest. Only a ranch
  can have stays, a herd or a clearing date. The stays are in its form, and in the places sheet's
  optional last columns, `shortest_stay` and `longest_stay`.
- Load records takes the two sheets as one CSV file each, or as pasted text. One bad row loads
  nothing.
- No two places may have the same name, and no two shipments the same ID. Two are the same if they
  differ only in case, in the kind or width of a space, or in characters that print nothing, which
  are controls and those that Unicode calls ignorable. Accents count, except in a search.
- **Two slips pass without a warning.** A misspelled stay column is ignored, so its stays are taken
  as blank. Any four-digit year is taken as written, even `0000` or `2204`, so a mistyped one can
  hide a link.

### Saving, Undo and other tabs

- The records are saved in the browser, with no earlier copies. A browser that's killed can lose its
  last minute. Escape or a reload discards an open form.
- Undo goes back 100 changes at most, and ends when you leave the page or another tab changes the
  records.
- **Start with no records** and **Go back to the sample** ask first, unless the records are empty or
  the unchanged sample. They ask again if they would erase what another tab has saved meanwhile,
  even if that's the sample.
- After Save, the focus returns to the row's Edit button once the table is ready, if the row is
  still shown and you haven't moved the focus elsewhere.
- Save and Delete are refused if another tab has changed or deleted the form's row since it opened.
  Deleting a place deletes its shipments, so that's also refused if one of those has been added,
  changed or deleted. Renaming the place at a shipment's other end changes that shipment. Other
  changes don't stop Delete.
- Load is refused if another tab has changed the records at all since the dialog opened, whichever
  sheets you gave. The boxes keep their text.
- The findings match the records as they are when the file comes. If they change while it's being
  worked out, in any tab, the work starts again. One file comes, even if you ask again meanwhile.

### Where a bound can be wider than it needs to be

If no stay is kept, the bounds are exact unless cattle went round between ranches within one day. A
wider bound is still safe, but a link that it calls possible may really be certain, or ruled out.

- With stays, each bound is the tighter of two, so a stay never widens one unless it gets a ranch
  reported. The first goes by the head counts. The second counts the grazed animals, or for a lower
  bound the others from own herds, that could be brought there together, keeping the stays and
  overloading no truck. It doesn't ask what filled the rest of each truck. So a link may be shown as
  possible when a stay rules out one source, and another's cattle were all needed for an earlier
  truck.
- With stays, a buyer's total can be looser than its deliveries' bounds added up, and can even be
  "Possible" when each delivery is "No link". A lower bound from a month or a year can be below what
  its last day, written in full, would give.
- An explanation never names a source that the stays rule out. It gives an example only if those
  cattle keep the stays and every other truck can still be filled. So even an exact bound may have
  none, which is likely for a busy buyer's total.
- After a round trip within one day, the bounds from there on have no examples, since one might fit
  no order of the trucks. With no stay kept, they can be wider than the number of animals that could
  be brought. Ten grazed cattle that go to an empty ranch and back may be shown as possible, 0–10,
  and so may a link that no order of the trucks allows.

### Rare cases

- A cell can't run over more than one line, even in a column that's ignored, since a stray `"` such
  as a ditto mark would swallow the rows below it. A real two-line note is refused too. Nothing
  loads, and the page names the row where the first such cell begins.
- A file whose heading row has an unclosed quotation mark is turned away as having no heading row.
  If the same text is pasted, row 1 is named. A sheet is also refused if it repeats a column, or if
  its lines end in CR alone.
- Every order of a circle's trucks is tried for up to ten trucks. In a larger circle the search may
  give up, and report ranches whose counts are good.
- Own cattle that start a circle come back as arrivals, so with a longest stay, one circle's order
  can matter to the next. Circles are judged in date order, and each keeps the first order that's
  found, sparing own herds if it can. So a later circle may be reported, though another order of an
  earlier one would have saved it.
- If saved records have two names or IDs that count as the same, the later gets " (2)" or the next
  free number, and each place keeps its shipments. A saved name that shows nothing gets a number
  too. The page lists what it renamed, until the records are next saved.
- A saved name or ID may have a line break. The sheets that the page writes, for a download or for
  Load's boxes, have a space in its place, which counts as the same name.
- A tab that still runs an older page can't read records with a clearing month or year, and says so.
- The largest records are slow. With stays on 2,000 tangled shipments, a step back took under two
  seconds, and the Shipments table four to seven. Opening a buyer works out each of its deliveries,
  which took three seconds for 900 and seven for 1,999. A chain of 2,000 hops took 10 seconds to
  open, and 1,000 deliveries or plants behind 1,000 hops took 16 to 20. Such a chain's Shipments
  table and findings can each take over a minute.

## What's proved, and what's only tested

The proofs take it that no shipment or clearing is missing or misdated, that no kept herd count is
too low, and that the kept stays are right. They cover the answers that are worked out, and not how
the page shows them or a file gives them. They don't promise that an answer comes.

**These are proved about the bounds.**

- Bounds are whole animals, the lower is never above the upper, and neither exceeds the shipment.
- However the trucks were loaded, within the kept herds and stays, the number that grazed on cleared
  land is within the bounds. That holds for each shipment, and for each figure on a buyer's card.
- So a possible link is never labeled as certain. Under "Certain" every such loading has a grazed
  animal, and under "No link" none has.
- A link is found only if a chain leads there, and a card counts each delivery on its proper line.
- The bounds are worked out from the records' own places and shipments, with each shipment counted
  once, and allow for a clearing on any day of its month or year.

**These are proved about the warnings.**

- A ranch with a herd count is listed as short exactly when, on some choice of days, it shipped more
  than its own herd plus all the arrivals that could have left on those days. The list gives the
  first day by which that's so, and the largest such lack by then. That this is the fewest head
  missing is only tested.
- A ranch's count and stays are dropped exactly when it's reported. Finding the circles to report is
  only tested.
- A row of the findings has a warning exactly when a reported ranch lies behind it. Which ranches
  the warning names is only tested.

**These are proved about stepping back.**

- Each plant has one card, with its own figures, and the highest bounds come first.
- A trail is connected and in date order, and a step back is taken only within the kept stays.
- The list has each shipment that can be followed, once, with its own bounds, in the order given
  above.

**These are proved about the records.**

- After a load or an edit, no two places have one name, each shipment goes from a ranch to another
  known place, and the stays obey their limits. Checking that changes nothing but how a shipment
  spells its places' names.
- Every full date is taken as a clearing day. A clearing date is written back just as it was given,
  and reads back in the same form. That it keeps its form through edits, the sheets and a reload is
  only tested.
- If saved records open, every row is kept, nothing changes but names and IDs, and each place keeps
  the shipments that had its exact name. That they do open, with the right names and the same
  bounds, is only tested.
- An edit loses or changes only the row that it's given, and a deleted place's shipments. A renamed
  place keeps its own shipments, and gets no other's. The only new shipment is the one that was
  written. That a form gives the right row, and that a renaming changes no bound, is only tested.
- Save and Delete overwrite or remove only rows that are as they were when the form opened, and
  Delete is refused if one of those has changed or gone. Load replaces the records only if they're
  those that its dialog opened with. That a dialog remembers the right rows, that it notices another
  tab's save, and that other changes don't stop Delete, is only tested.
- When text files are chosen together, there are as many complaints as files that weren't used.
  Which sheet a file is taken for is only tested.

**These are only tested.**

- The proofs' idea of what could have happened leaves out nothing real. It has to accept random
  seasons in which every animal is watched, and their records must load, raise no warning and get
  bounds that hold the true counts.
- The kept counts and stays could fill every truck in some order. Otherwise nothing could have
  happened, and the proofs about bounds would say nothing. In small worlds, every order is tried.
- The bounds are as tight as the rules above say. The proofs would allow looser ones, even if
  nothing were ever "Certain". Thousands of small worlds, with two buyers that share suppliers and
  all three forms of clearing date, are compared with slow models that try every loading and every
  journey. With a round trip within one day and no kept stay, only the bounds' safety is tested.
- In those worlds, the ranches that an example names could all have supplied that many at once, and
  the dates that fade agree with a list of every way to step back.
- Good records are accepted and saved, and names that look the same count as one. No row of a sheet
  is dropped without a word, whatever quotes are typed in it, and downloaded sheets load again.
- Undo goes as far back as the page says, and the findings match the records when the file comes.
- What the page draws and says agrees with answers that were worked out by hand.

**A few things are checked as the page runs.** It checks that a shipment's places are found, that an
example adds up to its bound, that a linked shipment has a chain to draw, and the sums and indexes
that aren't proved safe. If one of those failed, there would be no answer, and not a wrong one.

## The code

Check a change with `stet prove --thorough` and `stet test --thorough --scripts`. `stet release`
writes the site to site/dist. The code is in site/src, where a *site* is a place and a *load* is a
shipment.

| Files | What they hold |
|-|-|
| records, clearing, changes, twins | The records, their edits, and opening saved names that look the same |
| sheets, headings, sheet_rows, sheet_files, open_quotes | Writing and reading the two sheets |
| entries | Reading one field of a form or a sheet |
| ledger, calendar, stays, stock, circles | The records by position and day number, and which counts add up |
| chains, behind | Chains from cleared land, and the ranches that lie behind a shipment |
| networks, herd_flows, stay_flows, flows, stops | Unproved searches for what limits a shipment |
| tracer, ceiling, fences, bounds, cattle | The bounds, which are proved true whatever those searches propose |
| rows, animals, histories, proofs/ | What the records say and what could have happened, and the longer proofs |
| trail, steps, upstream | Stepping back |
| buyers, reasons, examples, report, lesson, axis, timeline, sample | What the page shows |
| app, workspace, explorer, views/ | The page, its state and its views |
| model/ | The tests' small worlds, their slow models, and the comparison with those |
| helpers, cases, messages, page_steps | What the other tests share |

A proof is only as right as its definitions. Those are in rows, animals and histories, and in the
spec functions of chains, behind and tracer. Keep them, and the slow models, apart from the code
that they check. The script test/largest.py opens the built page with 2,000 shipments.

The page uses Stet's look, data_table, zoomable, undo, uploads, icons, dialog, toasts, tabs, menus,
tooltips, shortcuts and combobox. It leaves tree_view, since chains split and rejoin and their dates
need a scale, and panes, since the panel goes under the timeline on a narrow screen.
