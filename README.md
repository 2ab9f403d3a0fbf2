# The Ranch Before the Ranch

A web page that follows dated cattle shipments backward from a meatpacking plant. It shows which
buyers are linked to cleared forest, and how certain each link is. The records give head counts and
never identify an animal, so every answer is a pair of bounds, such as "40–130 of 130 head".

It has no server, and opens with an invented sample. It's written in Stet, whose pages are
experimental.

    stet run --watch    # serves it at http://127.0.0.1:8080
    stet prove && stet test --scripts
    stet release        # writes the site to site/dist

## Using it

- **Trace.** Choose a buyer, and step back along a shipment, in the list or on the timeline. At each
  hop, the dates that can no longer matter fade. The panel says why the bounds are what they are.
  A hop gives the dates on which its cattle could have arrived, and other arrivals are "too early"
  or "too late". The list gives its count, and goes by lower bound, then upper, then date.
- **A timeline** that would need over 30 places or 100 shipments draws only the trail and the first
  six of that list, each linked one with a chain back to a cleared ranch as far as there's room. It
  says what it left out.
- **Shipments** and **Places** list the records. Edit one and the bounds follow. The records are
  kept in the browser. Undo goes back 100 changes at most, and ends when you leave the page or another
  tab changes the records. Escape or a reload discards an open form. No earlier copies are kept, and
  a browser that's killed can lose its last minute.
  After Save, the focus returns to the row's Edit button once the table is ready, if the row is
  still shown and you haven't moved the focus elsewhere.
- **Save and Delete** are refused if another tab has changed or deleted the form's row since it opened.
  Deleting a place is also refused if one of its shipments has been added, changed or deleted. Renaming
  the place at a shipment's other end changes that shipment. Other changes don't stop Delete.
- **Load records** takes two CSV sheets, as one file each or as pasted text. One bad row loads
  nothing. If another tab has changed the records since the dialog opened, Load is refused, whichever
  sheets you gave, and the boxes keep their text. **More** downloads the sheets and the findings.

      name,kind,own_herd,cleared_on          id,date,from,to,head
      Fim da Linha,ranch,400,2025-02-18      S1,2025-03-12,Fim da Linha,Santa Luzia,160
      Santa Luzia,ranch,40,                  S2,2025-07-03,Santa Luzia,Jaburu Meats,130
      Jaburu Meats,plant,,

- **A cell can't run over more than one line,** even in a column that's ignored, since a stray `"`,
  such as a ditto mark, would swallow the rows below it. Nothing loads, and the page names the row
  where the first such cell begins. This refuses real two-line notes too. Saved records with a line
  break in a name or an ID still open. The sheets that the page writes, for a download or for Load's
  boxes, have a space in its place, which is the same name.
- A file whose heading row has an unclosed quotation mark is turned away as having no heading row.
- A file whose lines end in CR alone, or that repeats a column, is refused. Any four-digit year is
  taken as written, even `0000` or `2204`, so a mistyped one can hide a link without a warning.
- **Start with no records** and **Go back to the sample** ask first, unless the records are empty or
  the unchanged sample. They ask again if they would erase what another tab has saved meanwhile, even
  if that's the sample.
- **The findings** end with a column `warning`, which names the reported ranches that lie behind a
  shipment: its sender, and any from which shipments lead to it in date order and within the stays,
  cleared or not. They come in the order of the places, three at most:
  `Counts don't add up at A; B; C; and 2 more`.
  The file matches the records as they are when it comes. If they change while it's being worked out,
  here or in another tab, the work starts again. One file comes, even if you ask again meanwhile.
- **Names and IDs** are the same if they differ only in case, in the kind or width of a space, or in
  characters that print nothing: controls, and those that Unicode calls ignorable. Accents count,
  except in a search. If saved records have such twins, the later gets " (2)" or the next free
  number, and a place keeps its shipments. A saved name that shows nothing gets a number too. The
  page lists what it renamed, until the records are next saved. A sheet with twins loads nothing.

It takes up to 2,000 places and 2,000 shipments, of up to a million head each. With stays on 2,000
tangled shipments, a step back took under two seconds, and the table of all their bounds four to
seven. Ranking a list takes the bounds of all that's in it, so opening a buyer took three seconds
with 900 deliveries, and seven with 1,999. Very long chains are slower to open: one of 2,000 hops
took 10 seconds, and 1,000 deliveries or plants behind 1,000 hops took 16 to 20. A very long
chain's Shipments table and findings can each take over a minute.

## Clearing dates

- A clearing date is a day, a month or a year: `2024-02-18`, `2024-02` or `2024`, in the places sheet
  and in the ranch's form. A shipment needs a full date.
- It keeps the form that it was given in. The Places table and the timeline show "Feb 2024" or
  "2024", and an explanation says "cleared in Feb 2024", with no count of days.
- A month or a year counts from its first day, so no link is missed. That's where it sorts, and where
  it starts on the timeline.
- **Leaving within that month or year makes a link possible, but doesn't make it certain,** just as
  on a clearing day. The forest may have stood until the last day, and the brief says that a possible
  link is never labeled as certain. So upper bounds go by the first day, and lower bounds by the
  last. A buyer's card counts such a delivery as "Direct or indirect". With stays, a lower bound can
  be below what the last day, written in full, would give.
- A tab that still runs an older page can't read records that have a month or a year, and says so.

## Stays

- A ranch may give a **shortest stay**, a **longest stay** or both, in whole days from 0 to 3,650. A
  blank is no limit. They're in its form, and in the places sheet's optional last columns,
  `shortest_stay` and `longest_stay`. A shortest above the longest, or a stay on a plant, is
  refused. A misspelled stay column is ignored without a word, so its stays are taken as blank.
- An animal that came by shipment can leave only that many days later, both ends included, or else
  never. Each visit counts separately. A ranch's own animals may first leave at any time. A chain,
  a step back and the findings' warning all obey the stays.
- A ranch is **short** if its shipments up to the end of some day can't all be filled from its own
  herd and from arrivals within their stays, each used once. Stays can also make a circle of one
  day's trucks stuck. A reported ranch loses both its herd count and its stays, though its record
  keeps them. A wrong stay that nothing contradicts can hide a link, or make one look certain.
- An upper bound is at most the number of grazed animals that could be brought there together,
  keeping the stays and overloading no truck. A lower bound is at least the head count less the
  others that could be brought likewise from the own herds. Stays that get no ranch reported never
  widen a bound. An explanation never names a source that the stays rule out.
- The timeline shows the stays that are kept. It fades the dates that are too early or too late for
  every shipment that still matters, and half fades the last days of a shortest stay, when it's too
  late to arrive but a clearing still counts. An arrow that reaches the buyer only by another trail
  is dimmed, and clicking it changes to that trail.

**The limits:**

- With stays, a bound needn't be exact. It's the tighter of two: one from the head counts, and one
  from the stays that doesn't ask what filled the rest of each truck. So if a stay rules out one
  source, and another's cattle were all needed for an earlier truck, the link may still be shown as
  possible. A certain link may be too.
- An example is given only if its cattle keep the stays and every other truck can still be filled.
  Otherwise the bound has none, even if it's exact. That's likely for a busy buyer's total.
- Own cattle that start a circle come back as arrivals, so with a longest stay, one circle's order
  can matter to the next. Circles are judged in date order, and each keeps the first order that's
  found, sparing own herds if it can. So a later circle may be reported though another order of an
  earlier one would have saved it. The limit of ten trucks, below, applies too.
- With no stay kept, bounds are as they were. So after a round trip within one day, they can be
  wider than the number of animals that could be brought.

## What the brief left open

- **How large is a herd?** An indirect lower bound needs that, so a ranch may state its *own herd*:
  the cattle that were there at the start, plus all those born since. If it's blank, the ranch could
  have filled any truck with its own.
- **What if the counts don't add up?** A ranch that's short, as above, is reported, and its herd is
  treated as unknown. So is every ranch in a circle of one day's shipments, unless an order is found
  in which their herds could fill the trucks. Every order is tried for up to ten trucks. In a larger
  circle the search may give up, and drop good counts. A count that nothing contradicts is trusted,
  so one that's too low can make a link look certain.
- **What about the same day?** Either order is allowed for. Cattle can leave on the day that they
  arrive, and leaving on the clearing day makes a link possible, but doesn't make it certain.
  A buyer's card counts such a delivery on a line of its own, "Direct or indirect".
  Where cattle went round between ranches within one day, the bounds from there on are explained
  without examples, since the search's example might fit no order of the trucks. Those bounds are
  safe, but can be wide. Ten grazed cattle that go to an empty ranch and back may be shown as
  possible, 0–10, and so may a link that no order of the trucks allows.
- **How much of a ranch is cleared?** All of it, from one date onward.
- **Are the records complete?** That's taken on trust. "No link" means none in these records.

## The rules, and how they're checked

A *kept* herd count or stay is one that the page uses. It keeps them all, except at a ranch that it
reports because its counts don't add up.

The proofs take the records as true: that no shipment or clearing is missing or misdated, that no kept
herd count is too low, and that the kept stays are right. They cover the answers that are worked out,
and not how the page shows them or a file gives them. They don't promise that an answer comes.

**Proved about the bounds:**

- Bounds are whole animals, the lower is never above the upper, and neither exceeds the shipment.
- However the trucks were loaded, within the kept herds and stays, the number that grazed on cleared
  land is within the bounds. That holds for each shipment, and for each figure on a buyer's card.
- A possible link is never labeled as certain. "Certain" means that every such loading has a grazed
  animal, and "No link" that none has. "Possible" promises neither, and may really be one of those.
- A link is reported only if a chain of shipments leads there in date order and within the kept stays.
  Its first shipment left a ranch on or after the first day of that ranch's clearing date.
- A buyer's card counts each delivery on one line, by the ranch that sent it. It's "Direct" if it left
  after that ranch's clearing day, month or year, "Direct or indirect" if it left within it, and
  otherwise "Indirect". Each line speaks only for its own deliveries. So "Direct: none" doesn't rule
  out a direct link if the card also has "Direct or indirect", and "Indirect: none" says nothing about
  where the other lines' cattle had been before.
- The bounds are worked out from the records' own places and shipments, with each shipment counted
  once. They allow for a clearing on any day of the month or year that's given.

**Proved about the warnings:**

- A ranch with a herd count is listed as short exactly when, on some choice of days, it shipped more
  than its own herd plus all the arrivals that could have left on those days. The list gives the first
  day by which that's so, and the largest such lack by then. That this is the fewest head missing is
  only tested.
- A ranch loses its count and stays exactly when it's listed as short or in a stuck circle. Finding
  those circles is only tested.
- A row of the findings has a warning exactly when a reported ranch sent that shipment, or lies behind
  it by a chain within the kept stays. Which ranches the warning names is only tested.

**Proved about stepping back:**

- Each plant is ranked once, with its own figures, by lower bound and then upper, highest first.
- A trail is connected and in date order, and a step back is taken only within the kept stays.
- The step-back list has each shipment that can be followed, once, with its own bounds. It's ranked as
  the plants are, with ties in date order.

**Proved about the records:**

- After a load or an edit, no two places have one name, and each shipment goes from a ranch to another
  known place. Only a ranch has stays, from 0 to 3,650 days, and its shortest isn't above its longest.
  Checking those rules changes nothing but how a shipment spells its places' names.
- A clearing date is written back just as it was given, and reads back in the same form. A full date
  reads as it always did. That it keeps its form through edits, the sheets and a reload is only tested.
- If saved records open, every row is kept, nothing changes but names and IDs, and each place keeps
  the shipments that had its exact name. That they do open, with the right names and the same bounds,
  is only tested.
- An edit loses or changes only the row that it's given, and a deleted place's shipments. A renamed
  place keeps its own shipments, and gets no other's. The only new shipment is the one that was
  written. That a form gives the right row, and that a renaming changes no bound, is only tested.
- Save never overwrites a row that differs from the one that the form opened with. Delete takes only
  rows that are as they were then, and is refused if one of those has changed or gone. Load replaces the
  records only if they're those that its dialog opened with. That a dialog remembers the right rows,
  that it notices another tab's save, and that other changes don't stop Delete, is only tested.
- When text files are chosen together, there are as many complaints as files that weren't used.
  Which sheet a file is taken for is only tested.

A proof is only as right as its definitions, which are in site/src. rows.stet says what the records
say, and animals.stet what *could have happened*, one animal at a time. chains.stet defines a chain,
behind.stet what lies behind a shipment, and tracer.stet the lines of a card.

**Only tested:**

- That animals.stet leaves out nothing real. It has to accept random seasons in which every animal
  is watched. Their records go through CSV, and must raise no warning and give bounds that hold the
  true counts.
- That the counts and stays that are kept could fill every truck in some order. Otherwise nothing
  could have happened, and the proofs about bounds would say nothing. In small worlds, every order
  is tried.
- That the bounds are tight. The proofs would allow looser ones, even if nothing were ever "Certain".
  On thousands of small worlds without stays they equal the extremes of a separate model, which plays
  out every loading of every truck. That covers shipments, and all the figures of two buyers that share
  suppliers, with clearing dates of all three forms. Where cattle go round within one day, only the
  bounds' safety is tested.
- That with stays the bounds are no wider than the animals that could be brought, which the model
  finds by trying every journey, and that adding a stay widens none unless a ranch gets reported. A
  buyer's total can still be looser than its deliveries' bounds added up, and can even be "Possible"
  when each delivery is "No link".
- The explanations. In those worlds, with stays or without, the ranches that an example names could
  all have supplied that many at once.
- The dates that fade on the timeline, against a list of every way to step back.
- That a findings file matches the records as they are when it comes, whenever they were changed.
- That no row of a sheet is dropped without a word, whatever quotes are typed in it, and that the
  sheets that the page downloads load again.
- That Undo goes as far back as the page says.
- Reading CSV, editing and saving the records, which spellings count as one name, and that good
  records are accepted.
- All that the page draws and says. Page tests compare it with answers that were worked out by hand.

**Checked as it runs:** that a shipment's places are found, that an example adds up to its bound,
that a linked shipment has a chain to draw, and the sums and indexes that aren't proved safe. If one
of those failed, there would be no answer, and not a wrong one.

## The code

The rules are in site/src, and the views are in site/src/views.

| Files | Job |
|-|-|
| records, sheets, changes, ledger | The records, their CSV and their edits |
| clearing | A clearing date's three forms |
| twins | Opening saved records whose names look the same |
| stays, stock | A ranch's stays, and whether it could fill its trucks within them |
| circles | Whether a day's trucks can go round in some order. It isn't proved |
| rows, animals, histories | What the claims are judged by. Their longer proofs are in site/src/proofs |
| chains | What counts as a chain, and finding them |
| behind | Which ranches lie behind a shipment, for its warning |
| flows, stops, herd_flows, stay_flows | Maximum flows that find what limits a shipment, by the herds and by the stays. They aren't proved |
| ceiling, fences, tracer, bounds | Proved bounds, which are true whatever those searches propose |
| examples | Whether a search's answer can be given as an example |
| trail, steps, upstream | Stepping back |
| buyers, reasons, report, lesson, axis, timeline | What the views show |
| workspace, explorer | The page's state |

It uses Stet's look, data_table, zoomable, undo, uploads, icons, dialog, toasts, tabs, menus,
tooltips, shortcuts and combobox. It leaves tree_view, since chains split and rejoin and their dates
need a scale, and panes, since the panel goes under the timeline on a narrow screen.
