# The Ranch Before the Ranch

A web page that follows dated cattle shipments backward from a meatpacking plant. It shows which
buyers are linked to cleared forest, and how certain each link is. The records give head counts and
never identify an animal, so every answer is a pair of bounds, such as "40–130 of 130 head".

It has no server, and opens with an invented sample. It's written in Stet, whose pages are
experimental.

    stet run --watch    # serves it at http://127.0.0.1:8080
    stet prove && stet test --scripts
    stet release        # writes the site to site/dist

## Using it

- **Trace.** Choose a buyer, and step back along a shipment, in the list or on the timeline. At each
  hop, the dates that can no longer matter fade. The panel says why the bounds are what they are.
- **Shipments** and **Places** list the records. Edit one and the bounds follow. The records are
  kept in the browser. Undo works until you leave the page, or another tab changes them.
- **Load records** takes two CSV sheets, as files or pasted text. One bad row loads nothing.
  **More** downloads the sheets and the findings.

      name,kind,own_herd,cleared_on          id,date,from,to,head
      Fim da Linha,ranch,400,2025-02-18      S1,2025-03-12,Fim da Linha,Santa Luzia,160
      Santa Luzia,ranch,40,                  S2,2025-07-03,Santa Luzia,Jaburu Meats,130
      Jaburu Meats,plant,,

It takes up to 2,000 places and 2,000 shipments, of up to a million head each. With 2,000 tangled
shipments, a step took about a second and the table of all their bounds about ten.

## What the brief left open

- **How large is a herd?** An indirect lower bound needs that, so a ranch may state its *own herd*:
  the cattle that were there at the start, plus all those born since. If it's blank, the ranch could
  have filled any truck with its own.
- **What if the counts don't add up?** A ranch that has shipped more than it had by the end of some
  day is reported, and its herd is treated as unknown. Only each day's balance is checked, so two
  empty ranches that swap cattle on one day aren't noticed.
- **What about the same day?** Either order is allowed for. Cattle can leave on the day that they
  arrive, and leaving on the clearing day makes a link possible, but doesn't make it certain.
- **How much of a ranch is cleared?** All of it, from one date onward.
- **Are the records complete?** That's taken on trust. "No link" means none in these records.

## The rules, and how they're checked

A *history* is one way in which the trucks could have been loaded. site/src/histories.stet defines
it, and the proofs about bounds are only as right as that short file.

**Proved:**

- A link is reported only if there's a chain whose shipments run in date order, and whose first left
  a ranch on or after its clearing day.
- Bounds are whole animals, the lower is never above the upper, and neither exceeds the shipment.
- In every history, the number that grazed on cleared land is within the bounds. That holds for a
  shipment, and for a buyer's deliveries taken together.
- A possible link is never labeled as certain: a link is certain only if every history has such an
  animal, and is ruled out only if none has.
- A trail is connected and in date order, so a hop never widens its dates.

**Only tested:**

- That the bounds are tight, since the proofs would allow looser ones. On over a thousand small
  worlds they equal the extremes of a separate model, which plays out every loading of every truck.
  Where cattle go round between ranches within one day they may be wider, and only their safety is
  tested.
- What feeds the proved code: reading, checking, editing and saving the records, finding counts that
  don't add up, and picking the shipments that are a buyer's direct or indirect supply.
- The date windows of the ranches beyond the trail, the ranking and the explanations.
- All that the page draws and says. Page tests compare it with answers that were worked out by hand.

## The code

The rules are in site/src, and the views are in site/src/views.

| Files | Job |
|-|-|
| records, sheets, changes, ledger | The records, their CSV and their edits |
| chains, histories | What counts as a chain, and as a history |
| stops, supply | A maximum flow that finds the herds that limit a shipment. It isn't proved |
| ceiling, tracer, bounds | Proved bounds, which are true whatever that search proposes |
| trail, upstream | Stepping back |
| buyers, reasons, report, lesson, axis, timeline | What the views show |
| workspace, explorer | The page's state |

It uses Stet's look, data_table, zoomable, undo, uploads, icons, dialog, toasts, tabs, menus,
tooltips, shortcuts and combobox. It leaves tree_view, since chains split and rejoin and their dates
need a scale, and panes, since the panel goes under the timeline on a narrow screen.
