# Reviews

The four bugs below have since been fixed, and the owner has answered the questions. README.md gives
the rules as they are now.

## 8 January 2027, at c022869

I found two bugs, and both need two tabs. I found no unsafe bound and no panic.

**What I tried,** in the built page in Chromium unless it says otherwise:

- 500 small worlds against a model of my own, which plays out every loading, with stays and with all
  three forms of clearing date. Every bound held. A warning came just when the records were
  impossible. Without stays or a same-day round trip, every bound was exact.
- 160,000 worlds of up to 47 ranches, in a test, through the explanations, the findings, the timeline's
  layout and stepping back.
- 21 spellings of a clearing date, its sorting and search, and a time zone west of UTC.
- Sheets that were doubled, swapped, cut short, or split by tabs or semicolons, and 32 odd names
  through a download and a load.
- Undo's keys inside a form, full storage, a tab that runs the older page, and a phone's screen.
- Eleven shapes of about 2,000 shipments. Ten opened in under 2 s, and a one-day chain of 1,999 hops
  in 13 s.

### Bugs

**1. Loading one sheet erases another tab's edits to the other sheet.**

- *Input.* Open the sample in two tabs. In the first, click Load records. In the second, give Morro
  Alto the clearing date `2024` and save, which makes Curió Foods "Certain, 250 of 250 head". Back in
  the first, choose only a shipments file (site/src/sample/shipments.csv will do), and click Load.
- *Right answer.* Morro Alto keeps its date, or she's told that it would go. She gave no places sheet
  and didn't touch that box. A form's Save, Undo and "Start with no records" all guard against this.
- *What it did.* It said only "Loaded 18 places and 30 shipments." The date was gone, and both tabs
  showed Curió Foods as "No link, 0 of 250 head". Only the first tab's Undo gets it back, until a
  reload.

**2. Delete, in a form whose row another tab has changed, removes a row that she never saw, or
reports a deletion that didn't happen.**

- *Input.* Open the sample in two tabs. In the first, open the form of S30 (Sol Poente to Palmeiral).
  In the second, delete S30, and add 20 head from Terra Nova to Curió Foods on 1 December 2025, under
  the ID that's offered, which is S30 again. Back in the first, click Delete.
- *Right answer.* A refusal, as Save gives when its row "has been changed or deleted in another tab".
  The shipment in the form has already gone.
- *What it did.* It deleted the new delivery from cleared land, and said "Deleted S30."
- *Also.* With Buriti's form open, rename it to Buriti Novo in the other tab, and click Delete. The
  page said "Deleted Buriti and 0 shipments", and the ranch was still there.

### For the owner to decide

These are gaps that README.md names. Below, P and Q are plants, X was cleared in `2023` unless it
says otherwise, and shipments are in 2024.

1. **With stays, a buyer's card can be looser than the deliveries listed under it.** The bounds are
   safe, but the screen seems to contradict itself, and buyers are ranked by the card. The note there
   says only that the total can be *tighter* than their sum. Should it be at least as tight?
   - L and G have own herds of 0, and F a shortest stay of 60. X sends L 30 on 1 January, L sends Q 30
     on 1 February, and C sends L 50 on 1 March. X sends F 20 on 1 March, and F and C each send G 40
     on 10 March. On 1 April, L sends P 50 and G sends P 40. Both of P's deliveries are "No link", yet
     P is "Possible, 0–20 of 90 head".
   - G has an own herd of 100. F has one of 0, and a shortest stay of 60. Every load is 100 head: G to
     C and X to F on 1 January, X to G on 1 February, G to P on 1 March, C to F on 20 June, and F to P
     on 1 July. Both deliveries are "Certain, 100 of 100", yet P is "Certain, 100–200 of 200 head".
2. **"Direct: none" can now hide a year of deliveries straight from the ranch.** X, cleared in `2024`,
   sends P 40 on 31 December. The card says "Direct: none", "Indirect: none" and "Direct or indirect:
   possible, 0–40". You accepted that third line when it covered one day. Should it stand for a year?
3. **A load that leaves within the clearing's month or year is only possible.** In the ticket's case 1,
   with X's load on 15 February, P is "Possible, 0–30". Counting from the first day, as the ticket
   says, would give "Certain, 25–30". I think SPEC.md requires what the page does. Please confirm.
4. **Records that add up can be reported as not adding up.** A and B have own herds of 10 and longest
   stays of 5, and C has an own herd of 0. A and B swap 10 on 1 January, and A and C swap 10 on
   9 January. A and C are reported, though B could have gone first. With B in A's place on 9 January,
   nothing is reported. Is that acceptable for so few trucks?

These are as you've already settled, and can still mislead with no warning: a herd count that's too low
("Certain"), a longest stay that's a day too short ("No link"), and a stay column headed "Longest stay
(days)", as the Places table has it, which is ignored. The circle search gave up on one of five valid
days of 800 trucks, and on none of 400 or fewer. A same-day round trip gave "Possible, 0–10" for ten
grazed cattle.

## 8 January 2027, a second review, at e654927

I found two more bugs, and neither needs a second tab. I found no panic. The code hasn't changed since
the review above, so its two bugs stand, and I didn't repeat its checks of the bounds.

**What I tried,** all in the built page in Chromium:

- About 2,400 random steps back, edits, deletions, loads, Undos and saves by another tab. At about
  1,500 points I compared the cards, the panel and the timeline with a freshly opened tab's. None
  differed.
- The forms, key by key: impossible dates, years of two and six digits, a name that begins another's,
  and a double click on Save and Delete.
- 41 pairs of files: other encodings and line endings, extra, repeated and reordered columns, stray
  quotes, and odd numbers and years.
- The tables' search, sorting, filters and pages, also across an edit, and a list of 1,000 deliveries.
- Blocked storage, a save that's cut short, a frozen tab, and coming Back after another tab's edit.
- The Shipments table and the findings for 14 shapes of about 2,000 shipments, and a change during a
  download. Twelve shapes took 1 to 16 s for each. The two long chains are below.

### Bugs

**1. Findings that are asked for after a change can be those from before it.**

- *Input.* Take records whose findings need a few seconds. For example, C was cleared in `2019`, and
  sends A 900 on 1 January 2020. A and B, with own herds of 100, pass 900 back and forth, a load a day,
  1,996 times, and then A sends the plant P 900. X sends the plant Q 40 on 1 March 2024. Give X the
  clearing date `2023`, and Undo. Choose Download findings. While it's working, click Redo, so that Q
  is "Certain, 40 of 40 head", and choose Download findings again.
- *Right answer.* A file in which X's delivery is `40,40,Certain`, as the page showed when she last
  asked. Failing that, word that the file is out of date, or that her request wasn't taken.
- *What it did.* One file came, a second after her second request, with `X,Q,40,0,0,No link,` and a
  blank warning. No other came, and the page said nothing. So the file that she passes on clears a
  buyer that's certainly linked.
- *Also* with 2,000 random shipments among ten ranches, and with a form's Save in place of Redo. She
  had four or five seconds in which to do it.

**2. Undo stops after 100 changes, though the page promises it until she leaves.**

- *Input.* With records of her own, choose Go back to the sample. It says "You can undo that until you
  leave the page", so click Remove. Save 100 changes to Buriti's own herd. Without leaving the page or
  opening another tab, click Undo for as long as it's enabled.
- *Right answer.* Her records come back at the 101st click. README.md too says that "Undo works until
  you leave the page, or another tab changes them", and nothing that she can read gives a limit.
- *What it did.* Undo was disabled after 100 clicks, on the unchanged sample. Her records were gone.

### For the owner to decide

1. **Two ditto marks can swallow a shipment.** Paste a sheet, split by tabs, with an extra last column
   `source`. It has `permit` for S1, and a lone `"` for S2 and S3. S3, which is 30 head from cleared
   land to P, becomes part of S2's ignored cell, and P is "No link, 0 of 20 head". That's how CSV
   quotes work, and the only sign is "Loaded 3 places and 2 shipments." Should a cell that runs over
   several lines be queried?
2. **A sheet takes any year of four digits.** A load from cleared land dated `0024-03-01` or
   `2204-03-01`, for `2024-03-01`, turned "Certain, 25–30 of 35" into "No link" with no warning. The
   shipment's form won't save the year 0025. Should a sheet's far-off dates be queried too?
3. **Some files with the right heading are said to lack it.** One whose lines end in CR alone, as an
   old Mac's do, or which repeats a column's name, gets "doesn't begin with the heading row of either
   sheet". Nothing is lost, but she can't tell what to mend.
4. **A very long chain takes over a minute to list.** One of 1,999 hops, with 5,000 head a load and own
   herds of 1, opened in 7 s. Its Shipments table took 73 s, and its findings 68 s. With stays, on a
   busier machine, each took about 90 s. README.md gives only the time to open such a chain. I doubt
   that real records have one.
