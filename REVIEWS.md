# Reviews

## 8 January 2027, at c022869

I found two bugs, and both need two tabs. I found no unsafe bound and no panic.

**What I tried,** in the built page in Chromium unless it says otherwise:

- 500 small worlds against a model of my own, which plays out every loading, with stays and with all
  three forms of clearing date. Every bound held. A warning came just when the records were
  impossible. Without stays or a same-day round trip, every bound was exact.
- 160,000 worlds of up to 47 ranches, in a test, through the explanations, the findings, the timeline's
  layout and stepping back.
- 21 spellings of a clearing date, its sorting and search, and a time zone west of UTC.
- Sheets that were doubled, swapped, cut short, or split by tabs or semicolons, and 32 odd names
  through a download and a load.
- Undo's keys inside a form, full storage, a tab that runs the older page, and a phone's screen.
- Eleven shapes of about 2,000 shipments. Ten opened in under 2 s, and a one-day chain of 1,999 hops
  in 13 s.

### Bugs

**1. Loading one sheet erases another tab's edits to the other sheet.**

- *Input.* Open the sample in two tabs. In the first, click Load records. In the second, give Morro
  Alto the clearing date `2024` and save, which makes Curió Foods "Certain, 250 of 250 head". Back in
  the first, choose only a shipments file (site/src/sample/shipments.csv will do), and click Load.
- *Right answer.* Morro Alto keeps its date, or she's told that it would go. She gave no places sheet
  and didn't touch that box. A form's Save, Undo and "Start with no records" all guard against this.
- *What it did.* It said only "Loaded 18 places and 30 shipments." The date was gone, and both tabs
  showed Curió Foods as "No link, 0 of 250 head". Only the first tab's Undo gets it back, until a
  reload.

**2. Delete, in a form whose row another tab has changed, removes a row that she never saw, or
reports a deletion that didn't happen.**

- *Input.* Open the sample in two tabs. In the first, open the form of S30 (Sol Poente to Palmeiral).
  In the second, delete S30, and add 20 head from Terra Nova to Curió Foods on 1 December 2025, under
  the ID that's offered, which is S30 again. Back in the first, click Delete.
- *Right answer.* A refusal, as Save gives when its row "has been changed or deleted in another tab".
  The shipment in the form has already gone.
- *What it did.* It deleted the new delivery from cleared land, and said "Deleted S30."
- *Also.* With Buriti's form open, rename it to Buriti Novo in the other tab, and click Delete. The
  page said "Deleted Buriti and 0 shipments", and the ranch was still there.

### For the owner to decide

These are gaps that README.md names. Below, P and Q are plants, X was cleared in `2023` unless it
says otherwise, and shipments are in 2024.

1. **With stays, a buyer's card can be looser than the deliveries listed under it.** The bounds are
   safe, but the screen seems to contradict itself, and buyers are ranked by the card. The note there
   says only that the total can be *tighter* than their sum. Should it be at least as tight?
   - L and G have own herds of 0, and F a shortest stay of 60. X sends L 30 on 1 January, L sends Q 30
     on 1 February, and C sends L 50 on 1 March. X sends F 20 on 1 March, and F and C each send G 40
     on 10 March. On 1 April, L sends P 50 and G sends P 40. Both of P's deliveries are "No link", yet
     P is "Possible, 0–20 of 90 head".
   - G has an own herd of 100. F has one of 0, and a shortest stay of 60. Every load is 100 head: G to
     C and X to F on 1 January, X to G on 1 February, G to P on 1 March, C to F on 20 June, and F to P
     on 1 July. Both deliveries are "Certain, 100 of 100", yet P is "Certain, 100–200 of 200 head".
2. **"Direct: none" can now hide a year of deliveries straight from the ranch.** X, cleared in `2024`,
   sends P 40 on 31 December. The card says "Direct: none", "Indirect: none" and "Direct or indirect:
   possible, 0–40". You accepted that third line when it covered one day. Should it stand for a year?
3. **A load that leaves within the clearing's month or year is only possible.** In the ticket's case 1,
   with X's load on 15 February, P is "Possible, 0–30". Counting from the first day, as the ticket
   says, would give "Certain, 25–30". I think SPEC.md requires what the page does. Please confirm.
4. **Records that add up can be reported as not adding up.** A and B have own herds of 10 and longest
   stays of 5, and C has an own herd of 0. A and B swap 10 on 1 January, and A and C swap 10 on
   9 January. A and C are reported, though B could have gone first. With B in A's place on 9 January,
   nothing is reported. Is that acceptable for so few trucks?

These are as you've already settled, and can still mislead with no warning: a herd count that's too low
("Certain"), a longest stay that's a day too short ("No link"), and a stay column headed "Longest stay
(days)", as the Places table has it, which is ignored. The circle search gave up on one of five valid
days of 800 trucks, and on none of 400 or fewer. A same-day round trip gave "Possible, 0–10" for ten
grazed cattle.
