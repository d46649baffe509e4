# Reviews

## 2027-01-08, of 7415077

Three small bugs were found. None gave a wrong pattern, verdict or weight for what had been entered.

### What was tried

The built site was driven in Chromium, by mouse, touch and keyboard, from 360 to 1920 px wide.

- 360 random layouts of bands, checked against separate geometry, with their weights in pennyweights, and a margin a micron either side of the edge. All agreed.
- About 30,000 leftovers of random pieces, mostly collets, with many measurements at their limits. Each could be made, and weighed what was promised. Some 1,300 pieces were added to random offcuts, which were then fitted, saved and opened. None spoiled another or was lost.
- Real PDFs, on A4 and Letter and from a phone's width, which were at true size.
- Two tabs, a frozen tab, Back, a killed browser, full storage, and a damaged saved box.
- Files that were empty, cut short, doubled or nested, odd names, double clicks and held keys.

### Bugs, worst first

**1. *Save the box* can silently save nothing, straight after a rename.**
- Input: with the page scrolled to the top and an offcut called "Strip" on the bench, type "Sterling strip from Mary" in *Name*. Without pressing Enter, click or tap the middle of *Save the box*.
- Right answer: the offcut is renamed and the file downloads, as happens with the name "Short". README.md says that there's no need for Enter.
- What happened: the offcut is renamed and the button drops 19 px, but no file is downloaded and nothing is said, so she may think that she has a backup. *Remove offcut* misses its click in the same way. It was seen at 390, 1280, 1366 and 1920 px.

**2. A number or a name that has been typed is lost on a reload, with no warning.**
- Input: add a ring band, and type 19.5 in *Inside diameter*. With the cursor still in the field, reload the page, or go to another address and come back.
- Right answer: 19.5. README.md says that a number or a name counts once it's typed, and that the box outlasts a reload. Closing the tab does keep a typed number.
- What happened: the band is 17.3 mm again, and that's the size that would be printed. A typed *Name* is lost on a reload too.

**3. A photo file that's refused throws away the photo that she had scaled.**
- Input: choose a photo, scale it, press *Start tracing*, and click two corners. Go back to *Photo*, and choose a damaged .jpg, or a .heic.
- Right answer: the file is refused and nothing else changes, as with a box's file. README.md says that a photo stays with its offcut.
- What happened: the page says "That file isn't a JPEG, PNG or WebP photo.", and the scaled photo is gone. The two corners remain, with nothing under them to go on tracing.

### For the owner to decide

Each of these was seen, and may be what's wanted.

- **Correcting a photo's scale leaves what's already traced at the old scale.** Scale a photo to 50 mm, click three corners of a rectangle, change *Real distance* to 60, and click the fourth. The outline is accepted as 60 × 30 mm with one corner 6 mm astray, where the scrap is 72 × 36. Nothing is said.
- **A button still acts when the number typed just before it is refused.** Type a *Width* of 100 and a *Height* of 200, and click *Use this rectangle*. The height is refused with a notice, and the offcut becomes 100 × 50. *All sawn?* likewise goes ahead with the old size. Undo mends both.
- **Any change in another tab ends Undo,** though *Remove offcut* promises it until she leaves the page. Remove an offcut, rename another in a second tab, and the first is gone for good. If the rename comes while "Keep the old holes?" is open, *Clear them* can't be undone either.
- **A saved box that can't be read is replaced whole by a sample.** With its last five characters cut off, there's a warning, but the page offers no way to get back any offcut, or the damaged text.
- **Pennyweights that are sums drift from their grams.** 24 blank sheets total 511.68 dwt, where their 795.60 g is 511.58. Twelve bands on 80 × 70 × 1 mm leave 12.96 dwt in step 3, and 12.93 dwt on the card after *All sawn?*.
- **"No room found" can be said of an exact fit.** A band 4 mm wide is "Ready to saw" when placed by hand on a 70 × 5.2 mm strip, but neither *Move to…* nor *Fit them for me* finds that place.
- **Offcuts with many sawn collets are slow, and can fill the browser's storage.** With 60 such holes, dragging out a new hole takes about a second for each move. 24 offcuts load in 3 s with 12 each, and in 12 s with 36 each. With 60 each, the page says that it couldn't save, and a reload brings back the box from before.

## 2027-01-08, a second review, of 629e86a

One more bug was found. It gave no wrong pattern, verdict or weight. The code hasn't changed since the review above, so its three bugs still stand.

### What was tried

The built site was driven in Chromium, with touch and tablets emulated, where the review above hadn't looked.

- 850 random collets, bezels and cuffs, read from the template and checked against separate formulas. Every size to file to was right to its last digit. 432 more, at their limits, were all sketched without a fault.
- About 900 leader lines in random layouts, at two zooms. None crossed another piece.
- 51 runs of 150 random clicks, drags, pinches, keys and entries, with keys pressed during drags. None panicked. Undo always led back to the start and Redo to the end, and a reload showed the same.
- Tracing a photo of a known scrap: on a phone, turned by EXIF, at either end of the zoom, and after a mistyped distance was corrected. Each came out at its true size.
- Printing with a menu, a question or a notice open, in dark mode, and with a number still being typed. Plain HTTP, blocked storage, and Back without the browser's cache.
- Fitting on narrow strips, across diagonals, and with 12 collets on an outline of 800 corners, which took 8 s.

### Bugs

**4. Taking hold of a piece can throw it several millimeters from where she put it.**
- Input: open the page afresh on a touch screen of 1024 × 768. Scroll until the top of the bench is 340 px down, so that the foot of step 1 still shows. Drag band B 20 px straight to the right.
- Right answer: *Across* grows and *Down* stays at 51, so the layout is still ready. That's what happens once step 1 is scrolled out of sight.
- What happened: the bench jumps up 30 px under her finger. *Down* becomes 58.45, and the page says "Not ready", since B runs off the metal. Undo mends it.
- With a mouse at that size, first make A's stone a *Cushion*. A click on cuff D that slips by one pixel then moves it 13.7 mm down, onto A and two holes.
- It was also seen at 1100 and 1180 px with the cushion, and at 390 px, where tapping B and then dragging D sideways drops D by 4.7 mm. It wasn't seen at 820 px, or from 1280 px up.

### For the owner to decide

Each of these was seen, and may be what's wanted.

- **On a phone, a narrow strip that's drawn by its four corners becomes a triangle.** At 390 px, on a blank sheet, take *Sawn hole* and tap the corners of a 60 × 4 mm slot, long side first. The fourth tap counts as coming back to the start, so the hole is accepted with three corners, and half of the slot counts as metal. Nothing is said, though the triangle is drawn. Over the opening sample, the same happens to a 60 × 8 mm outline in *Draw offcut*, and with a mouse to a slot 1.8 mm wide.
- **"No room found" can be said where there's plenty, and not only of an exact fit.** Add the usual cuff to a bare 120 × 100 mm sheet, 0.8 mm thick. It's set off the metal, and neither *Fit them for me* nor *Move to…* finds room. At 60 across, 50 down and turned 39° it's "Ready to saw", and at that angle it even fits on 112 × 92 mm. README.md says that the search can miss, but she might buy silver that she doesn't need.
- **Redo doesn't bring back a corner that Undo took from an unfinished outline.** Click three corners and press Undo. Two are left, and Redo is disabled.
