# Reviews

Bugs 1 to 4 below are fixed, and so are questions 1, 3 and 7. README.md gives the other questions as limits.

## 2027-01-08, of 4c5064c

I found three bugs, all in what the page tells her, and none in its lengths, pitches or accounts. Each was seen in the built page, in Chromium. Each case starts from the sample.

### Bugs, worst first

**1. Opening a link hides the loss of everything in Set aside.**
- Input: the saved design has pieces of 2,400 and 950 mm, and the saved list is cut off, as by `localStorage.shelf = '[{"stock":[3000],"test_len'`. Her next visit is by a good link to another design.
- Right: she's told that the designs that she set aside couldn't be read, as she is on a visit with no link. README.md says "You're also told … if the designs that you set aside can't be read."
- Seen: the page says only "This chime is from the link. Yours is set aside." The list now has that one design, and the earlier ones are gone from it. There's no notice, then or after a reload.

**2. Start cutting takes away the warning that these are the sample's figures.**
- Input: the saved design is cut off after `{"stock":[2400,950],"test_len`. Open the page, which shows the notice. Press Start cutting, reload, and print.
- Right: the notice is still on the screen and on paper. README.md says that it stays "until you dismiss it or change the design". She has dismissed nothing and changed no figure, and is about to saw to a test piece that isn't hers.
- Seen: the notice goes at the press, and the printout has the sample's cuts with no warning. After Back to the dials and a reload, the bare sample is her saved design, with "All 6 tubes fit your pipe" and no notice.

**3. A double click on Enter trim or Enter pitch says that the entry wasn't used, though it was.**
- Input: at 1,280 pixels wide, start cutting, and mark F4 sawn. Type a trimmed length of 650, and double-click Enter trim, or press Enter twice.
- Right: one entry and no refusal, as with a double click on Size the rest from this.
- Seen: F4 is 650 mm, and its card says "That wasn't used. A length is in whole millimeters." A measured 354 Hz is likewise taken, under "That wasn't used. A pitch is a number of hertz." It happens whenever the button is still under the pointer for the second click, which depends on the scrolling.

### For the owner to decide

These follow README.md or an earlier closing note, but could hurt her. The first matters most.

1. **Should a tube that was sawn before the press, and isn't measured, be advised by the measurement in use?** With one piece of 6,000 mm and Cut long by at 6, saw F4 and A4 as planned. Measure F4 at 347.62 Hz, and press Size the rest from this. A4's card still says "Trim it to 585 mm", and then "It's right", though an unsawn A4 would now be 589 mm. If she obeys, it's 25¢ sharp and 4 mm too short for good. Nothing on the card says that it goes by the old test piece.
2. **Should a link that's opened in one tab change her other tabs without a word?** With a job open in one tab, I opened a link for another pipe in a second. The first tab then showed the link's plan, with F4 at 710 mm and no message. Her job was safe in Set aside.
3. **Should one bad design make all of Set aside unreadable?** With one good design and one impossible job there, she gets the notice and can bring back neither. The next design that's set aside replaces the list. The old text stays in the browser's storage, where the page can't reach it.
4. **Should a job with 12 pieces be able to take more pipe?** With one piece of 3,201 mm and eleven of 100 mm, saw F4 at 640 mm and scrap it. The tube is thrown away, and the page says that one more piece of 659 mm would do, but has no way to add it. Back to the dials grows a new set, and doesn't finish this one.
5. **Should a cut outlast a browser that's killed?** I killed Chromium three seconds after the second cut. It reopened with "1 of 6 tubes sawn" and no notice, so its plan counted pipe that was gone.
6. **Should a saved design have a checksum?** With 942 Hz changed to 842 in storage, or in a link that has no checksum, F4 is 621 mm in place of 657, with no notice.

### What I tried

- 81 random jobs, with some 2,400 steps through the page's own forms, against a separate model of the lengths, pitches, holes, advice, number of tubes planned and extra piece. They included Undo, reloads, the ends of the test piece's ranges, and the pitch that's played. The one difference was harmless: 779.5005 mm became 779, since a note's pitch is kept to a thousandth of a hertz.
- Double clicks on a job's buttons at three widths and three scroll positions, and a held Enter. None saved more than one press does.
- Odd and huge numbers in the fields, links with impossible jobs, damaged saves, storage that's really full, and two tabs.
- The printout, and widths of 320 and 375 pixels.
- Hard packings of 8 tubes in 12 pieces, and 30 such jobs in Set aside. Each opened in under a second.

I didn't listen by ear, pause the sound, or try a real phone or another browser.

## 2027-01-08, a second look, of 1d74c0d

I looked where the review above didn't, and found one more bug. It was seen in the built page, in Chromium. The code hasn't changed since that review, so its three bugs are still open.

### Bug

**4. The second half of a double click turns a dial that has come under the pointer, and changes her saved design.**
- Input, with a mouse: in a window of 1,280 × 720, set the sample's test pitch to 900 Hz. Open a link to the sample with pieces of 3,000 and 2,000 mm, which sets hers aside. Without scrolling, press Discard, and double-click the middle of Cancel.
- Right: the dialog closes and nothing changes, as with one click. She canceled, and app.tests has the rule that "a double click on any button saves just what one click does".
- Seen: Mood goes from Serene to Radiant. The last three tubes go from 507, 465 and 438 mm to 465, 414 and 380 mm, and are still so after a reload. There's no message, and a dial has no undo.
- Input, by touch: at 390 × 844, set the test pitch to 900 Hz, open a link to the untouched sample, and double-tap Bring back, so that Set aside empties.
- Right: her design comes back as she left it, with 6 tubes.
- Seen: it comes back with 8 tubes, moved up from F4 to G♯4, and is saved so. The copy with 6 has left Set aside. A double click does the same at widths of 375, 390 and 412.

### For the owner to decide

These could be meant, but could hurt her. They're numbered on from the six above, and the first matters most.

7. **Should a figure that's typed but not entered be passed over without a word?** README.md says that a figure is saved "at Enter or on leaving its field", but leaving Measured pitch or Another saves nothing. With one piece of 6,000 mm, saw F4 and enter 345 Hz by mistake. Type 354, and press Size the rest from this, just below. The field still shows 354, but the rest are sized from 345 Hz, as the line above the cards says. A4 is to be sawn at 582 mm in place of 589, which would spoil it. Likewise, with one piece of 1,800 mm and 2400 typed in Another, Start cutting locks a set that was moved up to D6 for lack of pipe.
8. **Should Set aside say enough to tell its designs apart?** Two copies of a job, one with a piece of 2,000 mm added and one sized from F4, both read "Serene, Major pentatonic, 1 of 6 tubes sawn", with "3,900 mm of pipe". Two designs that differ only in size read alike too, and Discard can't be undone. A design with one piece of 700 mm is listed as "6 tubes", though its plan has 3.
9. **Should an old link to her own job say that it's behind?** With three tubes sawn, she opens the link that she copied after the first. The page plans A4 and C5 again, from 1,141 mm of piece A, of which 15 mm is left. The newer job is in Set aside, and she's told only that, as for any link.
10. **Should Discard it be so near Discard on a phone?** At 390 × 844, with the row a little below the middle of the screen, the one opens under the other. A quick double tap is safe, but two taps 0.4 seconds apart discarded a job for good.
11. **Should a swipe that starts on a dial scroll the page?** At 375 pixels wide, one that began on Size turned it from 19 to 17, and saved that.

### What I tried

- 500 random designs, in every scale and mood, against a separate model of moving higher and dropping notes. I compared the lengths, pitches, each piece's total, the verdict, the balance of the ring and the striker's size and place, and found no difference. 62 were moved, 49 lost notes and 226 had no plan.
- Double clicks on the dialogs' buttons, Bring back, Add it, Dismiss and Go to the saw, at up to 13 window sizes. Double taps by emulated touch, a held Enter on Undo and Remove piece, and a drag that's let go outside a dial.
- The browser's Back, with and without its page cache, after a link and after another tab's cut. Storage that's blocked, and a link with 301 entries.
- Live sound, measured for 40 seconds at each of three breezes, with 3 tubes and with 8. It never clipped, and it went on at the same rate in a hidden tab and came back after Back. The number pad and shifted digits ring their tubes.

I didn't listen by ear, or try a real phone or another browser.
