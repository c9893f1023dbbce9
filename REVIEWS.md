# Reviews

## 2027-01-09, at ba87d10

One bug, which needs lengths with fractions of a millimetre. Everything below was seen in the built page, in Chromium.

### What was tried

- 1,050 generated sheets, with hinges, springs, fixed supports, settlement, changes of stiffness, vehicles and lane loads, against a separate solver that uses the force method. The page refused just the 279 that aren't adequately supported. On the rest, each of 12,710 figures, and each total's shares, came back from the loading that its row names. A search of positions and lengths beat none by more than 0.2%.
- 270 verdicts around the tolerance, and picking 133 figures in the examples to read back the loading and the balance.
- Odd names and lines, odd text in the fields, and files that are empty or in other encodings.
- Two tabs, swapping and replacing sheets, undo, full storage, an edit during a long job, a phone, the print layout, and 25 spans with 40 axles in 40 cases.

### Bugs

**1. A support's exact distance can miss that support, and the check gets a wrong verdict with no warning.**

```
spans 3 x 16.6667
supports pin roller roller roller
stiffness 1e6
udl 10
check shear at 33.3334 = 83.3
check total reaction from 16.6667 to 33.3334 = 366.7
check total reaction from 0 to 50.0001 = 500
```

By the typed spans, B is at exactly 16.6667 m, C at 33.3334 m and D at 50.0001 m. A total takes in the supports at its ends, and the page gives the first two right answers if the letters are typed.

| Line | The right answer | What the page gave |
|-|-|-|
| 5 | 0.6wL = 100.0 kN, so "Less onerous" by 16.7% | −83.3 kN, and **"Agrees"** |
| 6 | 2 × 1.1wL = 366.7 kN, so "Agrees" | 183.3 kN, with just B, and "More onerous" |
| 7 | The whole load, 500.0 kN, so "Agrees" | 433.3 kN, without D, and "More onerous" |

Likewise, adding `point 500 at 33.3334` takes the worst shear from 100.0 to 583.3 kN, where `point 500 at C` leaves it alone. And `check reaction at 33.3334` is told "There’s no support there."

README.md says that lengths are rounded to the millimetre, but not that one place can come out as two. Spans that are converted from feet do it too: with `spans 3 x 15.2654`, `check total reaction from 30.5308 to D = 229` gets 61.1 kN.

### For the owner to decide

README.md allows each of these, or is silent on it. The simple span is `spans 10`, `supports pin roller` and `stiffness 1e5`.

1. **A mistyped combination with a load under it lets an unfactored figure agree.** The simple span has `case Dead`, `udl 10`, `case ULS: 1.35 Dead` and `point 20 at 5`. `check sagging = 125` agrees, with no warning, where the intended figure is 218.75. Should a heading be refused if it looks like a sum of earlier cases?
2. **`lanes 2` is read as a lane load of 2 kN/m.** Someone who writes `lane 27` and then `lanes 2` for two lanes gets 29 kN/m, and not 54. On the simple span that's 362.5 kN·m for 675. Should that plural be refused?
3. **A vehicle that's added in only with a small factor drops out of "All cases".** The simple span has `case Dead`, `udl 10`, `vehicle V`, `axles 100` and `case Fatigue = 0.3 V`. `check sagging = 125` agrees, though V gives 250. The sheet does say that V is left out.
4. **A case that only factors a vehicle still counts, on a weightless beam.** `spans 10 3` on `supports pin roller free` has the same Dead and V, `case Impact = 1.2 V` and `case SLS = Dead + Impact`. The correct `check least reaction at A = 9.5` is "Less onerous", against −36.0 kN under Impact. With a lane load in it, Impact would be left out.
5. **Long jobs show no progress, and `stiffness` lines have no limit.** Ten 30 m spans with 20 stiffnesses each, as for haunches, took 39 s with six axles and a lane load in four combinations. 25 spans with 40 axles and a lane load, in 40 cases, took 152 s. An edit doesn't have to wait for them.
6. **A peak of shear at the end of an upward `udl`, as for prestress, can fall between steps.** `spans 20` on `supports pin roller` has `axles 600` in a case with `udl -60 from 0 to 7.25` and `udl 60 from 7.25 to 20`. With `step 0.5`, the greatest positive shear is given as 697.7 kN, where it's 705.2. That's 1.1% low, which is half of the usual tolerance. Should axles stop at a `udl`'s ends too?

## 2027-01-09, second review, at 53bb972

Two new bugs, both on long sheets, and neither gives a wrong figure. The first review's bug is still there. Everything below was seen in the built page, in headless Chromium.

### What was tried

- Printing to PDF on A4: in dark mode, with a lane load, with long names, and with up to 763 lines. A sheet with 753 checks took 8 s to work out.
- 659 awkward beams, each with its mirror image. They had overhangs and spans down to 0.1 m, hinges close to supports, very stiff springs, settlement, a vehicle and often a lane load. All 14,496 pairs of figures matched in size, to within 0.3% plus 0.1. Twenty beams were refused for rounding, six of them only one way round, and each of those had joints just 0.1 m apart.
- 8,500 random clicks, entries and edits, with edits made while driving or before the results had caught up. Nothing panicked, and each of 746 picked checks showed the loading that its row names.
- Whether a pointer reaches each peak, on nine beams at two widths. Every label does. Five small peaks' dots were under another peak.
- Three tabs, closing one, going back to the page, downloads with odd titles, the table's filters across an edit, odd line breaks, and the links to mistakes.

### Bugs

**1. A sheet of more than 300 lines prints blank pages in place of its statements.**

Type these four lines, add 297 lines of `# note`, and print.

```
spans 10
supports pin roller
stiffness 1e5
udl 10
```

The printed sheet should end with the statements, as it does with one line fewer. They're the paper's only record of the stiffness, the springs' rates and the factors in each combination, so without them nobody can repeat the check. README.md sets no limit on lines.

The page printed the heading "Statements", none of the 301 lines, and then blank pages. Nothing warns of it, and that section isn't shown on screen.

A real check can be that long. Ten 30 m spans with sagging, hogging and shear quoted at each tenth point come to 307 lines. That printed 19 pages, of which the last six were blank.

**2. A mistake's link can scroll the editor away from the mistake.** This one is small.

Type the same four lines, then `udll 5`, and then 55 lines of `# note`. Reload in a window of 1400 × 800, and click **Line 5** on the sheet.

Line 5 should be in view, since the link is there to lead to it. It was in view before the click. The editor then jumped to lines 27 to 61, with the caret out of sight on line 5, until a key was typed. At a phone's width it also opened at the end of the sheet.

### For the owner to decide

1. **A download that saves nothing still counts as saved, so the sheet can then be lost with no question.** Type a sheet, press Download with the browser set to refuse it, and pick an example. "Replace your statements?" isn't asked, the sheet is gone from the browser's storage, and undo doesn't bring it back. Cancelling a "Save as" box is likely to do the same, though that wasn't tried. A title of 252 characters also gave no file. Should a downloaded sheet be asked about too, or go in **Other sheets**?
2. **A `#` in a name starts a comment, which can drop a combination in silence.** The first review's simple span has `case Dead`, `udl 10`, `case ULS #1 = 1.35 Dead` and `point 20 at 5`. `check sagging = 125` agrees, where the intended figure is 218.75. That's the harm in that review's first question, by another road. Likewise, `title Girder #2` heads the sheet "Girder", and downloads it as Girder.txt. The help does say that `#` starts a comment. Should it do so only when a space follows?
