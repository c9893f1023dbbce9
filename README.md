# Bridge Beam Check Sheet

A quick second opinion on a bridge designer's figures. Type a continuous beam, its loads and a vehicle, and the page draws a calculation sheet: a sketch, diagrams of shear, bending and deflection, and the worst position of the vehicle for each. It all runs in the browser.

```
spans 18 26 18
supports pin roller roller roller
stiffness E 34 I 0.21

case Dead
  udl 32

vehicle Lorry
  axles 60 110 110 160
  spacing 3.2 1.4 4.5

case ULS = 1.35 Dead + 1.5 Lorry

check hogging at B under ULS = 3650
```

- A `check` line gets its percentage difference in the margin, and a verdict on the sheet.
- Click a peak, a difference or a figure in a table to put the vehicle where it caused it.
- Drag the vehicle, type its position, turn it round or drive it across. Point at a diagram to read it.
- **How to write it** lists every statement, including hinges, springs and settlement. There are five examples, and a sheet can be downloaded, opened or printed.

It's written in Stet, whose pages are experimental. It has been tried only in Chromium.

    stet run --watch    # serves it at http://127.0.0.1:8080
    stet test           # the page's tests need Chromium
    stet prove
    stet release        # writes the site to site/dist

## The rules that it keeps

The proofs are about calls that return. None of them says that the page can't panic.

**Support reactions balance the applied loads.** Forces have to agree to within 0.001 kN plus a millionth of the total load, and moments to within that times the beam's length. The sheet states this, and shows the sums.
- This is checked on every call of the solver. It's proved that no reactions get out without passing, against the loads that the solver was given.
- If any position in a crossing fails, the sheet says so and has no results. That happens when stiffnesses differ by many orders of magnitude.
- That ordinary beams do pass is only tested, and so is each load's force and moment.

**A beam that isn't adequately supported gets an explanation and no results.**
- It's proved that a beam which is passed as supported can't move up or down without bending a member or straining a support, and has a pin, a spring or a fixed support to hold it lengthways. It's also proved that any other beam gets a reason in place of results.
- That a beam is refused only when it really can move is tested, against a matrix's rank for 1,944 arrangements of supports and hinges. The explanation's words and picture are tested too.

**Each reported extreme names exactly one load case and vehicle position that reproduces it.**
- It's proved that an extreme names one case, with a position just if that case has a vehicle, and that solving them afresh gives the identical value at the identical section.
- It's proved that no position which was tried, in any case in the tab, reads worse. Values are ranked in whole millionths, up to about 9 × 10¹².
- It's proved that picking a peak selects the case and position that it names. That the page then draws them is tested.
- Choosing the positions to try is only tested. On 25 generated beams at the usual step, no random position beat an extreme by more than 0.1% of that beam's biggest value of the same kind.

**The rest is only tested.** The solver, and the search along the beam for each peak, are compared with textbook formulas, and with a separate solver that uses Macaulay's method on generated beams. Tests also cover reading the statements, keeping case names distinct, and the percentages. Page tests read the tables and drawings back against figures that were worked out separately.

## What the brief left open

- **All cases means all.** A vehicle is a case by itself, so it can give the least reaction there, with no dead load to hold the beam down. Write `under ULS` to check one case.
- **A case has at most one vehicle,** so one position describes it. It crosses in both directions. Nothing is patterned automatically, and no design code's load models or factors are built in.
- **If extremes tie,** the earlier case and the position that was tried first are named. If the vehicle makes nothing worse, it's named as off the beam.
- **Rollers alone aren't adequate,** since the beam could slide. A spring stands for a rubber bearing, which holds it. Every support can hold down, and uplift shows as a negative reaction.
- **The difference** is the designer's figure less the sheet's, as a percentage of the sheet's. The word says which way a figure goes, so its sign is ignored, except for a reaction. There's no percentage of zero.
- **A mistake takes the results away,** unless it's in a `check` line. While new results are being worked out, the old ones stay, and fade if that takes long.
- **Units are kN and m,** with mm for deflection and settlement, and GPa for E. Any other unit is refused, and so is a comma inside a number. Lengths are rounded to the millimetre.
- **Limits:** 25 spans, 40 cases, 200 loads in a case, 40 axles and 20,000 steps in a crossing. Joints are at least 0.1 m apart. The first example takes about a quarter of a second to work out, and 25 spans with a 20-axle vehicle in three cases take about three seconds.
- **The browser keeps the statements** that were last edited, in whichever tab.

## The code

| In site/src | What's there |
|-|-|
| engine/ | The beam, its stability, the solver and the search for extremes. The three rules' claims are here |
| language/ | Reads statements, and points at their mistakes |
| sheet/ | Plain functions that choose, lay out and word what's shown |
| source.stet, work.stet, viewing.stet | The page's state: what's typed, what's worked out from it, and what's picked |
| views/ | The markup, whose styles are in site/styles |

The page uses Stet's look, panes, code field, data table, tabs, menus, dialogs, toasts, tooltips, file button and icons. It leaves out extra/zoomable, because the four drawings have to stay lined up and a drag already moves the vehicle. It leaves out widgets/shortcuts, because the keyboard is nearly always in the editor and there are few commands.
