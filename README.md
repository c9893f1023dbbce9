# Bridge Beam Check Sheet

This page gives an independent checker a quick second opinion on a bridge designer's figures. You type a continuous beam, its loads and a vehicle as short statements, and it draws a calculation sheet, with diagrams of shear, bending and deflection. It finds the worst place for the traffic, and tells you how far each of the designer's figures is from its own. It all runs in the browser, with no server.

## Check a figure

Run this in the project's folder, and open http://127.0.0.1:8080 in Chromium, which is the only browser that it has been tried in.

    stet run --watch

The page opens on an example. Replace the statements on the left with these. The last line quotes the designer's figure for the hogging moment over the first pier, since the ends of the spans are lettered A, B, C and D.

```
spans 18 26 18
supports pin roller roller roller
stiffness E 34 I 0.21

case Dead
  udl 32

vehicle Lorry
  axles 60 110 110 160
  spacing 3.2 1.4 4.5

case ULS = 1.35 Dead + 1.5 Lorry

check hogging at B under ULS = 3650
```

The sheet finds −3677.6 kN·m, so the designer's figure differs by −0.75%, and its verdict is "Agrees". The row names the loading that caused it, which is "ULS, front at 33.5 m, going right", and clicking the figure puts the lorry there. The title block says "1 of 1 figure within 2%". A note says that "All cases" leaves out Lorry by itself, since ULS adds it in.

The **How to write it** button lists every statement, including hinges, springs, settlement and lane loads. The **Examples** menu has six sheets to start from.

## What's proved, and what's only tested

The page is written in Stet, whose compiler proves claims about the code. Stet's pages are experimental. The proofs start from the beam, loads and checks as they were read, and cover what's done with the solver's answers. In short, these are proved:

- No reactions reach the sheet unless they balance the loads. That's checked on every call of the solver.
- A beam that could move without bending or straining a support gets no results.
- Each extreme names one loading, and solving that loading afresh gives the identical value.
- A quoted figure's difference and verdict follow the rules below, and the title block's tally is a pass only if every `check` line agrees.

These are only tested:

- **That the figures are right.** The solver, and the search along the beam for each peak, are compared with textbook formulas, and on generated beams with a separate solver that uses Macaulay's method.
- **That no loading is worse than those which were tried.** A worse position can lie between two of a vehicle's steps.
- **Reading the statements.** That includes what each word measures, and the factors in a combination.
- **The page itself.** That's its digits, words, tables, drawings, fields and buttons, and keeping the statements in several tabs. Tests read the tables and drawings back against figures that were worked out separately. No proof says that the page can't panic.

## The rules

A rule here is proved only where it says so.

### Describing the beam

**Units are kN and m,** with mm for deflection and settlement, and GPa for E. Any other unit is refused, and so is a comma inside a number.

**Places are whole millimetres, and a support gets the same answers by its letter or its distance.** A letter's place is the exact sum of the typed spans, rounded once. Typing that sum, or the distance that the sheet shows, means that place in any statement or field. So `spans 3 x 16.6667` puts C at 33.333 m, and its spans are drawn as 16.667, 16.666 and 16.667 m. Adding up rounded spans can miss it, as 33.334 does. A vehicle's spacings are each rounded by themselves. This is tested on generated spans with up to 24 decimals, most of which end on or very near half a millimetre.

**A beam that isn't adequately supported gets an explanation and no results.** Rollers alone aren't adequate, since the beam could slide. A spring stands for a rubber bearing, which holds it. Every support can hold down, and uplift shows as a negative reaction.
- It's proved that a beam which is accepted can't move up or down without bending or straining a support, and has a pin, a spring or a fixed support. Any other gets a reason in place of results, and that's sliding only if it has nothing but rollers.
- That a beam which is called a mechanism really can move is only tested, on 1,944 arrangements of supports and hinges.

### Loading it

**A case has at most one vehicle,** so one position describes it. It crosses in both directions. Nothing but a lane load is patterned, and no design code's load models or factors are built in.

**`lane 27` is a load of 27 kN/m that stands only where it makes a figure worse,** under the vehicle too.
- A case's lane loads add up, with their factors, and share one set of lengths. Those can be parts of spans, and end on whole millimetres.
- A length that makes no difference stays unloaded, so `lane 0` always gives "no lane load". A distant length is still loaded, and named, until its effect is lost in rounding.
- It's a mistake if it says where it goes, is under a `vehicle` heading, or is below zero. Each term of a sum is judged by itself, so `2 Lane + -1 Lane` is refused.

**Names that would look alike are the same name,** whatever their capitals, runs of spaces or invisible characters. Letters from different alphabets aren't matched up, and no case can be called "All cases". It's proved that no two cases share a name, and that a case's tab shows that case. Which names count as the same is only tested.

### Putting mistakes right

**A mistake takes the results away,** unless it's in a `check` line. Misspelling the word `check` takes them away too. While new results are being worked out, the old ones stay, and fade if that takes long.

**An empty case is a mistake,** even in a saved sheet. That's one with no load line that adds up nothing, such as `case ULS 2 Dead`. A load of zero counts. A case isn't called empty as well if its own lines have a mistake, and a line under it that starts with an unknown word is taken as its own. It's proved that a sheet is worked out only if every case has a load, a lane load or a vehicle. Which line is blamed is only tested.

**A term that could be read in two ways is refused.** That's `1.5 X Wind` where a case is called X Wind, and any factor with an exponent, as in `1E+1L`. `1.5 * X Wind` and `1 E + 1 L` are clear.

**Three slips are mistakes,** since the page can't know what was meant. Each gets advice, and is its line's only mistake. [Other slips still pass](#what-can-mislead).
- One is a `case` heading with no `=` that ends with an earlier case's or vehicle's name, and has a colon or a number with a decimal point anywhere before that name, as in `case ULS: 1.35 Dead`. `2.` and `.9` are such numbers. A name isn't matched as the end of a longer word, such as `Undead` or `G2Dead`, but it is after a bare number, a hyphen or any other sign.
- Another is a `title`, `case` or `vehicle` line whose comment starts with `#` straight before a letter or digit, as in `case ULS #1`.
- The third is `lanes`, which could give a count or a load. Every other keyword does in the singular or the plural.

### Reading the extremes

**Each extreme names exactly one case, vehicle position and set of lengths that reproduces it.** In a tie, the earlier case and the position that was tried first are named. With a lane load, positions tie if they differ by under a millionth of its effect. A vehicle that makes nothing worse is named as off the beam.
- It's proved that an extreme names one case, with a position if that case has a vehicle, and lengths if it has a lane load. Solving them afresh gives the identical value at the identical section. A vehicle is called off the beam just when no axle is on it.
- It's proved that this section lies in the length that was asked about, and that the value is the solver's for that section, support or total.
- It's only tested that the length is always on the beam, with a support if a reaction is wanted, and that the printed digits are exact enough to reproduce the value.

**An extreme is the worst of the vehicle positions that were tried.** A step is the furthest that a vehicle moves, even one that's typed. Each axle takes at least 40 steps from one support or hinge to the next, so that a short span's peak isn't stepped over.
- It's proved that each axle is tried on, and 1 mm to each side of, every support, hinge, point load and quoted section, going each way.
- It's proved that no position which was tried, in any case in the tab, reads worse by more than 0.00001. That's for values up to 10⁹, and with any lane load left off. Values over about 9 × 10¹² all tie.
- The steps in between are only tested. On 25 generated beams at the usual step, no random position beat an extreme by more than 0.1% of that beam's biggest value of the same kind. On 30 with long steps, none did by more than 0.5% of its own span's. Those aren't limits, and [one peak has been missed by more](#what-can-mislead).

**With a lane load, the section, the position and the lengths are the worst together.** Each sign has its own lengths, which come from the section's influence line. The envelope has the worst lengths for each of its sections.
- It's proved that an extreme is at least as bad as the lengths found for its own section give, with the vehicle where it says. That's for any lane load but zero.
- That those really are the worst lengths is only tested. On generated beams, Macaulay's method finds no end that's a millimetre out, and no choice of 0.25 m strips that beats an extreme. The envelope is tested too, and so is leaving a length beyond a hinge unloaded.
- That all three are the worst together is only tested. On 25 generated beams, no random choice beat an extreme by more than 0.1% of that beam's biggest value of the same kind. With no vehicle, none did by 0.001%.

**"All cases" leaves out traffic by itself once any case adds it in,** whatever the factor, since alone it's on a weightless beam. Traffic is a vehicle, or a case that has a lane load and nothing else but perhaps a vehicle. Traffic that no case adds in still counts, and so does every other `case`.
- That goes for its envelope, peaks and extremes, and for any check with no `under`. The sheet names what's left out below the diagrams, in every tab and in print. Each keeps its own tab, and `under` can name it.
- It's proved that the cases which are left out of its extremes are just those that the sheet is given to name, and that some case always counts. A case is left out only if another adds it in, and it's a vehicle or has no standing loads. That the envelope leaves out the same cases is only tested.

**Support reactions balance the applied loads.** Forces have to agree to within 0.001 kN plus a millionth of the total load, and moments to within that times the beam's length. The sheet states this, and shows the sums.
- This is checked on every call of the solver. It's proved that no reactions get out without passing, and that the sheet is given the sums that passed.
- It's proved that the check counts the case's own loads, each axle that's on the beam, and any lane load on its lengths, once each and at its place. Those lengths never overlap. There's one reaction for each support and no others, and only a fixed support has a moment. Working out the force and moment of each load and reaction is only tested.
- If any loading that's tried fails the check, even for just one `check` line, the sheet says so and has no results. It does the same if rounding would leave fewer than about four true digits. Both happen when stiffnesses differ by many orders of magnitude. These refusals are only tested, and so is that ordinary beams pass.

**Every support's reaction is listed just under the sketch,** by letter, for the loading that's drawn. One is also drawn under its support if it fits there whole, and clear of its neighbours. This is tested on generated beams, at widths from 280 to 2,400 pixels and in print.

### Checking the designer's figures

**Each `check` line gets its difference in the margin, and a verdict on the sheet.** It's proved that on a sheet with results, each is either compared or listed as a mistake. It's compared once, with the extreme that it asks for, in results that were worked out from the same statements. These five rules are proved too, except for how the page shows them.

1. **The difference** is the designer's figure less the sheet's unrounded value, as a percentage of that value, to two decimal places. The proof covers differences up to 10⁹%. There's no percentage of a value under 0.005, which gets "ours is 0". A figure other than zero agrees just when it has a percentage, and that's within the tolerance.
2. **A figure's sign is ignored,** except for a reaction, since designers' conventions differ. `sagging`, `hogging`, `sag` and `lift` check the direction. Where even the worst value goes the other way from one of those, by 0.005 or more, any figure but zero is "More onerous". The row and the margin then have words such as "never hogs here" in place of a percentage, and the row still gives the value, case and position.
3. **A quoted zero,** which is any figure under 0.005, agrees just when the sheet's value is shown as zero or goes the other way from the word. It then has no percentage. Shown as zero means under 0.05, or 0.005 for a deflection. No tolerance changes that, not even 100%.
4. **A figure that doesn't agree is "More onerous"** just when it asks more of the bridge than the sheet's does, by going further the way that the word says. So for a least reaction, it has to cover the most uplift that was found. So does a reaction at a support that only ever holds the beam down, where even the greatest is uplift. Its difference is still from the greatest.
5. **`check reaction` also gives any uplift.** That's the least reaction of the same supports and cases, just when it's −0.05 kN or less, and so is shown below zero. It's an extreme, so its loading reproduces it.

The row gives that uplift with its support and loading, in print too. It changes no difference, verdict or tally.

**`check total reaction from B to C = 260` checks what several supports carry together.** It adds up the upward forces at the supports in that length, with those at its ends, or in the whole beam if no length is given. Springs count, a fixing moment adds nothing, and a length with no support is a mistake in that line.
- `total reaction` and `least total reaction` are judged as `reaction` and `least reaction` are, and get no rows in the table of extremes. The first gives any uplift of the total, as in "at A to B", or "at B" if it has just one support. That uplift has no shares in the row, but picking it lists its reactions in the balance table.
- A total is of the one loading that's worst for the total itself, so it can be less than the sum of each support's greatest reaction. The row gives each support's share in the loading that it names, even where several tie, as they do for the whole beam. Shares are rounded only to be shown, so their digits may not add up to the total's. One below zero isn't called uplift.
- Only the supports in its length matter, and not where that ends. It adds no stops to a crossing, so it changes no other figure. Picking it reads the diagrams at its first support.
- It's proved that a total has one share for each support in its length, from left to right, and no others. Each is that support's reaction in the named loading, and the total is their unrounded sum. A total of one support gets the same value, difference, verdict and uplift as that support's own reaction.
- The length is first cut back to its first and last supports, which is proved to gain and lose none. That this step is given the beam's own supports is only tested.
- What's proved above of extremes and of uplift holds for a total. That no other loading is worse is only tested, by Macaulay's method on generated beams. No choice of 0.25 m strips beat a total, and no random position did by more than 0.1% of its biggest value.

**The title block counts every `check` line, and shows a pass only if each one agrees.** A line with a mistake is "not checked", as in "1 of 3 figures within 2%, 2 not checked". The tally then has a red cross, unless a figure disagrees. If one does, it has the colour and sign of the worst verdict, as usual.
- It's proved that a sheet has a tally just when it has results and a `check` line, and that the tally has as many figures as there are such lines. Those that weren't compared are its "not checked", and it's a pass just when all of them agree.
- Its words, tick and colour are only tested, and so is which lines start with `check`.

### Trying a loading by hand

**Click a peak, a difference, an uplift or a figure in a table** to put the vehicle and the lane load where they caused it. It's proved that picking a peak, a quoted figure or its uplift selects the loading that it names. So does opening that case's tab, facing the vehicle the right way, and entering its position and the lengths.

**You can drag the vehicle, type its position, turn it round or drive it across.** Point at a diagram, or type a section, to read it there.

**The field for a lane load's lengths** takes them as they're printed, with or without "lane on" and "m", and in any order. Empty means none, and so does "no lane load". Lengths that touch are joined. Those that overlap, don't run from left to right or leave the beam are refused, and the drawing stays as it was. It's proved that the lengths which are shown are on the beam, and that typed ones are either refused or loaded just as given. An extreme's own are never refused.

**What's set by hand goes with you to another tab,** if that case has a vehicle or a lane load to take it. Whatever wasn't set is then off the beam. "All cases" goes back to its opening peak if what you moved is traffic that it leaves out. So does any tab if an edit shortens the beam past the lengths.

### Keeping and printing a sheet

**The browser keeps the statements** that were last edited, in whichever tab, and opens on them. A sheet that they displace from another tab, open or closed, goes in an **Other sheets** menu, unless it's blank or an example, or that tab has it in a file. Picking it there swaps it with the one that's open. To be rid of one, pick it and clear it.

**A sheet can be downloaded, and opened again.** The largest file that opens has 200,000 bytes. A larger one, or one that isn't text, gets "That isn’t a text file of statements.", and the statements stay as they were.

**A printout ends with every line of the statements, and has no blank page.** This is tested in real PDFs of up to 10,001 lines.

## Limits

### Size and speed

A sheet can have 25 spans and 40 cases. A case can have 200 loads, not counting lane loads, and a vehicle 40 axles. A crossing can have 20,000 steps, not counting the extra stops. Joints are at least 0.1 m apart. There's no limit on `stiffness` lines.

Long jobs show no progress, but an edit doesn't have to wait for them. These times have been measured:

| Sheet | Time |
|-|-|
| The first example, or the one with a lane load | About 0.25 s, or 0.3 s |
| 25 spans with a lane load alone | Half a second |
| 25 spans with 20 axles, in three cases | About 3 s |
| That, with 200 point loads | Over seven times the work |
| That, with a lane load instead | Typically a third more, and at most 2.4 times as long |
| 26 totals on those 25 spans, or all 325 that they can have | Under a tenth more, or about double |
| 753 checks | 8 s |
| Ten spans with 20 stiffnesses each, six axles and a lane load in four combinations | 39 s |
| 25 spans with 40 axles and a lane load, in 40 cases | 152 s |

### What can mislead

- **Other slips pass with no warning,** if the case has a load below it. The heading is then just a name, and the case has only those loads. That's so with no colon and no decimal point (`case ULS 2 Dead`, `case ULS 1,35 Dead`, `case SLS Dead`), with anything after the name (`case ULS: Dead x 1.35`), and with a name that's misspelt, joined to an x or not yet given (`case ULS: 1.35 Daed`, `case ULS 1.35xDead`). A comment with a space still hides a sum (`case ULS # 1 = 1.35 Dead`), and on other lines any `#` hides what follows (`udl 10 #on span 2`). A vehicle's name is never taken for a sum, and `lane 2` is always 2 kN/m.
- **A vehicle that's added in only with a small factor still drops out of "All cases".** With `case Fatigue = 0.3 V`, a check with no `under` never sees V in full. The sheet does say that V is left out.
- **A case that only factors a vehicle still counts, on a weightless beam.** So `case Impact = 1.2 V` can give an uplift that no real combination has, even once another case adds it in. Name the case with `under`.
- **Axles don't stop at the ends of a `udl`,** so a peak of shear at the end of an upward one, as for prestress, can fall between steps. One has been missed by 1.1%, with `step 0.5` on a 20 m span. A shorter step comes closer.

Whether any of the last three should change is an open question for the owner.

### Rough edges

- **A download that saves nothing still counts as saved,** as when the browser refuses it. Picking an example or opening a file then replaces the sheet with no question, and undo doesn't bring it back. A title of 252 characters has also given no file. Whether to ask first is an open question too.
- **A beam whose joints are just 0.1 m apart can be refused for rounding,** even where its mirror image isn't. That happened to 20 of 659 awkward beams.
- **A mistake's link can scroll the editor to the end of a long sheet.** The caret is on the right line, and typing brings it into view. On a phone, the editor has also opened at the end.
- **A drawing can be crowded.** A small peak's dot can be under another's, and the letters of supports that are close together can overlap. The tables have them all.

## The code

    stet test           # the page's tests need Chromium
    stet test --scripts # also prints sheets to PDF, and reads them back
    stet prove
    stet release        # writes the site to site/dist

The statements pass through the folders of site/src in this order.

| In site/src | What's there |
|-|-|
| language/ | Reads the statements, and points at their mistakes. Start at script.stet, which calls a reader for each part. keywords.stet lists the statements, and slips.stet has the three slips |
| engine/ | The beam, its stability, the solver and the search for extremes, with most of the claims. Start at report.stet. frame.stet solves a loading, study.stet takes a case through its vehicle's positions, and quotes.stet judges the designer's figures |
| sheet/ | Plain functions that pair a script with its results, and choose, lay out and word what's shown. Start at worked.stet |
| source.stet, work.stet, viewing.stet | The page's state: what's typed, what's worked out from it, and what's picked |
| app.stet, views/ | The markup, whose styles are in site/styles |

A lane load isn't part of a crossing, and engine/lane_study.stet adds it to one. harms.stet charts the most that it can do at each section, scout.stet adds that to each position to find the worst, and lane_peak.stet solves that one loading in full.

A module's tests are beside it, and the page's are at the top of site/src, filed by subject. Their helpers are in visiting.tests and sheets.tests for the page, and in language/reading.tests, engine/samples.tests, engine/asking.tests and sheet/working.tests. The separate solver is engine/macaulay.tests. It and the claims' spec functions are kept apart from the code that they check, however alike they look, so that one slip can't get into both.

The page uses Stet's look, panes, code field, data table, tabs, menus, dialogs, toasts, tooltips, file button and icons. It leaves out extra/zoomable, because the four drawings have to stay lined up and a drag already moves the vehicle. It leaves out widgets/shortcuts, because the keyboard is nearly always in the editor and there are few commands. The printed statements are a plain list, because extra/code_view draws none of a text of over 300 lines while it's hidden, and so prints blank pages.
