# Bridge Beam Check Sheet

A quick second opinion on a bridge designer's figures. Type a continuous beam, its loads and a vehicle, and the page draws a calculation sheet: a sketch, diagrams of shear, bending and deflection, and the worst position of the vehicle, and of any lane load, for each. It all runs in the browser.

```
spans 18 26 18
supports pin roller roller roller
stiffness E 34 I 0.21

case Dead
  udl 32

vehicle Lorry
  axles 60 110 110 160
  spacing 3.2 1.4 4.5

case ULS = 1.35 Dead + 1.5 Lorry

check hogging at B under ULS = 3650
```

- A `check` line gets its percentage difference in the margin, and a verdict on the sheet.
- `check total reaction from B to C = 260` checks what several supports carry together, and gives each one's share.
- A `lane` line is a uniform load that stands only where it makes each figure worse.
- Click a peak, a difference or a figure in a table to put the vehicle and the lane load where they caused it.
- Drag the vehicle, type its position, turn it round or drive it across, or type the lane load's lengths. Point at a diagram, or type a section, to read it.
- **How to write it** lists every statement, including hinges, springs and settlement. There are six examples, and a sheet can be downloaded, opened or printed.

It's written in Stet, whose pages are experimental. It has been tried only in Chromium.

    stet run --watch    # serves it at http://127.0.0.1:8080
    stet test           # the page's tests need Chromium
    stet test --scripts # also prints sheets to PDF, and reads them back
    stet prove
    stet release        # writes the site to site/dist

## The rules that it keeps

Each rule says which part of it is proved. These gaps apply to them all:

- **That the figures are right is only tested.** The proofs cover what's done with the solver's answers, and not the answers themselves. The solver, and the search along the beam for each peak, are compared with textbook formulas, and on generated beams with a separate solver that uses Macaulay's method.
- **Reading the statements is only tested.** That includes what each word measures, and the factors in a combination. The proofs start from the beam, loads and checks as they were read.
- **The page itself is only tested:** its digits, words, tables, drawings, fields and buttons, and keeping the statements when several tabs are open. Tests read the tables and drawings back against figures that were worked out separately. No proof says that the page can't panic.

**Support reactions balance the applied loads.** Forces have to agree to within 0.001 kN plus a millionth of the total load, and moments to within that times the beam's length. The sheet states this, and shows the sums.
- This is checked on every call of the solver. It's proved that no reactions get out without passing, and that the sheet is given the sums that passed.
- It's proved that the check counts the case's own loads, each axle that's on the beam, and any lane load on its lengths, once each and at its place. Those lengths never overlap.
- It's proved that there's one reaction for each support and no others, and that only a fixed support has a moment.
- If any loading that's tried fails the check, even for just one `check` line, the sheet says so and has no results. It does the same if rounding would leave fewer than about four true digits. Both happen when stiffnesses differ by many orders of magnitude. These refusals are only tested, and so is that ordinary beams pass.
- Working out the force and moment of each load and reaction is only tested.

**A beam that isn't adequately supported gets an explanation and no results.**
- It's proved that a beam which is accepted can't move up or down without bending or straining a support, and has a pin, a spring or a fixed support to hold it lengthways. Any other beam gets a reason in place of results.
- It's proved that a beam is refused for sliding only if it has nothing but rollers.
- That a beam which is called a mechanism really can move is only tested, on 1,944 arrangements of supports and hinges.

**Each reported extreme names exactly one load case, vehicle position and set of lengths that reproduces it.**
- It's proved that an extreme names one case, with a position if that case has a vehicle, and lengths if it has a lane load. Solving them afresh gives the identical value at the identical section.
- It's proved that this section lies in the length that was asked about, and that the value is the solver's for that section, support or total. That the length is always on the beam, and has a support if a reaction is wanted, is only tested.
- It's proved that no two cases share a name, and that a case's tab shows that case. Which names count as the same is only tested.
- It's proved that picking a peak, a quoted figure or its uplift selects the loading that it names. So does opening that case's tab, facing the vehicle the right way, and entering its position and the lengths.
- It's proved that a vehicle is called off the beam just when no axle is on it.
- It's proved that the lengths which are shown are on the beam, and that typed ones are either refused or loaded just as given. An extreme's own are never refused.
- That the printed digits are exact enough to reproduce the value is only tested, on generated beams.

**An extreme is the worst of the vehicle positions that were tried.** A worse one can lie between two steps.
- It's proved that each axle is tried on, and 1 mm to each side of, every support, hinge, point load and quoted section, going each way.
- It's proved that no position which was tried, in any case in the tab, reads worse by more than 0.00001. That's for values up to 10⁹, and with any lane load left off. Values over about 9 × 10¹² all tie.
- The steps in between are only tested. On 25 generated beams at the usual step, no random position beat an extreme by more than 0.1% of that beam's biggest value of the same kind. On 30 with long steps, none did by more than 0.5% of its own span's. Those aren't limits: a peak of shear at the end of an upward `udl` has been missed by 1.1%, with a long step.

**No other lengths of a lane load make a figure worse at its section.** Most of this is only tested.
- The sheet finds the lengths from a section's influence line. It's proved that an extreme is at least as bad as the lengths found for its own section give, with the vehicle where it says. That's for any lane load but zero.
- That those really are the worst lengths is only tested. On generated beams, Macaulay's method finds no end that's a millimetre out, and no choice of 0.25 m strips that beats an extreme. The envelope is tested too, and so is leaving a length beyond a hinge unloaded.
- That the section, the position and the lengths are the worst together is only tested. On 25 generated beams, no random choice beat an extreme by more than 0.1% of that beam's biggest value of the same kind. With no vehicle, none did by 0.001%.

**"All cases" leaves out nothing but the traffic that it says it does.**
- It's proved that the cases which are left out of its extremes are just those that the sheet is given to name, and that some case always counts.
- It's proved that a case is left out only if another adds it in, and it's a vehicle or has no standing loads. That doesn't mean that the other case is as severe, since its factor may be small.
- That the envelope leaves out the same cases is only tested.

**A sheet with an empty case never gives a verdict.**
- It's proved that a sheet is worked out only if every case has a load, a lane load or a vehicle. Which line is blamed is only tested.

**Each quoted figure gets its difference and a verdict.** All of these are proved:
- On a sheet with results, each `check` line is either compared or listed as a mistake. It's compared once, with the extreme that it asks for, in results that were worked out from the same statements.
- The difference is the percentage that's defined below, to two decimal places, for differences up to 10⁹%. A figure other than zero agrees just when it has a percentage, and that's within the tolerance.
- Whatever the tolerance, a quoted zero agrees just when the sheet's value is under 0.05, or 0.005 for a deflection, or goes the other way from the word.
- A figure that doesn't agree is "More onerous" just when it asks more of the bridge than the sheet's does. For a least reaction, or a support that only ever holds the beam down, it has to cover the most uplift that was found.
- `check reaction` is also given the least reaction of the same supports and cases, just when that's −0.05 kN or less. `check total reaction` is given their least total in the same way. That uplift is an extreme, so its loading reproduces it.

**The title block counts every `check` line, and shows a pass only if each one agrees.**
- It's proved that a sheet has a tally just when it has results and a `check` line, and that the tally has as many figures as there are such lines. Those that weren't compared are its "not checked".
- It's proved that the tally is a pass just when all of them agree, so never with a line that couldn't be read.
- Its words, tick and colour are only tested, and so is which lines start with `check`. A line that misspells that word is a mistake that takes the results away.

**A support gets the same answers by its letter or its exact distance.** This is only tested.
- Wherever a position is typed, in a statement or a field, the exact sum of the typed spans up to a letter means that letter's place. So does the distance that the sheet shows for it. That's tested on generated spans with up to 24 decimals, most of which end on or very near half a millimetre.

**A total counts each support in its length once, and no other.**
- It's proved that a total has one share for each support in its length, from left to right, and no others. Each is that support's reaction in the loading that the row names, and the total is their unrounded sum.
- The length is first cut back to its first and last supports, which is proved to gain and lose none. That this step is given the beam's own supports is only tested.
- It's proved that a total of one support gets the same value, difference, verdict and uplift as that support's own reaction.
- A total is an extreme, so what's proved above about extremes holds for it. That no other loading is worse is only tested, by Macaulay's method on generated beams. No choice of 0.25 m strips beat a total, and no random position did by more than 0.1% of its biggest value.

**Every support's reaction is given with the sketch.** This is only tested, on generated beams at widths from 280 to 2,400 pixels and in print.
- They're listed just under it, by letter, for the loading that's drawn. One is also drawn under its support if it fits there whole, and clear of its neighbours.

**A printout ends with every line of the statements, and has no blank page.** This is only tested, in real PDFs of up to 10,001 lines.

## What the brief left open

- **"All cases" leaves out traffic by itself once any case adds it in,** whatever the factor, since alone it's on a weightless beam. Traffic is a vehicle, or a case that has a lane load and nothing else but perhaps a vehicle. That goes for its envelope, peaks and extremes, and for any check with no `under`. The sheet names what's left out below the diagrams, in every tab and in print. Each keeps its own tab, and `under` can name it. If it's moved by hand there, "All cases" goes back to its opening peak. Traffic that no case adds in still counts, and so does every other `case`.
- **A case has at most one vehicle,** so one position describes it. It crosses in both directions. Nothing but a lane load is patterned, and no design code's load models or factors are built in.
- **`lane 27` is a load of 27 kN/m that stands only where it makes a figure worse,** under the vehicle too. A case's lane loads add up, with their factors, and share one set of lengths. Those can be parts of spans, and end on whole millimetres. The section, the vehicle's position and the lengths are the worst together, and each sign has its own lengths. The envelope has the worst lengths for each of its sections.
- **A length that makes no difference stays unloaded,** so `lane 0` always gives "no lane load". A distant length is still loaded, and named, until its effect is lost in rounding.
- **A lane load is a mistake** if it says where it goes, is under a `vehicle` heading, or is below zero. Each term of a sum is judged by itself, so `2 Lane + -1 Lane` is refused. A lane load doesn't count towards a case's 200 loads.
- **The field for the lengths** takes them as they're printed, with or without "lane on" and "m", and in any order. Empty means none, and so does "no lane load". Lengths that touch are joined. Those that overlap, don't run from left to right or leave the beam are refused, and the drawing stays as it was.
- **What's set by hand goes with you to another tab,** if that case has a vehicle or a lane load to take it. Whatever wasn't set is then off the beam. If an edit shortens the beam past the lengths, the sheet goes back to its opening peak.
- **A step is the furthest that a vehicle moves,** even one that's typed. Each axle takes at least 40 steps from one support or hinge to the next, so that a short span's peak isn't stepped over.
- **If extremes tie,** the earlier case and the position that was tried first are named. With a lane load, positions tie if they differ by under a millionth of its effect. If the vehicle makes nothing worse, it's named as off the beam.
- **Rollers alone aren't adequate,** since the beam could slide. A spring stands for a rubber bearing, which holds it. Every support can hold down, and uplift shows as a negative reaction.
- **The difference** is the designer's figure less the sheet's, as a percentage of the sheet's. It's taken from the unrounded value, and there's no percentage of one under 0.005.
- **A figure's sign is ignored,** except for a reaction, since designers' conventions differ. `sagging`, `hogging`, `sag` and `lift` check the direction.
- **Where even the worst value goes the other way** from one of those four words, a quoted zero agrees and any other figure is "More onerous". The row and the margin have words such as "never hogs here" in place of a percentage, and the row still gives the value, case and position. A value under 0.005 goes neither way, and gets "ours is 0".
- **A quoted zero,** which is any figure under 0.005, also agrees when the sheet's value is shown as zero, with no percentage. It agrees nowhere else, even with `tolerance 100%`.
- **More onerous means further the way that the word says,** except where even the greatest reaction is uplift. That support only ever holds the beam down, so a figure is more onerous if it has more uplift than even the least reaction. Its difference is still from the greatest.
- **`check reaction` also gives any uplift.** When the least reaction of the same supports and cases would be shown below zero, the row gives it, with its support and loading, in print too. Picking it shows that loading. It changes no difference, verdict or tally.
- **`total reaction` and `least total reaction` add up the upward forces at the supports in a length,** with those at its ends. That's the whole beam if none is given. Springs count, a fixing moment adds nothing, and a length with no support is a mistake in that line. They're judged as `reaction` and `least reaction` are, and get no rows in the table of extremes.
- **A total is of one loading,** with the case, the vehicle's position and the lane load's lengths that are worst for the total itself. So it can be less than the sum of each support's greatest reaction. The shares are that loading's, and are rounded only to be shown, so their digits may not add up to the total's. Where several positions give the same total, as they do for the whole beam, the shares are those of the one that's named.
- **Only the supports in a total's length matter,** and not where it ends. It adds no stops to a crossing, so it changes no other figure. Picking it reads the diagrams at its first support.
- **`check total reaction` gives any uplift of the total,** as in "at A to B", or "at B" if it has just one support. That uplift has no shares of its own in the row, but picking it lists its reactions in the balance table. A share below zero isn't called uplift.
- **Names that would look alike are the same name,** whatever their capitals, runs of spaces or invisible characters. Letters from different alphabets aren't matched up. No case can be called "All cases".
- **A term that could be read in two ways is refused.** That's `1.5 X Wind` where a case is called X Wind, and any factor with an exponent, as in `1E+1L`. `1.5 * X Wind` and `1 E + 1 L` are clear.
- **An empty case is a mistake,** even in a saved sheet. That's one with no load line that adds up nothing, such as `case ULS 2 Dead`. A load of zero counts. A case isn't called empty as well if its own lines have a mistake, and a line under it that starts with an unknown word is taken as its own.
- **Three slips are mistakes,** since the page can't know what was meant. Each gets advice, and is its line's only mistake.
  - A `case` heading with no `=` that ends with an earlier case's or vehicle's name, and has a colon or a number with a decimal point anywhere before that name, as in `case ULS: 1.35 Dead`. `2.` and `.9` are such numbers. A name isn't matched as the end of a longer word, such as `Undead` or `G2Dead`, but it is after a bare number, a hyphen or any other sign.
  - A `title`, `case` or `vehicle` line whose comment starts with `#` straight before a letter or digit, as in `case ULS #1`.
  - `lanes`, which could give a count or a load. Every other keyword does in the singular or the plural.
- **Other slips still pass, with no warning,** if the case has a load below it. The heading is then just a name, and the case has only those loads. That's so with no colon and no decimal point (`case ULS 2 Dead`, `case ULS 1,35 Dead`, `case SLS Dead`), with anything after the name (`case ULS: Dead x 1.35`), and with a name that's misspelt, joined to an x or not yet given (`case ULS: 1.35 Daed`, `case ULS 1.35xDead`). A comment with a space still hides a sum (`case ULS # 1 = 1.35 Dead`), and on other lines any `#` hides what follows (`udl 10 #on span 2`). A vehicle's name is never taken for a sum, and `lane 2` is always 2 kN/m.
- **A `check` line with a mistake is "not checked",** as in "1 of 3 figures within 2%, 2 not checked". The tally then has a red cross, unless a figure disagrees. If one does, it has the colour and sign of the worst verdict, as usual.
- **A mistake takes the results away,** unless it's in a `check` line. While new results are being worked out, the old ones stay, and fade if that takes long.
- **Units are kN and m,** with mm for deflection and settlement, and GPa for E. Any other unit is refused, and so is a comma inside a number.
- **Places are whole millimetres.** A letter's place is its exact distance from A, rounded once. So `spans 3 x 16.6667` puts C at 33.333 m, and its spans are drawn as 16.667, 16.666 and 16.667 m. Adding up spans that have each been rounded can miss it, as 33.334 does. A vehicle's spacings are each rounded by themselves.
- **Limits:** 25 spans, 40 cases, 200 loads in a case, 40 axles and 20,000 steps in a crossing, not counting the extra stops. Joints are at least 0.1 m apart. The first example takes about a quarter of a second to work out, and 25 spans with a 20-axle vehicle in three cases take about three seconds. With 200 point loads as well, that beam takes over seven times the work, and nothing shows its progress. The example with a lane load takes about 0.3 s. On 25 spans one takes half a second by itself. With 20 axles it typically adds a third to the time, and the most that was measured was 2.4 times as long. On that beam 26 totals add under a tenth, and all 325 that it can have about double the time.
- **The browser keeps the statements** that were last edited, in whichever tab, and opens on them. A sheet that they displace from another tab, open or closed, goes in an **Other sheets** menu, unless it's blank or an example, or that tab has it in a file. Picking it there swaps it with the one that's open. To be rid of one, pick it and clear it.

## Other limits

- **A vehicle that's added in only with a small factor still drops out of "All cases".** With `case Fatigue = 0.3 V`, a check with no `under` never sees V in full. The sheet does say that V is left out.
- **A case that only factors a vehicle still counts, on a weightless beam.** So `case Impact = 1.2 V` can give an uplift that no real combination has, even once another case adds it in. Name the case with `under`.
- **Long jobs show no progress, and `stiffness` lines have no limit.** Ten spans with 20 stiffnesses each, six axles and a lane load in four combinations have taken 39 s. 25 spans with 40 axles and a lane load in 40 cases have taken 152 s. An edit doesn't have to wait for them.
- **Axles don't stop at the ends of a `udl`,** so a peak of shear at the end of an upward one can fall between steps. A shorter `step` comes closer.
- **A download that saves nothing still counts as saved,** as when the browser refuses it. Picking an example or opening a file then replaces the sheet with no question. A title of 252 characters has also given no file.
- **A mistake's link can scroll the editor to the end of a long sheet.** The caret is on the right line, and typing brings it into view.
- **A drawing can be crowded.** A small peak's dot can be under another's, and the letters of supports that are close together can overlap. The tables have them all.

## The code

| In site/src | What's there |
|-|-|
| engine/ | The beam, its stability, the solver, influence lines and the search for extremes. Most of the claims are here |
| language/ | Reads statements, and points at their mistakes |
| sheet/ | Plain functions that pair a script with its results, and choose, lay out and word what's shown |
| source.stet, work.stet, viewing.stet | The page's state: what's typed, what's worked out from it, and what's picked |
| views/ | The markup, whose styles are in site/styles |

A lane load isn't part of a crossing. In engine/, harms.stet charts the most that it can do at each section, scout.stet adds that to each position to find the worst, and settle.stet solves that one loading in full.

The page uses Stet's look, panes, code field, data table, tabs, menus, dialogs, toasts, tooltips, file button and icons. It leaves out extra/zoomable, because the four drawings have to stay lined up and a drag already moves the vehicle. It leaves out widgets/shortcuts, because the keyboard is nearly always in the editor and there are few commands. The printed statements are a plain list, because extra/code_view draws none of a text of over 300 lines while it's hidden, and so prints blank pages.
