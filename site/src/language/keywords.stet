// The words that a statement can start with. The help is drawn from this table too.

pub table Keyword | topic: Topic | example: Str                            | meaning: Str {
  title           | :sheet       | "title Millbrook overbridge"            | "The heading of the sheet."
  spans           | :beam        | "spans 18 24 18"                        | "Each span in m, from the left. Their ends are named A, B, C and so on. “3 x 20” repeats one."
  supports        | :beam        | "supports pin roller spring 90000 free" | "One for each end of a span: pin, roller, fixed, free, or spring with its rate in kN/m."
  stiffness       | :beam        | "stiffness E 34 I 0.12 on span 2"       | "E in GPa and I in m⁴, or just EI in kN·m². It’s for the whole beam unless you say where, and a later line overrides an earlier one."
  hinge           | :beam        | "hinge at 22.5"                         | "A joint that carries no moment. A position is a letter, or m from the left end."
  case            | :loads       | "case ULS = 1.35 Dead + 1.5 Lorry"      | "Starts a load case, which has the loads below it. After an =, it can also add up earlier cases and one vehicle, with factors. A case with no loads and no sum is a mistake. So is a heading with no = that ends with an earlier case’s or vehicle’s name, and has a colon or a number with a decimal point before that, as in “case ULS: 1.35 Dead”."
  udl             | :loads       | "udl 45 from 3 to B"                    | "A uniform load in kN/m, downward. It covers the whole beam unless you add “on span 2” or “from … to …”."
  lane            | :loads       | "lane 27"                               | "A lane load in kN/m, downward. For each figure, it stands on just the lengths where it makes that figure worse, under a vehicle too. A case’s lane loads add up, so write a line for each lane: “lanes 2” is a mistake. Once a case adds it in, “All cases” leaves out a case that has nothing else but perhaps a vehicle."
  point           | :loads       | "point 120 at 30"                       | "A point load in kN, downward."
  settle          | :loads       | "settle 10 at B"                        | "A support sinks by this many mm."
  vehicle         | :loads       | "vehicle Lorry"                         | "Starts a vehicle, which crosses in both directions. It’s a load case by itself, and carries other loads with it only where a case adds them up. Once a case does, “All cases” leaves out the vehicle by itself."
  axles           | :loads       | "axles 60 120 120"                      | "Its axle loads in kN, from the front."
  spacing         | :loads       | "spacing 3.6 1.2"                       | "The gaps between its axles in m, from the front."
  step            | :sheet       | "step 0.05"                             | "The furthest that a vehicle moves at a time, in m. It takes shorter steps over a short span. If you leave it out, the sheet chooses."
  check           | :checks      | "check hogging at B under ULS = 4100"   | "Compares a designer’s figure: sagging, hogging, moment, shear, sag, lift, deflection, reaction, least reaction, total reaction or least total reaction. Say “in span 2” or “at B”, and “under” which case, or it’s the worst of “All cases”. A reaction is the greatest, and its row also gives any uplift."
  tolerance       | :sheet       | "tolerance 2%"                          | "How close a figure has to be to agree. If you leave it out, it’s 2%."
}

pub table Topic | heading: Str {
  beam          | "The beam"
  loads         | "Loads and vehicles"
  checks        | "The designer’s figures"
  sheet         | "The sheet"
}

// Singular and plural both do, as in "span 20" and "hinges at 22 38".
pub fn keyword_for(word: Str) -> Keyword? {
  Keyword.all.first_where(it => it.name == word or it.name == "{word}s" or "{it.name}s" == word)
}

pub fn Keyword.is_once_only(self) -> Bool { self is :spans | :supports or @topic is :sheet }
