// Statements that several of the page's tests start from.

pub const simple_span = "spans 10\nsupports pin roller\nstiffness 1e5\n"

pub const dead_span = "{simple_span}case Dead\nudl 10\n"

// By hand, Dead gives 50 kN, 125 kN·m and 13.02 mm. The cart's worst moment is 405 kN·m at 4.5 m,
// with its front axle at 8.5 m, and its worst shear is 150 + 50 × 0.6 = 180 kN.
pub const carted_span = "{dead_span}vehicle Cart\naxles 50 150\nspacing 4\n"

pub const equal_spans = "spans 20 20\nsupports pin roller roller\nstiffness 1e6\n"

pub const traffic = "case Traffic\nlane 10\n"

pub const dead_and_traffic = "{equal_spans}case Dead\nudl 4\n{traffic}case SLS = Dead + Traffic\n"

pub const viaduct = "spans 25 x 30\nsupports pin 25 x roller\nstiffness 8e6\n"

// By hand, each kN/m of Dead puts 4.55 kN on A and 8.45 kN on B. At the tip, V lifts A by 30 kN and
// puts 130 kN on B.
pub fn overhang(udl: Int) -> Text {
  "spans 10 3\nsupports pin roller free\nstiffness 1e5\ncase Dead\nudl {udl}\nvehicle V\naxles 100\ncase SLS = Dead + V\n"
}
