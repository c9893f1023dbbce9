// What the checker has picked out on the sheet. Picking anything stops a vehicle that's driving.
import ./engine/beam { Mm }
import ./engine/cases { Placement }
import ./engine/lengths { Lengths }
import ./engine/quotes { Quote }
import ./engine/response { Query }
import ./sheet/choice { Choice }
import ./sheet/driving { Route }
import ./work

const crossing_ms = 8000.0

pub var choice = Choice {}

// A section that's been typed in, to read the diagrams at. Picking a peak goes back to the peak's.
pub var section: Mm? = none

pub fn read_at(x: Mm?) { @section = x }

// A narrow screen has room for only one of the two panes.
pub table Side | label: Str {
  statements   | "Statements"
  results      | "Sheet"
}

pub var side = Side.results

pub fn turn_to(wanted: Side) { @side = wanted }

pub fn start_over() {
  drive.stop()
  @choice = Choice {}
  @section = none
}

pub fn open_case(name: Text?) {
  drive.stop()
  @choice.case = name
}

pub fn show_peak(query: Query) { show(Choice { ..@choice, focus: :peak(query) }) }

pub fn show_quote(quote: Quote, query: Query) {
  some(:solved(report)) = work.worked?.outcome else return
  show(Choice.for_quote(quote, query, report))
}

fn show(take wanted: Choice) {
  drive.stop()
  @choice = wanted
  @section = none
  @side = :results
  Window.scroll_into_view("elevation")
}

pub fn place(case: Str, placement: Placement?, lengths: Lengths?) {
  drive.stop()
  @choice.focus = :placed(case, placement, lengths)
}

pub action drive(case: Text, route: Route, lengths: Lengths?) {
  restart if running

  var elapsed = 0.0, last_frame = await Window.next_frame()
  while elapsed < crossing_ms {
    now = await Window.next_frame()

    // A hidden tab gets no frames, so a long gap counts as a short one.
    elapsed += min(now - last_frame, 250.0)
    last_frame = now
    @choice.focus = :placed(case, route.part_way(elapsed / crossing_ms), lengths)
  }
}

pub fn stop_driving() { drive.stop() }
