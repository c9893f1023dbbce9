// The sketch with one loading on it, the words that name that loading, and the controls to change
// it.
import icons { Icon }
import ../engine/beam { Beam, Mm, metres }
import ../engine/cases { Placement }
import ../engine/lengths { Lengths }
import ../engine/report { Report, Scenario }
import ../engine/response { Response }
import ../language/lengths_reader { read_lengths }
import ../sheet/driving { Route, to_centimetre }
import ../sheet/wording { describe, list_of, plain }
import ../viewing
import ./loads { LaneLoad, Loads, Lorry }
import ./reactions { ReactionList, Reactions }
import ./sketch { Sketch }
import ./tables { Phrases }

// How far the lorry's body reaches past its axles, in pixels.
const overhang = 16.0

pub view Elevation(report: Report, scenario: Scenario, response: Response?) {
  live case = report.cases[scenario.case]
  live route: Route? = match (@case.vehicle, scenario.placement) {
    (some(vehicle), some(placement)) => Route(report.frame.beam, vehicle, placement.heading)
    else => none
  }

  // While the vehicle is being dragged, this is how far its front axle is from the pointer.
  var grip: Mm? = none

  fn length_of(pixels: F64, event: PointerEvent) -> Mm {
    to_centimetre(pixels / event.width * F64(report.frame.beam.length()))
  }

  fn take_hold(event: PointerEvent) {
    (some(way), some(placement), 0) = (@route, scenario.placement, event.button) else return
    (front, x) = (placement.front, length_of(event.x, event))
    if way.covers(front, x, length_of(overhang, event)) {
      @grip = front - x
    } else if not event.touch {
      // A click beside the vehicle takes it by its middle. A finger there is only scrolling.
      @grip = (front - way.rear(front)) / 2
      drag(event)
    }
  }

  fn drag(event: PointerEvent) {
    (some(way), some(offset)) = (@route, @grip) else return
    viewing.place(@case.name, way.at(length_of(event.x, event) + offset), scenario.lengths)
  }

  beam = report.frame.beam

  <div class="elevation" id="elevation" class.has-lane={@case.lane is not none}>
    <div class="drawing" class.drivable={@route is not none}>
      <Sketch
        beam={beam}
        on.pointerdown={take_hold(event)}
        on.pointermove={drag(event)}
        on.pointerup={@grip = none}
        on.pointercancel={@grip = none}
      >
        if @case.vehicle is some(vehicle) and scenario.placement is some(placement) {
          <Lorry beam={beam} vehicle={vehicle} placement={placement}/>
        }
        <Loads beam={beam} loads={@case.loads}/>
        if @case.lane is some(intensity) and scenario.lengths is some(lengths) {
          <LaneLoad beam={beam} intensity={intensity} lengths={lengths}/>
        }
        if response is some(shown) {
          <Reactions beam={beam} reactions={shown.balance.reactions}/>
        }
      </Sketch>
    </div>
    if response is some(shown) {
      <ReactionList beam={beam} reactions={shown.balance.reactions}/>
    }
    <div class="controls">
      <p>
        <b class="shown"><Phrases text={describe(report, scenario)}/></b>
        if @case.vehicle is some(vehicle) {
          <small class="axles">
            "{vehicle.name}: {vehicle.axles.map(axle => plain(axle.weight)).join(" + ")} kN"
          </small>
        }
      </p>
      if scenario.lengths is some(lengths) {
        <LengthsField
          beam={beam}
          case={@case.name}
          placement={scenario.placement}
          lengths={lengths}
        />
      }
      if @route is some(route) and scenario.placement is some(placement) {
        <Controls case={@case.name} route={route} placement={placement} lengths={scenario.lengths}/>
      }
    </div>
  </div>
}

// Moving the vehicle leaves a lane load on its lengths.
view Controls(case: Str, route: Route, placement: Placement, lengths: Lengths?) {
  <label>
    "Front axle, m"
    <input
      type="number"
      step="any"
      value={metres(placement.front)}
      on.focus={viewing.stop_driving()}
      on.change={viewing.place(case, route.typed(value), lengths)}
    />
  </label>
  <button class="small" on.click={viewing.place(case, route.turned(placement.front), lengths)}>
    <Icon name={icons.arrow_left_right}/>"Turn round"
  </button>
  <button
    class="small drive"
    on.click={
      if viewing.drive.running {
        viewing.stop_driving()
      } else {
        viewing.drive(case, route, lengths)
      }
    }
  >
    if viewing.drive.running {
      <Icon name={icons.pause}/>"Stop"
    } else {
      <Icon name={icons.play}/>"Drive across"
    }
  </button>
}

data Refusal { typed: Text, reason: Text }

// Typing the lengths leaves a vehicle where it is.
view LengthsField(beam: Beam, case: Str, placement: Placement?, lengths: Lengths) {
  // What's refused stays in the field to be put right, until another loading is shown.
  var refusal: Refusal? = none

  task forget {
    restart on viewing.choice, lengths, beam

    @refusal = none
  }

  fn enter(typed: Str) {
    wanted = read_lengths(typed, beam) catch mistake {
      @refusal = Refusal { typed, reason: mistake.message }
      return
    }

    @refusal = none
    viewing.place(case, placement, wanted)
  }

  <label class="lengths">
    "Lane on"
    <input
      placeholder="None. Type lengths, as in 2 to 5, 8 to 10"
      autocomplete="off"
      aria-invalid={@refusal is not none}
      aria-describedby="refusal"
      value={@refusal?.typed else list_of(lengths)}
      on.focus={viewing.stop_driving()}
      on.change={enter(value)}
    />
  </label>
  if @refusal is some(refusal) { <p id="refusal" role="alert">{refusal.reason}</p> }
}
