// The sketch with one loading on it, and the words that name that loading.
import ../engine/report { Report, Scenario }
import ../engine/response { Response }
import ../sheet/wording { describe, plain }
import ./loads { Loads, Lorry, Reactions }
import ./sketch { Sketch }

pub view Elevation(report: Report, scenario: Scenario, response: Response?) {
  (beam, case) = (report.frame.beam, report.cases[scenario.case])
  <div class="elevation" id="elevation">
    <div class="drawing">
      <Sketch beam={beam}>
        if case.vehicle is some(vehicle) and scenario.placement is some(placement) {
          <Lorry beam={beam} vehicle={vehicle} placement={placement}/>
        }
        <Loads beam={beam} loads={case.loads}/>
        if response is some(shown) { <Reactions beam={beam} reactions={shown.balance.reactions}/> }
      </Sketch>
    </div>
    <div class="controls">
      <p>
        <b class="shown">{describe(report, scenario)}</b>
        if case.vehicle is some(vehicle) {
          <small class="axles">"{vehicle.name}: {vehicle.axles.map(axle => plain(axle.weight)).join(" + ")} kN"</small>
        }
      </p>
    </div>
  </div>
}
