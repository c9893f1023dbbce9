// The end of the sheet: the check that reactions balance loads, and what the results rest on.
import fields
import extra/data_table
import ../engine/balance { Balance, least_tolerance, resisting_moment, tolerance_share }
import ../engine/beam { Beam }
import ../engine/cases { least_steps_in_a_bay }
import ../engine/report { Report, Scenario }
import ../engine/response { Response, is_shown_as_zero }
import ../language/distances { distance }
import ../sheet/wording { describe, fixed, place, plain, upper_bound, with_unit }
import ./tables { numbers, one_page, words }

data BalanceRow { item: Text, force: Text, moment: Text }
BalanceRow is fields.Fields

fn row_of(item: Str, force: F64, moment: F64) -> BalanceRow {
  BalanceRow { item, force: fixed(force, 3), moment: fixed(moment, 3) }
}

fn rows_for(balance: Balance, beam: Beam) -> List<BalanceRow> {
  var rows = List<BalanceRow>()
  for reaction in balance.reactions {
    note = if is_shown_as_zero(:moment, reaction.moment) {
      ""
    } else {
      ", with its fixing moment of {with_unit(:moment, reaction.moment.abs())}"
    }

    rows.push(
      row_of(
        "Reaction at {place(beam, reaction.x)}{note}",
        reaction.force,
        resisting_moment(reaction),
      )
    )
  }

  (forces, moments) = (balance.forces, balance.moments)
  rows + [
    row_of("All reactions", forces.resisted, moments.resisted),
    row_of("Applied loads", forces.applied, moments.applied),
    row_of("Out of balance", forces.residual(), moments.residual()),
    row_of("Tolerance", forces.tolerance, moments.tolerance),
  ]
}

pub view Equilibrium(report: Report, scenario: Scenario, response: Response?) {
  live columns = [
    words("item", "Item"),
    numbers("force", "Vertical force, kN"),
    numbers("moment", "Moment about A, kN·m"),
  ]
  live rows: List<BalanceRow> = if response is some(shown) {
    rows_for(shown.balance, report.frame.beam)
  } else {
    []
  }

  live table = data_table.table(@rows, row => row.item, @columns, one_page)
  live loadings = report.studies.sum(study => study.audit.loadings)
  live worst =
    report.studies.map(study => study.audit.imbalance).max_by(it => it.ordered_bits()) else 0.0

  <section id="balance">
    <h3>"Reactions against loads"</h3>
    <p>"For {describe(report, scenario)}."</p>
    <data_table.Table
      table={@table}
      label="Reactions against loads"
      cards={false}
      empty={
        if scenario.lengths is none {
          "They don’t balance with the vehicle here, so nothing is drawn for this position."
        } else {
          "They don’t balance with the traffic here, so nothing is drawn for this loading."
        }
      }
    />
    <p class="tolerance">
      "Forces have to balance to within {plain(least_tolerance)} kN plus {plain(tolerance_share * 1e6)} part in a million of the load, and moments to within that times the beam’s length. "
      "That was checked for {@loadings.with_noun("loading", "loadings")}, and the forces were never out by more than {upper_bound(@worst)} kN."
    </p>
  </section>
}

pub view Basis(report: Report) {
  <section id="basis">
    <h3>"Basis"</h3>
    <ul>
      <li>
        "The beam is straight and linearly elastic, and is solved by the stiffness method. Shear deformation and dynamic effects are left out."
      </li>
      <li>
        "Loads and deflections are positive downward, reactions upward, and moments when they sag. Supports can hold the beam down, so a negative reaction means uplift."
      </li>
      if report.cases.any(case => case.vehicle is not none) {
        <li>
          "Each vehicle crosses both ways in steps of {distance(report.step)}, or shorter where an axle would take fewer than {least_steps_in_a_bay} from one support or hinge to the next. Every axle also stops on, and 1 mm to each side of, every support, hinge, point load and quoted section. If positions tie, the first is named."
        </li>
      }
      if report.has_lane() {
        <li>
          "For each figure, and for each section of an envelope, a lane load stands on just the lengths where it makes that worse, under the vehicle too. They come from the section’s influence line, to the nearest millimetre."
        </li>
      }
    </ul>
  </section>
}
