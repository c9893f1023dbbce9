// Watches a crossing for the position and the section that a lane load would make worst. These are
// only leads, which `follow_lead` then solves in full, so nothing here is ever shown.
import ./beam { Mm, Stretch }
import ./frame { Frame }
import ./harms { Cell, Harms }
import ./influence { Influence }
import ./parabola { Parabola }
import ./piece { Curve, Piece }
import ./response { Query, Response, Sense }

// `position` counts along the crossing. A later lead has to score more than `to_beat` to take its
// place.
pub data Lead { position: Size, x: Mm, to_beat: F64 }

// One sign of a query, over the cells from `first` up to `end`. `most` is the most harm that a lane
// load can do there. A reaction has a cell at each support, and a watch reads its supports as one.
data Watch { sense: Sense, first: Size, end: Size, most: F64 }

pub type Scout { query: Query, intensity: F64, watches: List<Watch>, pub readonly lead: Lead }

pub fn Scout.new(frame: Frame, harms: Harms, query: Query, intensity: F64) -> Scout {
  watches = query.sense.signs().flat_map(sense => watches_for(frame, harms, query, sense))
  lead = Lead { position: 0, x: query.over.from, to_beat: -F64.infinity() }
  Scout { query, intensity, watches, lead }
}

fn watches_for(frame: Frame, harms: Harms, query: Query, sense: Sense) -> List<Watch> {
  cells = harms.cells(query.effect, sense)
  first = cells.partition_point(cell => cell.curve.over.to < query.over.from)
  end = cells.partition_point(cell => cell.curve.over.from <= query.over.to)
  if first == end { return [] }

  if query.effect is not :reaction {
    var most = 0.0
    for cell in cells[first..end] { most = max(most, cell.most) }
    [Watch { sense, first, end, most }]
  } else if query.adds_up {
    [Watch { sense, first, end, most: Influence.of_supports(frame, query.over).harm(sense) }]
  } else {
    List.filled_by(end - first, i => Watch {
      sense,
      first: first + i,
      end: first + i + 1,
      most: cells[first + i].most,
    })
  }
}

// `response` has no lane load, and `peak` is its own answer to the query. No section of it scores
// more than that, which rules out most of them at a glance.
pub fn Scout.look(edit self, harms: Harms, position: Size, response: Response, peak: F64) {
  ceiling = @query.sense.score(peak)
  for w in 0..@watches.size {
    watch = copy @watches[w]
    if ceiling + @intensity * watch.most <= @lead.to_beat { continue }
    curve = @query.effect.curve else {
      reactions = response.balance.reactions[watch.first..watch.end]
      carried = reactions.sum(reaction => reaction.force)
      @offer(position, reactions[0].x, watch.sense.score(carried), watch.most)
      continue
    }

    var first_piece = 0
    for cell in harms.cells(@query.effect, watch.sense)[watch.first..watch.end] {
      if ceiling + @intensity * cell.most <= @lead.to_beat { continue }
      while response.pieces[first_piece].over.to < cell.curve.over.from { first_piece += 1 }
      for piece in response.pieces[first_piece..] {
        if piece.over.from > cell.curve.over.to { break }
        @look_along(position, piece, curve, watch.sense, cell)
      }
    }
  }
}

fn Scout.look_along(
  edit self,
  position: Size,
  piece: Piece,
  curve: Curve,
  sense: Sense,
  cell: Cell,
) {
  (from, to) = (max(piece.over.from, cell.curve.over.from), min(piece.over.to, cell.curve.over.to))

  // A piece that only touches the cell may be across a joint, where the harm is different.
  if from == to { return }
  if to < @query.over.from or from > @query.over.to { return }
  over = Stretch { from: max(from, @query.over.from), to: min(to, @query.over.to) }
  if over.length() == 0 and @query.over.length() > 0 { return }

  x = Parabola(
    over,
    @score_at(piece, curve, sense, cell, over.from),
    @score_at(piece, curve, sense, cell, over.middle()),
    @score_at(piece, curve, sense, cell, over.to),
  ).summit()
  @offer(position, x, sense.score(piece.value(curve, x)), cell.curve.at(x))
}

fn Scout.score_at(self, piece: Piece, curve: Curve, sense: Sense, cell: Cell, x: Mm) -> F64 {
  sense.score(piece.value(curve, x)) + @intensity * cell.curve.at(x)
}

// Scores that are this close, in all and as a share of the lane load's part, are a tie as far as
// the chart can tell. So the first of two mirror images is kept.
const tie = 1e-6

fn Scout.offer(edit self, position: Size, x: Mm, without_lane: F64, harm: F64) {
  score = without_lane + @intensity * harm
  if score > @lead.to_beat {
    @lead = Lead { position, x, to_beat: score + tie * (1.0 + @intensity * harm.abs()) }
  }
}
