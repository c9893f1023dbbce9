// Watches a crossing for the position and the section that a lane load would make worst. These are
// only leads, which `follow_lead` then solves in full, so nothing here is ever shown.
import ./beam { Mm, Stretch }
import ./frame { Frame }
import ./harms { Cell, Harms }
import ./influence { Influence }
import ./parabola { Parabola }
import ./piece { Curve, Piece }
import ./response { Query, Response, Sense }

// `position` counts along the crossing. A later lead has to score more than `to_beat` to take its
// place.
pub data Lead { position: Size, x: Mm, to_beat: F64 }

// One sign of a query. Its cells are those from `first` up to `end`, and `most` is their most.
// A total has no cells, since it has just one influence line, and `most` is that line's harm.
data Watch { sense: Sense, first: Size, end: Size, most: F64 }

pub type Scout { query: Query, intensity: F64, watches: List<Watch>, pub readonly lead: Lead }

pub fn Scout.new(frame: Frame, harms: Harms, query: Query, intensity: F64) -> Scout {
  watches = query.sense.signs().map(sense => {
    if query.is_total {
      harm = Influence.of_total(frame, query.over).harm(sense)
      return Watch { sense, first: 0, end: 0, most: harm }
    }

    cells = harms.cells(query.effect, sense)
    first = cells.partition_point(cell => cell.curve.over.to < query.over.from)
    end = cells.partition_point(cell => cell.curve.over.from <= query.over.to)
    var most = 0.0
    for cell in cells[first..end] { most = max(most, cell.most) }
    Watch { sense, first, end, most }
  })

  lead = Lead { position: 0, x: query.over.from, to_beat: -F64.infinity() }
  Scout { query, intensity, watches, lead }
}

// `response` has no lane load, and `peak` is its own answer to the query. No section of it scores
// more than that, which rules out most of them at a glance.
pub fn Scout.look(edit self, harms: Harms, position: Size, response: Response, peak: F64) {
  ceiling = @query.sense.score(peak)
  for w in 0..@watches.size {
    watch = copy @watches[w]
    if ceiling + @intensity * watch.most <= @lead.to_beat { continue }
    if @query.is_total {
      @offer(position, @query.over.from, watch.sense.score(peak), watch.most)
      continue
    }

    cells = harms.cells(@query.effect, watch.sense)
    var first_piece = 0
    for i in watch.first..watch.end {
      cell = cells[i]
      if ceiling + @intensity * cell.most <= @lead.to_beat { continue }
      curve = @query.effect.curve else {
        reaction = response.balance.reactions[i]
        @offer(position, reaction.x, watch.sense.score(reaction.force), cell.most)
        continue
      }

      while response.pieces[first_piece].over.to < cell.curve.over.from { first_piece += 1 }
      for piece in response.pieces[first_piece..] {
        if piece.over.from > cell.curve.over.to { break }
        @look_along(position, piece, curve, watch.sense, cell)
      }
    }
  }
}

fn Scout.look_along(
  edit self,
  position: Size,
  piece: Piece,
  curve: Curve,
  sense: Sense,
  cell: Cell,
) {
  (from, to) = (max(piece.over.from, cell.curve.over.from), min(piece.over.to, cell.curve.over.to))

  // A piece that only touches the cell may be across a joint, where the harm is different.
  if from == to { return }
  if to < @query.over.from or from > @query.over.to { return }
  over = Stretch { from: max(from, @query.over.from), to: min(to, @query.over.to) }
  if over.length() == 0 and @query.over.length() > 0 { return }

  x = Parabola(
    over,
    @total(piece, curve, sense, cell, over.from),
    @total(piece, curve, sense, cell, over.middle()),
    @total(piece, curve, sense, cell, over.to),
  ).summit()
  @offer(position, x, sense.score(piece.value(curve, x)), cell.curve.at(x))
}

fn Scout.total(self, piece: Piece, curve: Curve, sense: Sense, cell: Cell, x: Mm) -> F64 {
  sense.score(piece.value(curve, x)) + @intensity * cell.curve.at(x)
}

// Scores that are this close, in all and as a share of the lane load's part, are a tie as far as
// the chart can tell. So the first of two mirror images is kept.
const tie = 1e-6

fn Scout.offer(edit self, position: Size, x: Mm, without_lane: F64, harm: F64) {
  score = without_lane + @intensity * harm
  if score > @lead.to_beat {
    @lead = Lead { position, x, to_beat: score + tie * (1.0 + @intensity * harm.abs()) }
  }
}
