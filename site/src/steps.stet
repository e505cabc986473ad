// A layout in words, strip by strip, for whoever is at the saw.
import ../../share/layout { Layout, Span }
import ../../share/piece { Piece }
import ./parts { Letter }

// Copies of one piece that lie side by side. `along` and `across` go by the strip.
data Run { piece: Piece, along: Int, across: Int, count: Int = 1 }

pub data Strip { span: Span, runs: List<Run> = [] }

// A strip's first piece is its widest, and its pieces are in the order that they lie in.
pub fn strips_of(layout: Layout) -> List<Strip> {
  // The steps make each piece as often as the layout has it, at its own size.
  claim every piece: Piece {
    result.sum(strip => strip.copies_of(piece)) == layout.copies_of(piece)
  }

  claim every strip in result {
    every run in strip.runs { run.has_its_size() }
  }

  // Each copy is cut the way round that it lies, which is what keeps its grain right.
  claim every cut: (Piece, Int) {
    result.sum(strip => strip.count_of(cut))
      == layout.placements.count(it => (it.piece, it.span(layout.strips_run).size()) == cut)
  }

  claim if layout.leads_with_widest() {
    every strip in result {
      every run in strip.runs { run.across <= strip.span.size() }
    }
  }

  var strips = Map<Int, Strip>()
  for done, placed in layout.placements {
    invariant every piece: Piece {
      strips.values().sum(strip => strip.copies_of(piece))
        == layout.placements[..done].count(it => it.piece == piece)
    }

    invariant every cut: (Piece, Int) {
      strips.values().sum(strip => strip.count_of(cut)) == layout.placements[..done].count(
        it => (it.piece, it.span(layout.strips_run).size()) == cut
      )
    }

    invariant every _, strip in strips {
      every run in strip.runs { run.has_its_size() }
    }

    invariant every k in 0..done {
      strips.has(layout.placements[k].span(layout.strips_run.other()).start)
    }

    invariant every start, strip in strips {
      start == strip.span.start and any k in 0..done {
        layout.opens_strip(k) and layout.placements[k].span(layout.strips_run.other()) == strip.span
      }
    }

    invariant if layout.leads_with_widest() {
      every _, strip in strips {
        every run in strip.runs { run.across <= strip.span.size() }
      }
    }

    (along, across) = (placed.span(layout.strips_run), placed.span(layout.strips_run.other()))
    edit strip = strips.get_or_insert(across.start, Strip { span: across })
    strip.add(Run { piece: placed.piece, along: along.size(), across: across.size() })
  }

  strips.values()
}

spec fn Run.has_its_size(self) -> Bool {
  (@along == @piece.length and @across == @piece.width)
    or (@along == @piece.width and @across == @piece.length)
}

spec fn Strip.copies_of(self, piece: Piece) -> Int {
  @runs.sum(run => if run.piece == piece { run.count } else { 0 })
}

// A cut is a piece, and its size along the strip.
spec fn Strip.count_of(self, cut: (Piece, Int)) -> Int {
  @runs.sum(run => if (run.piece, run.along) == cut { run.count } else { 0 })
}

fn Strip.add(edit self, run: Run) {
  proved require run.count == 1
  claim @span == old @span
  claim every piece: Piece {
    @copies_of(piece) == (old self).copies_of(piece) + Int(piece == run.piece)
  }

  claim every cut: (Piece, Int) {
    @count_of(cut) == (old self).count_of(cut) + Int(cut == (run.piece, run.along))
  }

  if @runs.last() is some(last) and last.piece == run.piece and last.along == run.along {
    @runs[@runs.size - 1].count += 1
  } else {
    @runs.push(run)
  }
}

pub view CuttingSteps(layout: Layout) {
  <div class="stack">
    <h2>"How it's cut"</h2>
    <p class="muted">
      "Cut the strips {layout.strips_run.label.lower_ascii()} first, and then cut each into its pieces. {layout.blade} mm is left for the blade at every cut."
    </p>
    <ol class="cards steps">
      for i, strip in strips_of(layout) key i {
        <li class="card">
          <h3>"Strip {i + 1}: {strip.span.size()} mm wide"</h3>
          for j, run in strip.runs key j { <RunStep run={run} strip_width={strip.span.size()}/> }
        </li>
      }
    </ol>
  </div>
}

view RunStep(run: Run, strip_width: Int) {
  <div class="lettered">
    <Letter piece={run.piece}/>
    <div class="two-lines">
      <span>"{run.count} × {run.piece.name}"</span>
      <small>
        "Cut to {run.along} mm"
        if run.across < strip_width { ", then trim to {run.across} mm" }
      </small>
    </div>
  </div>
}
