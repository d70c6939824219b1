// One-dimensional consolidation of layered ground, by finite volumes and implicit time steps.
//
// A load is first carried by the water in the soil, and passes to the grains as the water leaves.
// Each cell stores the part that its grains carry, so its water pressure is the load less that.
// In this form a step adds and multiplies only positive numbers, so it stays accurate even where
// sand lies against clay a billion times tighter.
import math { pi }
import ./soil { Layer, Soil }
import ./units { Metres }

const days_per_year = 365.25
const steps_per_day = 24

// How many cells lie on each side of a band's middle one. The most bounds the work, and is enough
// for 100 m of clay with a cv of 0.1.
const fewest_cells_per_side = 20
const most_cells_per_side = 300

// The percentage of the entered cv and ch that the ground drains at.
pub type Pace = Int where 1 <= it <= 100

// A thin slice of one layer. Flows are in metres of water for each kPa of difference, in one step.
type Cell {
  layer: Size,
  storage: F64,     // metres of settlement for each kPa that the grains take up
  resistance: F64,  // to vertical flow, from the cell's middle to either face
  to_drains: F64,
  stress_kpa: F64 = 0.0,
}

// One cell's equation for a step, after the cells above it have been eliminated.
type Equation { outlet: F64, from_above: F64, from_below: F64, inverse_pivot: F64 }

pub type Ground {
  layers: List<Layer>,
  cells: List<Cell>,
  equations: List<Equation>,
  pub readonly load_kpa: F64 = 0.0,
}

fn per_step(per_year: F64) -> F64 { per_year / (days_per_year * F64(steps_per_day)) }

// How far down a layer a cell begins, from 0 to 1. Cells are thinnest at the layer's faces, where
// the pressure changes most sharply.
fn cell_top(index: Int, count: Int) -> F64 { (1.0 - (pi * F64(index) / F64(count)).cos()) / 2.0 }

// In its first day, a layer only gives up the water in a skin at each face. Cells that are too
// thick to follow that let too little into the next layer, which then seems stronger than it is. So
// there are enough to make the outermost, which is (π / 2 / count)² of the band, a twentieth of the
// skin. The count is odd so that a cell sits at the middle, where the water stays longest.
fn cell_count(cv_m2_per_year: F64, band_m: Metres) -> Int {
  skin_m = (cv_m2_per_year / days_per_year).sqrt()
  count = pi / 2.0 * (20.0 * F64(band_m) / skin_m).sqrt()
  2 * (count / 2.0).to_int_clamped(fewest_cells_per_side, most_cells_per_side) + 1
}

// The cells for a thickness of one layer, which drains run through from top to bottom or not at
// all.
fn cut_band(index: Size, layer: Layer, band_m: Metres, cv: F64, decay_per_year: F64) -> List<Cell> {
  permeability = per_step(cv) * layer.strain_per_kpa()
  count = cell_count(cv, band_m)
  List.filled_by(count, at => {
    thickness = F64(band_m) * (cell_top(at + 1, count) - cell_top(at, count))
    storage = layer.strain_per_kpa() * thickness
    Cell {
      layer: index,
      storage,
      resistance: thickness / 2.0 / permeability,
      to_drains: storage * per_step(decay_per_year),
    }
  })
}

// A layer in which the drains end is cut there, and treated as two.
fn cut_into_cells(soil: Soil, pace: Pace) -> List<Cell> {
  share = F64(pace) / 100.0  // This is exactly 1 at full pace.
  var cells = List<Cell>(), top_m: Metres = 0
  for index, layer in soil.layers {
    cv = share * layer.cv_m2_per_year
    var undrained_m: Metres = layer.thickness_m
    if soil.drains is some(drains) and drains.depth_m > top_m {
      drained_m = min(drains.depth_m - top_m, layer.thickness_m)
      decay = drains.decay_per_year(share * (layer.ch_m2_per_year else layer.cv_m2_per_year))
      cells.append(cut_band(index, layer, drained_m, cv, decay))
      undrained_m -= drained_m
    }

    if undrained_m > 0 { cells.append(cut_band(index, layer, undrained_m, cv, 0.0)) }
    top_m += layer.thickness_m
  }

  cells
}

// The forward half of the Thomas algorithm, which is the same for every step.
fn eliminate(cells: [Cell], is_base_open: Bool) -> List<Equation> {
  var equations = List<Equation>(), from_above = 0.0, share_kept_above = 0.0
  for at, cell in cells {
    is_last = at == cells.size - 1
    var outlet = cell.to_drains
    if at == 0 { outlet += 1.0 / cell.resistance }
    if is_last and is_base_open { outlet += 1.0 / cell.resistance }

    from_below = if is_last { 0.0 } else { 1.0 / (cell.resistance + cells[at + 1].resistance) }
    kept = cell.storage + outlet + from_above * share_kept_above
    inverse_pivot = 1.0 / (kept + from_below)
    equations.push(Equation { outlet, from_above, from_below, inverse_pivot })
    from_above = from_below
    share_kept_above = kept * inverse_pivot
  }

  equations
}

pub fn Ground.new(soil: Soil, pace: Pace = 100) -> Ground {
  cells = cut_into_cells(soil, pace)
  equations = eliminate(cells, soil.drainage is :top_and_bottom)
  Ground { layers: soil.layers, cells, equations }
}

// Sets the weight of all the fill. It can only grow, since swelling isn't modelled.
pub fn Ground.raise_load_to(edit self, load_kpa: F64) {
  require load_kpa >= @load_kpa

  @load_kpa = load_kpa
}

fn Ground.step(edit self) {
  var above = 0.0
  for at, equation in @equations {
    edit cell = @cells[at]
    known = cell.storage * cell.stress_kpa + equation.outlet * @load_kpa
    above = (known + equation.from_above * above) * equation.inverse_pivot
    cell.stress_kpa = above
  }

  var below = 0.0
  for at, equation in reverse @equations {
    edit cell = @cells[at]
    below = cell.stress_kpa + equation.from_below * equation.inverse_pivot * below
    cell.stress_kpa = below
  }
}

pub fn Ground.pass_day(edit self) {
  for _ in 0..steps_per_day { @step() }
}

pub fn Ground.settlement_m(self) -> F64 { @cells.sum(cell => cell.storage * cell.stress_kpa) }

// What the ground would still settle if the fill gave way to a lasting load. A depth that's been
// squeezed harder than that load doesn't make up for one that hasn't, since clay barely swells
// back.
pub fn Ground.still_to_come_m(self, load_kpa: F64) -> F64 {
  @cells.sum(cell => cell.storage * max(load_kpa - cell.stress_kpa, 0.0))
}

// The stress at the face between two cells, where the flow out of one is the flow into the other.
fn stress_between(above: Cell, below: Cell) -> F64 {
  share = above.resistance / (above.resistance + below.resistance)
  above.stress_kpa + share * (below.stress_kpa - above.stress_kpa)
}

// The undrained strength at the weakest depth. That can be at a layer's very face, if the next one
// is still pushing water into it, and there the nearest cell's middle would overstate it.
pub fn Ground.strength_kpa(self) -> F64 {
  var weakest = F64.infinity()
  for at, cell in @cells {
    layer = @layers[cell.layer]
    weakest = min(weakest, layer.strength_under(cell.stress_kpa))
    if at > 0 and @cells[at - 1].layer != cell.layer {
      above = @cells[at - 1]
      stress_kpa = stress_between(above, cell)
      weakest = min(weakest, layer.strength_under(stress_kpa))
      weakest = min(weakest, @layers[above.layer].strength_under(stress_kpa))
    }
  }

  weakest
}

// The highest water pressure that the fill causes, at any depth.
pub fn Ground.water_pressure_kpa(self) -> F64 {
  var highest = 0.0
  for cell in @cells { highest = max(highest, @load_kpa - cell.stress_kpa) }
  highest
}
