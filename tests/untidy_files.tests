// Generated files with every kind of row, against a plain model of the command.
import server/scenarios { run_command }
import /src/main { with_tool }
import /src/numbers { Number }

// With so few names and depths, generated rows often share a pit, touch and overlap.
pub type PitName = west | east | north
pub type Top = Int where 0 <= it <= 11
pub type Thickness = Int where 0 <= it <= 3
pub type Commas = Int where 0 <= it <= 5
pub type Clay = measured(i8) | empty | not_available | mistyped

// what a script added to a depth, in its 14th decimal place
pub type Noise = Int where -1 <= it <= 1

pub data Layer {
  pit: PitName,
  top: Top,
  thickness: Thickness?,
  top_noise: Noise,
  bottom_noise: Noise,
  clay: Clay,
  is_quoted: Bool,
}

pub type Line = layer(Layer) | blank(Commas)
pub type Lines = List<Line> where it.size <= 12

// A layer that isn't given a thickness goes down without end.
fn Layer.covers(self, depth: Int) -> Bool {
  @top <= depth and (@thickness is not some(thickness) or depth < @top + thickness)
}

type FineDepth = Decimal(14)

fn noisy_text(depth: Int, noise: Noise) -> Text {
  if noise == 0 { "{depth}" } else { FineDepth.units(depth * 100_000_000_000_000 + noise).text() }
}

fn line_text(line: Line) -> Text {
  match line {
    :blank(commas) => " {",".repeat(commas)}"
    :layer(layer) => {
      name = if layer.is_quoted { " \"{layer.pit.name}\" " } else { "{layer.pit.name}" }
      clay = match layer.clay {
        :measured(value) => "{value}"
        :empty => ""
        :not_available => "NA"
        :mistyped => "<1"
      }

      bottom = match layer.thickness {
        some(thickness) => noisy_text(layer.top + thickness, layer.bottom_noise)
        none => if layer.top % 2 == 0 { "" } else { "NA" }
      }

      "{bottom}, {clay} ,{name},{noisy_text(layer.top, layer.top_noise)}"
    }
  }
}

pub fn file_text(lines: [Line]) -> Text {
  "Bottom,clay,Pit,Top\n{lines.map(line => line_text(line)).join("\n")}"
}

fn is_at_fault(layer: Layer, layers: [Layer]) -> Bool {
  for depth in 0..20 {
    if not layer.covers(depth) { continue }
    if layers.count(other => other.pit == layer.pit and other.covers(depth)) > 1 { return true }
  }

  if layer.thickness == 0 and layer.top_noise != layer.bottom_noise {
    return layer.top_noise > layer.bottom_noise
  }

  has_no_extent = layer.thickness is none | some(0)
  layer.clay is :mistyped or (has_no_extent and layer.clay is :measured(_))
}

// The mean and the coverage from 2 to 12, from slices that are one unit thick.
fn modeled_cells(pit: PitName, layers: [Layer]) -> Text {
  var sum = 0, count = 0
  for depth in 2..12 {
    for layer in layers {
      if layer.pit == pit and layer.covers(depth) and layer.clay is :measured(value) {
        sum += value
        count += 1
      }
    }
  }

  if count == 0 { return ",0" }
  mean = Number.whole(sum).divided_by(count).rounded(6, :half_up)
  if count == 10 { "{mean},1" } else { "{mean},0.{count}" }
}

test "an untidy file gives a model's rows, and just its faulty lines are named" (lines: Lines)
    with scenarios {
  layers = lines.filter_map(line => if line is :layer(layer) { layer } else { none })
  var pits = List<PitName>(), expected = "pit,top,bottom,property,mean,coverage\n"
  for layer in layers { pits.push_unique(layer.pit) }
  for pit in pits {
    if layers.any(layer => layer.pit == pit and is_at_fault(layer, layers)) { continue }
    expected.add("{pit.name},2,12,clay,{modeled_cells(pit, layers)}\n")
  }

  with_tool(() => {
    found = run_command("- --intervals 2-12", input: file_text(lines))
    expect found.stdout == expected
    expect found.exit_code == if layers.any(layer => is_at_fault(layer, layers)) { 1 } else { 0 }

    for at, line in lines {
      naming = found.stderr.lines().filter(message => {
        message.contains("line {at + 2}:") or message.contains("line {at + 2} (")
      })

      if line is :layer(layer) and is_at_fault(layer, layers) {
        expect naming.size > 0
        expect naming.all(message => message.starts_with("harmonize: pit {layer.pit.name} is "))
      } else {
        expect naming.is_empty()
      }
    }
  })
}
