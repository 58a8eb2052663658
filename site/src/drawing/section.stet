// A roof's cross-section, as SVG paths. At any hour it has three layers, which are together as
// thick as the wage: what's saved lies on the rafters, what's spent above that, and what's spoiled
// on top.
import ../rules/calendar { Hour, hours_per_week }
import ../rules/purse { Purse }
import ../rules/roof { Notch, Roof }
import ./frame { Frame }

pub data Layers { saved: F64, spent: F64, spoiled: F64 }

pub fn Layers.wage(self) -> F64 { @saved + @spent + @spoiled }

type Sample { hour: Hour, layers: Layers }

pub type Section { pub readonly frame: Frame, samples: List<Sample> = [] }

pub fn Section.new(roof: Roof, frame: Frame) -> Section {
  // A small roof needs fewer points. Both steps land on the ridge.
  step = if frame.width > 200.0 { 1 } else { 12 }
  var section = Section { frame }
  for hour in 0..=hours_per_week {
    notch = roof.notches.first_where(it => it.purchase.hour == hour)
    if notch is some(first) { section.add(hour, first.before) }
    if notch is not none or hour % step == 0 { section.add(hour, roof.purse_at(hour)) }
  }

  section
}

fn Section.add(edit self, hour: Hour, purse: Purse) {
  @samples.push(Sample { hour, layers: @layers(purse) })
}

pub fn Section.layers(self, purse: Purse) -> Layers {
  scale = @frame.slice_thickness
  Layers {
    saved: F64(purse.bread.saved) * scale,
    spent: F64(purse.bread.spent) * scale,
    spoiled: F64(purse.bread.spoiled) * scale,
  }
}

// The shape between two heights, along the top from left to right and then back along the bottom.
fn Section.band(
  self,
  samples: [Sample],
  top: fn(Layers) -> F64,
  bottom: fn(Layers) -> F64,
) -> Text {
  upper = samples.map(it => @frame.above(it.hour, top(it.layers)))
  lower = samples.reversed().map(it => @frame.above(it.hour, bottom(it.layers)))
  "M{(upper + lower).join("L")}Z"
}

pub fn Section.saved(self) -> Text {
  last = @samples.find_where(it => it.layers.saved == 0.0) else (@samples.size - 1)
  @band(@samples[..last + 1], it => it.saved, _ => 0.0)
}

pub fn Section.spoiled(self) -> Text { @band(@samples, it => it.wage(), it => it.saved + it.spent) }

// The strip of roof that a purchase took away, from its notch onward for `hours`.
pub fn Section.strip(self, notch: Notch, hours: Int = hours_per_week) -> Text {
  from = notch.purchase.hour
  (before, after) = (@layers(notch.before).spent, @layers(notch.after).spent)
  samples = @samples.filter(it => from <= it.hour <= from + hours)
  @band(samples, it => it.saved + it.spent - before, it => it.saved + it.spent - after)
}
