// A roof's cross-section, as SVG paths. At any hour it has three layers, which are together as
// thick as the wage: what's saved lies on the rafters, what's spent above that, and what's spoiled
// on top.
import ../rules/calendar { Hour, hours_per_week }
import ../rules/purse { Purse }
import ../rules/roof { Notch, Roof }
import ../rules/tally { Tally }
import ../town/records
import ./frame { Frame }

pub data Layers { saved: F64, spent: F64, spoiled: F64 }

pub fn Layers.wage(self) -> F64 { @saved + @spent + @spoiled }

type Sample { hour: Hour, layers: Layers, has_notes: Bool }

pub type Section {
  pub readonly frame: Frame,
  // The thickness of the whole wage.
  pub readonly thickness: F64,
  // From 0 when the roof is measured in bread, to 1 when it's in banknotes.
  swell: F64,
  samples: List<Sample> = [],
}

pub fn Section.new(roof: Roof, frame: Frame, swell: F64) -> Section {
  // A small roof needs fewer points. Both steps land on the ridge.
  step = if frame.width > 200.0 { 1 } else { 12 }
  var section = Section { frame, swell, thickness: wage_thickness(roof.payday, frame, swell) }
  for hour in 0..=hours_per_week {
    notch = roof.notches.first_where(it => it.purchase.hour == hour)
    if notch is some(first) { section.add(hour, first.before) }
    if notch is not none or hour % step == 0 { section.add(hour, roof.purse_at(hour)) }
  }

  section
}

fn Section.add(edit self, hour: Hour, held: Purse) {
  @samples.push(Sample { hour, layers: @layers(held), has_notes: held.notes.saved > 0 })
}

// Both units share one scale, on which a loaf is as thick as the notes that bought it on 5 January.
// The two can differ a hundred million times over, so a roof swells by a ratio and not by a sum.
fn wage_thickness(payday: Purse, frame: Frame, swell: F64) -> F64 {
  in_bread = F64(payday.bread.wage)
  in_notes = F64(payday.notes.wage * purse.slices_per_loaf) / F64(records.opening_price)
  in_bread.pow(1.0 - swell) * in_notes.pow(swell) * frame.slice_thickness
}

pub fn Section.layers(self, held: Purse) -> Layers {
  Layers {
    saved: @thickness_of(held, it => it.saved),
    spent: @thickness_of(held, it => it.spent),
    spoiled: @thickness_of(held, it => it.spoiled),
  }
}

fn Section.thickness_of(self, held: Purse, part: fn(Tally) -> Int) -> F64 {
  of_bread = F64(part(held.bread)) / F64(max(held.bread.wage, 1))
  of_notes = F64(part(held.notes)) / F64(max(held.notes.wage, 1))
  @thickness * (of_bread * (1.0 - @swell) + of_notes * @swell)
}

// The shape between two heights, along the top from left to right and then back along the bottom.
fn Section.band(
  self,
  samples: [Sample],
  top: fn(Layers) -> F64,
  bottom: fn(Layers) -> F64,
) -> Text {
  upper = samples.map(it => @frame.above(it.hour, top(it.layers)))
  lower = samples.reversed().map(it => @frame.above(it.hour, bottom(it.layers)))
  "M{(upper + lower).join("L")}Z"
}

// Notes that won't buy a slice have no thickness, but they still carry the roof on as a hairline.
pub fn Section.saved(self) -> Text {
  last = @samples.find_where(it => not it.has_notes) else (@samples.size - 1)
  @band(@samples[..last + 1], it => it.saved, _ => 0.0)
}

pub fn Section.spoiled(self) -> Text { @band(@samples, it => it.wage(), it => it.saved + it.spent) }

// The strip of roof that a purchase took away, from its notch onward for `hours`.
pub fn Section.strip(self, notch: Notch, hours: Int = hours_per_week) -> Text {
  from = notch.purchase.hour
  (before, after) = (@layers(notch.before).spent, @layers(notch.after).spent)
  samples = @samples.filter(it => from <= it.hour <= from + hours)
  @band(samples, it => it.saved + it.spent - before, it => it.saved + it.spent - after)
}
