// These follow every line that the page draws for a gift, and point at it.
import test_tabs { BrowserTab, css, open_tab, wait }
import ../rules/gift { Pair }
import ../story/notes
import ../testing/driving { give, open_street, turn_to }
import ../testing/reading { curve, heading }
import ../town/favors { Favor }
import ../town/households { Household }

with test_tabs

type Point = (F64, F64)
type Traced { gift: Gift, points: List<Point> }

// Points along a path that's a single cubic curve.
fn trace_curve(tab: BrowserTab, gift: Gift, selector: Str) -> Traced {
  [(x0, y0), (x1, y1), (x2, y2), (x3, y3)] = curve(tab, selector)
  points = List.filled_by(1001, i => {
    t = F64(i) / 1000.0
    u = 1.0 - t
    (a, b, c, d) = (u * u * u, 3.0 * u * u * t, 3.0 * u * t * t, t * t * t)
    (a * x0 + b * x1 + c * x2 + d * x3, a * y0 + b * y1 + c * y2 + d * y3)
  })

  Traced { gift, points }
}

fn cell(at: Point) -> (Int, Int) {
  (at.0.round().to_int_clamped(), at.1.round().to_int_clamped())
}

// The gifts whose lines pass within two units of each place.
fn passers(lines: [Traced]) -> Map<(Int, Int), Set<Gift>> {
  var found = Map<(Int, Int), Set<Gift>>()
  for line in lines {
    for (x, y) in Set.of(line.points.map(cell)) {
      for dx in -2..=2 {
        for dy in -2..=2 {
          _ = found.get_or_insert((x + dx, y + dy), Set()).add(line.gift)
        }
      }
    }
  }

  found
}

fn heading_at(tab: BrowserTab, drawing: Str, at: Point) -> Text {
  tab.point_at(css(drawing), at.0, at.1)
  heading(tab)
}

// Each line is tried where it's in the open and on its own: at the middle, at either end, and just
// beside another favor's line, which mustn't answer for it.
fn expect_stories(tab: BrowserTab, drawing: Str, lines: [Traced], is_open: fn(Point) -> Bool) {
  passing = passers(lines)
  for line in lines {
    open = line.points.filter(it => is_open(it))
    is_alone = open.map(it => passing.get(cell(it))?.size == 1)
    alone = List.filled_by(open.size, i => i).filter(i => is_alone[i])

    // In a week, the kindling's line runs along the rolls' wherever it's in the open. It still has
    // to answer somewhere.
    if alone.is_empty() and line.gift == :recorded(:kindling) {
      expect open.any(it => heading_at(tab, drawing, it) == notes.on_gift(line.gift).0)
      continue
    }

    middle = alone[alone.size / 2]
    beside = alone.first_where(i => is_alone.get(i + 1) == false) else middle
    for i in Set.of([middle, alone[0], alone[alone.size - 1], beside]) {
      expect (open[i], heading_at(tab, drawing, open[i])) == (open[i], notes.on_gift(line.gift).0)
    }
  }
}

fn street_lines(tab: BrowserTab) -> List<Traced> {
  Favor.all.flat_map(favor => {
    if not Gift.recorded(favor).involves(:brandl) {
      arch: List<Traced> = [
        trace_curve(tab, :recorded(favor), "#bond-{favor.name} [stroke-linecap]"),
      ]
      return arch
    }

    kind = ".from-{favor.giver.name}.to-{favor.receiver.name}"
    List.filled_by(
      tab.count(css(kind)),
      i => trace_curve(tab, :recorded(favor), ":nth-child({i + 1} of {kind}) .thread"),
    )
  })
}

// Clear of both rows of houses, and of the cottages between them.
fn is_roadway(at: Point) -> Bool { 148.0 < at.1 < 286.0 or 362.0 < at.1 < 490.0 }

test "every line in the street tells its own favor's story" {
  set_time_limit(300s)
  tab = open_street()
  lines = street_lines(tab)
  expect lines.size == tab.count(css(".line"))
  expect_stories(tab, "#street", lines, is_roadway)
}

test "where a line reaches a house or a cottage, that keeps its story and its click" {
  set_time_limit(120s)
  tab = open_street()
  for line in street_lines(tab).filter(it => it.gift.involves(:brandl)) {
    for (who, at) in [
      (line.gift.giver(), line.points[0]),
      (line.gift.receiver(), line.points[1000]),
    ] {
      expect heading_at(tab, "#street", at)
        .starts_with(if who == :brandl { "Ilka Brandl’s diary" } else { who.title })
    }
  }

  // The soup's arrowhead is here.
  tab.point_at(css("#street"), 559.2, 520.0)
  tab.pointer_down()
  tab.pointer_up()
  expect tab.is_visible(css("#week")) and tab.texts(css("#date")) == ["Week 41 12 October"]
}

// Below the days, and above or between the cottages.
fn is_open_ground(at: Point) -> Bool {
  at.1 > 478.0 and (at.1 < 512.0 or (at.0 % 200.0 - 100.0).abs() > 70.0)
}

test "every line in a week tells its gift's story, and leaves the house and cottages theirs" {
  set_time_limit(120s)
  tab = open_tab("/")
  tab.click(each("Bread", "Banknotes"))
  wait(2s)
  var seen = Set<Gift>()
  for date in ["16 February", "13 April", "2 November", "28 December"] {
    turn_to(tab, date)
    lines = Favor.all
      .filter(it => tab.count(css("#gift-{it.name}")) > 0)
      .map(it => trace_curve(tab, :recorded(it), "#gift-{it.name} :is(.thread, .between)"))
    expect lines.size == tab.count(css(".gift-line"))
    expect_stories(tab, "#week", lines, is_open_ground)
    for line in lines {
      _ = seen.add(line.gift)
      for (who, at) in [
        (line.gift.giver(), line.points[60]),
        (line.gift.receiver(), line.points[940]),
      ] {
        expect heading_at(tab, "#week", at)
          .starts_with(if who == :brandl { "Prices" } else { who.title })
      }
    }
  }

  expect seen.size == Favor.all.size
}

// Each has a recorded gift's pair and middle, or is the way back of one that's also penciled.
fn pencil_lookalikes(tab: BrowserTab) -> List<Gift> {
  wanted: List<(Household, Household, Int, Int)> = [
    (:lenz, :brandl, 3, 155), (:lenz, :havel, 4, 122), (:havel, :lenz, 1, 0),
    (:tull, :brandl, 1, 0), (:brandl, :tull, 1, 0),
  ]

  wanted.map(((giver, receiver, loaves, brought)) => {
    give(tab, giver, receiver, loaves, brought)
    Gift.penciled(Pair { giver, receiver })
  })
}

test "in a week, penciled lines and the recorded ones beside them each tell their own story" {
  set_time_limit(120s)
  tab = open_tab("/")
  gifts = pencil_lookalikes(tab) + [Gift.recorded(:bread), Gift.recorded(:rolls)]
  for gift in gifts {
    line = trace_curve(tab, gift, "#gift-{gift.name()} :is(.thread, .between)")
    expect answers_mostly(tab, "#week", line, is_open_ground)
  }
}

test "in the street, penciled lines and the recorded ones beside them each tell their own story" {
  set_time_limit(300s)
  tab = open_tab("/")
  gifts = pencil_lookalikes(tab) + [Gift.recorded(:rolls)]
  tab.click("Pull back")
  wait(1s)
  for gift in gifts {
    line = trace_curve(tab, gift, "#bond-{gift.name()} :is(.thread, .arch)")
    expect answers_mostly(tab, "#street", line, is_roadway)
  }

  // The bread's sixteenth week is this one.
  bread = trace_curve(tab, :recorded(:bread), "#bond-bread :nth-child(16 of .line) .thread")
  expect answers_mostly(tab, "#street", bread, is_roadway)
}

// Lines cross, so this tries nine places along one, of which most have to answer for it.
fn answers_mostly(tab: BrowserTab, drawing: Str, line: Traced, is_open: fn(Point) -> Bool) -> Bool {
  open = line.points.filter(it => is_open(it))
  told = List.filled_by(9, i => heading_at(tab, drawing, open[(i + 1) * open.size / 10]))
  told.count(it => it == notes.on_gift(line.gift).0) >= 5
}
