import ./plan { Station }
import ./random_plans { Draw, random_plan }
import ./samples { plan_of }

test "the sequence has each move's times, and what the chambers hold afterward" {
  expect sequence(plan_of("Bo AB iA", [(1, 20, 15), (2, 100, none)])) == """
    move,from,to,start_ms,arm_wait_ms,cause,pick_ms,done_ms,wafer_wait_ms,cycle_ms,A holds,A ready_ms,B holds,B ready_ms
    start,,,,,,,,,130,W2,20,W1,15
    1,B,Out,0,5,B process,15,25,0,130,W2,20,,
    2,A,B,25,0,,35,45,15,130,,,W2,145
    3,In,A,45,65,A limit,120,130,,130,W3,150,W2,145

    """
}

test "a wafer that finished in the last cycle has a negative time" {
  expect sequence(plan_of("Bo AB iA", [(1, 5, none), (2, 7, none)])).lines()[1]
    == "start,,,,,,,,,60,W2,5,W1,-13"
}

test "a cycle that's invalid, or in which a wafer overstays, isn't exported" {
  expect sequence(plan_of("iA", [(1, 5, none)])) fails NotSafe {}
  expect sequence(plan_of("Bo AB iA", [(1, 5, 24), (2, 7, none)])) fails NotSafe {}
}

test "a name can't break a row" {
  var named = plan_of("iA Ao", [(1, 5, none)])
  named.chambers[0].name = `a,"b"`
  expect sequence(named).lines()[2].contains(`"a,""b"""`)
}

type Record = Map<Text, Text>

fn records(text: Str) -> List<Record> {
  var reader = csv.named_reader(text, ','), all = List<Record>()
  while reader.next() {
    all.push(
      Map.of_pairs(List.filled_by(reader.row.size, at => (reader.names[at], reader.row[at])))
    )
  }

  all
}

fn number(record: Record, column: Str) -> Int {
  record[column].to_int() else panic("{column} isn't a number")
}

data Wafer { ready: Int, label: Text }

// A controller that knows the tool, and takes the sequence from nothing but the exported text.
type Controller { plan: Plan, at: Station, now: Int = 0, wafers: Map<Station, Wafer> = Map() }

fn Controller.station(self, name: Str) -> Station {
  @plan.stations().first_where(station => @plan.name_of(station) == name) else panic("no {name}")
}

fn Controller.travel_to(edit self, station: Station) {
  if station != @at { @now += @plan.travel[(@at, station)] }
  @at = station
}

// Makes a row's move in the cycle that began at `zero`.
fn Controller.make(edit self, row: Record, zero: Int) {
  expect @now == zero + number(row, "start_ms") and number(row, "arm_wait_ms") >= 0
  expect row["cause"].is_empty() == (number(row, "arm_wait_ms") == 0)
  @travel_to(@station(row["from"]))
  @now += number(row, "arm_wait_ms")
  expect @now == zero + number(row, "pick_ms")

  var label: Text = if row["to"] == "Out" { "" } else { row["{row["to"]} holds"] }
  if @at is :chamber(source) {
    wafer = @wafers.swap_remove(@at) else panic("it picked from an empty chamber")
    waited = @now - wafer.ready
    expect waited == number(row, "wafer_wait_ms")
    expect 0 <= waited <= (@plan.chambers[source].max_wait else waited)
    label = wafer.label
  } else {
    expect row["wafer_wait_ms"] == "" and not @wafers.any((_, wafer) => wafer.label == label)
  }

  @now += @plan.pick + @plan.place
  @travel_to(@station(row["to"]))
  expect @now == zero + number(row, "done_ms") and not @wafers.has(@at)
  if @at is :chamber(target) {
    @wafers[@at] = Wafer { ready: @now + @plan.chambers[target].process, label }
  }
}

// What a row says is in the chambers, in the cycle that began at `zero`.
fn stated_wafers(plan: Plan, row: Record, zero: Int) -> Map<Station, Wafer> {
  var wafers = Map<Station, Wafer>()
  for index, chamber in plan.chambers {
    (label, ready) = (row["{chamber.name} holds"], "{chamber.name} ready_ms")
    expect label.is_empty() == row[ready].is_empty()
    if label != "" {
      wafers[:chamber(index)] = Wafer { ready: zero + number(row, ready), label }
    }
  }

  wafers
}

// Returns false if the plan isn't exported.
fn replay(plan: Plan) -> Bool {
  rows = records(sequence(plan) catch NotSafe(_) { return false })
  expect rows.size == plan.moves.size + 1 and rows[0]["move"] == "start"
  times = timetable.of(plan)
  var controller = Controller { plan, at: plan.moves[plan.moves.size - 1].to }
  controller.wafers = stated_wafers(plan, rows[0], 0)
  for lap in 0..2 {
    zero = lap * number(rows[0], "cycle_ms")
    for index, move in plan.moves {
      row = rows[index + 1]
      expect number(row, "move") == index + 1 and row["cycle_ms"] == rows[0]["cycle_ms"]
      expect row["from"] == plan.name_of(move.from) and row["to"] == plan.name_of(move.to)
      expect row["cause"] == (report.cause_of_wait(plan, times, index)?.words(plan) else "")
      controller.make(row, zero)
      expect controller.wafers == stated_wafers(plan, row, zero)
    }

    // The next cycle finds the tool as the start row says, and numbers its wafers afresh.
    expect controller.now == zero + number(rows[0], "cycle_ms")
    next = stated_wafers(plan, rows[0], controller.now)
    expect next.size == controller.wafers.size
    expect next.all((station, wafer) => controller.wafers[station].ready == wafer.ready)
    controller.wafers = next
  }

  true
}

fn is_on_time(plan: Plan) -> Bool {
  times = timetable.of(plan) catch _ { return false }
  times.rows.all(row => row.overstay == 0)
}

test "a controller that follows the text breaks no rule, and finds what each cell says" (
  seed: u64,
  draw: Draw,
) {
  for plan in [random_plan(seed), draw.plan()] { expect replay(plan) == is_on_time(plan) }
}

test "names with commas, quotes or spaces keep their own columns" (seed: u64) {
  var named = random_plan(seed)
  for index, edit chamber in named.chambers {
    chamber.name = [`a,"b"`, "é holds", `"`][index % 3].repeat(1 + index / 3)
    chamber.max_wait = none
  }

  expect replay(named)
}
