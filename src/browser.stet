// Where the user is in the comparison. This module knows nothing about how that's drawn.
import time { Date }
import ./bridge { Bridge, Cause }
import ./contacts { Contacts }
import ./drill { Level, Row }
import ./findings { Finding }
import ./long_weeks { Limit }
import ./marks
import ./pairing { Pair }
import ./pay { Address, Run }
import ./stakes { Stakes }
import ./ticks { Tick }

pub data Source { file_name: Text, week: Date }

// A bookmark. `pair` is its position, or none if the files have changed and no longer have it.
pub data Call { written: Address, key: Address, pair: Size? }

// The list of calls opens over one of the other screens, and closing it shows that one again.
pub type Screen = level | findings | calls(over: Backdrop)
pub type Backdrop = level | findings

// A place in the list of findings, and in the level behind it. `top` is the first on the screen.
data Place { trail: pay.Trail, cause: Cause?, selected: Size, selected_finding: Size, top: Size }

// The state is copied for each key, so what can be large is Frozen.
pub type Browser {
  pub readonly last: Source,
  pub readonly this: Source,
  pub readonly pairs: Frozen<List<Pair>>,
  pub readonly contacts: Frozen<Contacts>,
  pub readonly findings: Frozen<List<Finding>>,
  pub readonly screen: Screen = :level,
  pub readonly trail: pay.Trail = [],
  // This is none for the whole change.
  pub readonly cause: Cause? = none,
  // `go_to` works out these five from the trail and the cause.
  pub readonly first_pair: Size,
  pub readonly total: Bridge,
  pub readonly rows: Frozen<List<Row>>,
  pub readonly listed: Frozen<List<Size>>,
  pub readonly stakes: Stakes,
  pub selected: Size = 0,
  // These are the marks that are saved. A change waits in `unsaved` for main to make it.
  pub readonly calls: Frozen<List<Call>> = Frozen.of([]),
  pub readonly ticks: Frozen<List<Tick>> = Frozen.of([]),
  // The positions of the findings that those ticks hold for.
  pub readonly ticked: Frozen<Set<Size>> = Frozen.of(Set()),
  pub unsaved: marks.Change? = none,
  // Whether there's a file for reports, and whether main has yet to write one that was asked for.
  pub can_report: Bool = false,
  pub wants_report: Bool = false,
  pub selected_call: Size = 0,
  // These two are positions in `listed`.
  pub selected_finding: Size = 0,
  pub top_finding: Size = 0,
  // Where Esc returns to from a finding's lines. A pair's own list can be opened from those.
  ways_back: List<Place> = [],
  // A message that stays until the next key.
  pub notice: Text = "",
}
  // The totals and the rows are those of the level and the cause that are open, and never stale.
  claim drill.is_total(@total, @pairs.value, @trail)
  claim @first_pair < @pairs.size and @pairs[@first_pair].address.is_under(@trail)
  claim if drill.next_level(@trail) is some(level) {
    @rows.value == drill.rows(@pairs.value, @trail, level, @cause)
  } else {
    @rows.is_empty()
  }

  // So are the findings that are listed, and the count and the totals of those that aren't ticked.
  claim stakes.is_listing(@listed.value, @findings.value, @pairs.value, @trail)
  claim stakes.is_total(@stakes, @findings.value, @listed.value, @ticked.value)

  // A finding is ticked just if there's a tick for its pay as that is now.
  claim every finding in @findings.value { finding.pair < @pairs.size }
  claim every at in 0..@findings.size {
    finding = @findings[at]
    @ticked.has(at) == @ticks.has(ticks.tick_for(finding, @pairs[finding.pair], @this.week))
  }

  // Neither browsing nor a tick ever changes the comparison or a finding.
  claim every method {
    @pairs.value == old @pairs.value and @findings.value == old @findings.value
  }

  // A call has its own pair, and is only said to have gone if there's none.
  claim every call in @calls.value {
    if call.pair is some(at) {
      at < @pairs.size and @pairs[at].address == call.key
    } else {
      every pair in @pairs.value { pair.address != call.key }
    }
  }

pub fn Browser.new(last: Run, this: Run, max_hours: Limit = long_weeks.usual_limit) -> Browser {
  claim if succeeds { result.pairs.value == pairing.pair_up(last, this) }
  claim if succeeds {
    result.findings.value == findings.find(result.pairs.value, max_hours)
  }

  pairs = pairing.pair_up(last, this)
  found = findings.find(pairs, max_hours)
  listed = stakes.within(found, pairs, [])
  Browser {
    last: Source { file_name: last.file_name, week: last.week },
    this: Source { file_name: this.file_name, week: this.week },
    contacts: Frozen.of(Contacts.new(last, this)),
    first_pair: first_within(pairs, []),
    total: drill.total(pairs, []),
    rows: Frozen.of(rows_within(pairs, [], none)),
    stakes: stakes.total(found, listed, Set()),
    listed: Frozen.of(listed),
    findings: Frozen.of(found),
    pairs: Frozen.of(pairs),
  }
}

// Returns what the rows are, or none at the bottom, where there's just one pair.
pub fn Browser.level(self) -> Level? { drill.next_level(@trail) }

// Returns the level's findings in the order in which they're given above a pair's lines.
pub fn Browser.listed_by_reason(self) -> List<Size> {
  @listed.sorted_by(at => Int(@findings[at].reason()))
}

pub fn Browser.open(edit self) {
  // The level that opens has the figures of the row that was selected.
  claim if (old @rows).get(old @selected) is some(row) {
    @trail == old @trail + [row.key]
      and every figure: drill.Figure { figure.of(@total) == figure.of(row.bridge) }
  }

  row = @rows.get(@selected) else return
  @go_to(@trail + [row.key], @cause)
}

pub fn Browser.back(edit self) {
  match @screen {
    :calls(_) => @toggle_calls()
    :findings => @toggle_findings()
    :level => @leave_level()
  }
}

fn Browser.leave_level(edit self) {
  if @ways_back.pop() is some(place) { return @return_to(place) }
  came_from = @trail.last() else return
  @go_to(copy @trail[..@trail.size - 1], @cause, came_from)
}

pub fn Browser.choose(edit self, cause: Cause?) { @go_to(@trail, cause) }

// Moves through the whole change and the five causes, and goes round at the ends.
pub fn Browser.step_cause(edit self, steps: Int) {
  position = if @cause is some(cause) { Int(cause) + 1 } else { 0 }
  @choose(Cause.all.get((position + steps).floor_mod(Cause.all.size + 1) - 1))
}

pub fn Browser.set_bookmarks(edit self, bookmarks: [Address]) {
  claim @calls.map(call => call.written) == bookmarks
  claim every call in @calls.value { call.key == call.written.key() }

  keys = Set.of(bookmarks.map(written => written.key()))
  var positions = Map<Address, Size>()
  for at, pair in @pairs.value {
    if keys.has(pair.address) { positions[pair.address] = at }
  }

  @calls = Frozen.of(bookmarks.map(written => {
    key = written.key()
    Call { written, pair: positions.get(key), key }
  }))
}

pub fn Browser.set_ticks(edit self, saved: [Tick]) { @show_ticks(saved) }

// Stops showing a tick that may no longer be saved.
pub fn Browser.withdraw_tick(edit self, tick: Tick) {
  claim @ticks.value == (old @ticks).filter(other => other != tick)

  @show_ticks(@ticks.filter(other => other != tick))
}

fn Browser.show_ticks(edit self, shown: [Tick]) {
  claim @ticks.value == shown and @calls == old @calls and @total == old @total

  @ticks = Frozen.of(copy shown)
  @ticked = Frozen.of(ticks.holding(shown, @findings.value, @pairs.value, @this.week))
  @stakes = stakes.total(@findings.value, @listed.value, @ticked.value)
}

pub fn Browser.toggle_tick(edit self) {
  at = @listed.get(@selected_finding) else return
  finding = @findings[at]
  tick = ticks.tick_for(finding, @pairs[finding.pair], @this.week)
  @unsaved = marks.Change { mark: :tick(tick), is_marked: not @ticked.has(at) }
}

pub fn Browser.calls_within(self, trail: pay.Trail) -> Size {
  @calls.count(call => pay.is_within(call.key, trail))
}

pub fn Browser.toggle_bookmark(edit self) {
  at = @pair_in_hand() else {
    @notice = "A bookmark is for one kind of a worker's pay, so open down to that first."
    return
  }

  pair = @pairs[at]
  @unsaved = marks.Change {
    mark: :bookmark(pair.latest_line().written),
    is_marked: not @has_call(pair),
  }
}

pub fn Browser.has_call(self, pair: Pair) -> Bool { @calls.any(call => call.key == pair.address) }

pub fn Browser.toggle_calls(edit self) {
  @screen = match @screen {
    :level => :calls(:level)
    :findings => :calls(:findings)
    :calls(:level) => :level
    :calls(:findings) => :findings
  }
}

// Goes from the list of calls to the selected one's lines.
pub fn Browser.open_call(edit self) {
  call = @calls.get(@selected_call) else return
  if call.pair is none {
    @notice = "Neither file has this line now. Press b to remove its bookmark."
    return
  }

  @screen = :level
  @ways_back.clear()
  @go_to(call.key.trail(), none)
}

pub fn Browser.remove_call(edit self) {
  call = @calls.get(@selected_call) else return
  @unsaved = marks.Change { mark: :bookmark(call.written), is_marked: false }
}

// The list opens at its top, unless it was only behind the calls.
pub fn Browser.toggle_findings(edit self) {
  match @screen {
    :findings => @screen = :level
    :calls(:findings) => @screen = :findings
    :level | :calls(:level) => {
      (@selected_finding, @top_finding) = (0, 0)
      @screen = :findings
    }
  }
}

// Goes from the list of findings to the selected one's lines.
pub fn Browser.open_finding(edit self) {
  at = @pair_in_hand() else return
  @ways_back.push(Place {
    trail: @trail,
    cause: @cause,
    selected: @selected,
    selected_finding: @selected_finding,
    top: @top_finding,
  })

  @screen = :level
  @go_to(@pairs[at].address.trail(), none)
}

fn Browser.return_to(edit self, place: Place) {
  @go_to(place.trail, place.cause)
  @selected = place.selected
  @selected_finding = place.selected_finding
  @top_finding = place.top
  @screen = :findings
}

// Returns the position of the pair that's open or selected.
fn Browser.pair_in_hand(self) -> Size? {
  match @screen {
    :level => @pair_at_level()
    :findings => @findings[try @listed.get(@selected_finding)].pair
    :calls(_) => (try @calls.get(@selected_call)).pair
  }
}

fn Browser.pair_at_level(self) -> Size? {
  match @level() {
    none => @first_pair
    some(:kind) => @rows.get(@selected)?.first_pair
    else => none
  }
}

// Selects the row that has this key, or else the first.
fn Browser.go_to(edit self, take trail: pay.Trail, cause: Cause?, key: Str? = none) {
  @trail = trail
  @cause = cause
  @first_pair = first_within(@pairs.value, @trail)
  @total = drill.total(@pairs.value, @trail)
  @rows = Frozen.of(rows_within(@pairs.value, @trail, @cause))
  @listed = Frozen.of(stakes.within(@findings.value, @pairs.value, @trail))
  @stakes = stakes.total(@findings.value, @listed.value, @ticked.value)
  @selected = @rows.find_where(row => row.key == key) else 0
}

fn first_within(pairs: [Pair], trail: pay.Trail) -> Size {
  pairs.find_where(pair => pay.is_within(pair.address, trail))
    else panic("a run has lines, and a trail comes from a pair")
}

fn rows_within(pairs: [Pair], trail: pay.Trail, cause: Cause?) -> List<Row> {
  if drill.next_level(trail) is some(level) { drill.rows(pairs, trail, level, cause) } else { [] }
}
