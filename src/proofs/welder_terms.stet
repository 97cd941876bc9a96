// The terms that the claims about a Welder are written in. None of this ever runs.

part of welder

// What has to be true of a welder for it to be in a phase.
spec fn Welder.is_ready_for(self, phase: Phase) -> Bool {
  if @is_lifted and phase is not :cooling | :backing_up | :postflow | :finished { return false }

  has_struck = @record.passes().size > 0
  match phase {
    :checking_sensor => not has_struck and @record.has_room() and @record.covered is none
    :purging => @record.has_room()
    :cooling | :backing_up => has_struck and @record.has_room()
    :striking | :settling => has_struck
      and @record.latest_pass().good is none
      and @pass.filter.is_at_start()
      and @pass.weave.is_at_start()
      and @pass.bridge is none
      and not @pass.may_be_edge
    :welding => has_struck and (@pass.bridge is not some(bridge) or bridge.to == @pass.swing_start)
    :burning_back => has_struck and @is_bead_done()
    :postflow | :finished => @fault is not none or @is_bead_done()
  }
}

// Whether the tank is a whole overlap before the end of the good weld. If none is good yet, it has
// to be back at the first strike, where the spoiled bead begins.
internal spec fn Welder.has_backed_up(self) -> Bool {
  if @record.covered is some(covered) {
    return @position is some(position) and position <= covered.to - @settings.overlap_steps
  }

  first = @record.passes().first() else return true
  @position is some(position) and position <= first.struck_at
}

// The first position that the pass will have as good, if its current swing turns out well.
internal spec fn Welder.bead_start(self) -> Int {
  if @record.passes().last()?.good is some(good) { return good.from }
  min(@pass.bridge?.from else @pass.swing_start, @pass.swing_start) + 1
}

// Whether a position is in the bridge that's waiting to be recorded.
internal spec fn Welder.is_bridging(self, position: Int) -> Bool {
  @pass.bridge is some(bridge) and bridge.from <= position < bridge.to
}

// The pass's state, as the model of bridges has it.
internal spec fn Welder.trail(self) -> Trail {
  Trail {
    swing_start: @pass.swing_start,
    allows_edge: @pass.may_be_edge,
    blind_from: @pass.bridge?.from,
  }
}

internal spec fn Welder.has_short_bridge(self) -> Bool {
  @trail().is_short(@record.joined_weld(), @settings)
}

// A blind swing doesn't steer, and nor does the good swing that ends a bridge. A step only becomes
// good in a good swing, in the bridge just before one, or in a bridge that closes the seam, and
// neither bridge may have too many new steps.
internal spec fn Welder.kept_blind_rules(
  self,
  before: Welder,
  trail: Trail,
  swing: Swing?,
  end: Int,
) -> Bool {
  is_blind = trail.is_blind(swing, end, @settings)
  ends_bridge = trail.blind_from is not none and trail.is_good(swing, end, @settings)
  next = trail.after(swing, end, @settings)
  is_rejoined =
    trail.is_good(swing, end, @settings) and trail.is_short(before.record.joined_weld(), @settings)
  is_closed = is_blind
    and next.is_short(before.record.joined_weld(), @settings)
    and @phase is :burning_back
    and @record.is_closed(@settings.overlap_steps)

  (not (is_blind or ends_bridge) or @center == before.center) and every at: Int {
    if @record.is_good_at(at) and not before.record.is_good_at(at) {
      is_rejoined and (trail.spans(at) or trail.swing_start <= at < end)
        or is_closed and next.spans(at)
    }
  }
}

// Of a sample taken with the arc on. An interruption, and nothing else, lifts the torch, which then
// needs its whole time to come down.
internal spec fn Welder.kept_lift_rules(self, before: Welder) -> Bool {
  wait = if @is_lifted {
    OnDelay.new(@settings.periods(@settings.lower_ms))
  } else {
    before.lowering
  }

  @is_lifted == (@record.is_interrupted() and @settings.lift_um > 0)
    and @lowering == wait
    and (@phase.arc is :off or not @record.is_interrupted())
}

// Whether the samples since `before` have neither moved the torch nor been kept to steer it later.
internal spec fn Welder.ignored_sample(self, before: Welder) -> Bool {
  @center == before.center
    and (@pass.filter.voltages == before.pass.filter.voltages or @pass.filter.voltages.is_empty())
}
