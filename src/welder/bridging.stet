// What a blind swing does, while the torch holds its line across a filled stretch of groove.

part of welder

// Takes the bridge that a blind swing has just begun or added to.
fn Welder.hold_line(edit self, bridge: Bridge) fails Fault {
  proved require @phase is :welding and bridge.to == @pass.swing_start

  // This bridge could never be recorded, however far the torch went on.
  if @record.would_leave_gap(bridge.from) { return @interrupt(:missed_overlap) }

  // A restart would be no use, since more bead would only fill more groove.
  if bridge.new_steps(@record.joined_weld(), @settings.steps_per_turn)
      > @settings.max_bridge_steps {
    fail :groove_lost
  }

  // No good swing will come if the seam ends over its own bead.
  if @would_finish_bead(bridge) and @record_bridge(bridge) {
    @enter(:burning_back)
  } else {
    @pass.bridge = bridge
  }
}

// Whether the burnback could begin, if this bridge were joined to the good weld.
fn Welder.would_finish_bead(self, bridge: Bridge) -> Bool {
  covered = @record.covered else return false
  bridge.from < bridge.to
    and covered.to <= bridge.to
    and @is_whole_bead(covered.extended_to(bridge.to))
}

// Returns false, and adds nothing, if the bridge would leave a gap behind it.
fn Welder.record_bridge(edit self, bridge: Bridge) -> Bool {
  proved require @phase is :welding

  @record.add_good_weld(bridge.from, bridge.to, bridge.measured)
}
