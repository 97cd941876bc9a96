// Proves what a blind swing may do, with the blind swings and the bridges of a whole weld worked
// out afresh from the swings that the filter measured.

part of proved

// Whatever a new welder is given, no blind swing moves the weave's center, and nor does the good
// swing that ends a bridge. A step only becomes good as part of a good swing, or of a short enough
// bridge that ended in one or closed the seam.
pub fn blind_swings_keep_the_rules(settings: Settings, readings: [Reading]) -> ProofOnly<Bool>
    fails SettingsError {
  proved require settings.error() is none
  claim succeeds and result

  var welder = Welder.new(settings)
  spec var trail = Trail { swing_start: 0 }
  spec var has_held = true
  for reading in readings {
    invariant if welder.phase is :welding { trail == welder.trail() and welder.has_short_bridge() }

    spec before = welder
    spec swing = if welder.phase is :welding { swing_ended_by(welder, reading) } else { none }
    step_with_bridge_facts(edit welder, reading)
    spec end = welder.position else 0
    spec has_held = has_held and welder.kept_blind_rules(before, trail, swing, end)
    spec trail = if before.phase is :welding {
      trail.after(swing, end, settings)
    } else {
      Trail { swing_start: end }
    }
  }

  proof_only(has_held)
}

// The law above keeps a Trail of its own. This shows that one sample changes the welder's state as
// it does that model, so the loop needn't look at how a swing is judged or recorded.
fn step_with_bridge_facts(edit welder: Welder, reading: Reading) {
  spec before = old welder
  spec settings = before.settings
  spec swing = if before.phase is :welding { swing_ended_by(before, reading) } else { none }
  proved require welder.phase is not :welding or welder.has_short_bridge()
  claim welder.settings == settings
  claim welder.kept_blind_rules(before, before.trail(), swing, welder.position else 0)
  claim if welder.phase is :welding { welder.has_short_bridge() }
  claim if welder.phase is :welding {
    welder.position is some(end)
      and welder.trail()
        == if before.phase is :welding {
          before.trail().after(swing, end, settings)
        } else {
          Trail { swing_start: end }
        }
  }

  _ = welder.step(reading)
  prove if swing is none { welder.center == before.center }
  prove if swing is none { welder.record.joined_weld() == before.record.joined_weld() }
}
