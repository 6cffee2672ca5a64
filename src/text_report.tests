test describe_regime {
  :off(:evaporating_high)           => "backup needed: off, evaporating too high"
  :off(:condensing_low)             => "backup needed: off, condensing too low"
  :off(:condensing_high)            => "backup needed: off, condensing too high"
  :unsolved(:beyond_compressor_map) => "unsolved: beyond the compressor map"
  :unsolved(:no_agreement)          => "unsolved: the parts don't agree"
  :unsolved(:impossible_cycle)      => "unsolved: impossible cycle, check the units"
}

test headline {
  :at(-5, :output)            => "Balance point: -0.5 °C. Below it the pump falls short, and backup is needed."
  :at(0, :envelope)           => "Balance point: 0.0 °C. Below it the compressor is off, and backup is needed."
  :at_or_below(12, :unsolved) => "Balance point: 1.2 °C or colder. Just below that is unsolved."
}

test changeover_line {
  :at(-5)         => "Economic changeover: -0.5 °C."
  :at_or_below(0) => "Economic changeover: 0.0 °C or colder."
  :never_pays     => "Economic changeover: none."
  :unknown        => "Economic changeover: unknown."
}

expect describe_range(Range { from: -2731, to: 10_000, regime: :no_demand }) == "any"
