const rate = 16_000

fn listen(edit synth: Synth, milliseconds: Int) -> List<F64> {
  var heard = List<F64>()
  for _ in 0..milliseconds {
    var block = List.filled(rate / 1000, F32(0.0))
    synth.fill(edit block)
    heard.append(block.map(sample => F64(sample)))
  }

  heard
}

fn playing(pitches: [Pitch], pressure: Int) -> Synth {
  var synth = Synth(F64(rate))
  synth.play(Sound { pitches, pressure })
  _ = listen(edit synth, 200)
  synth
}

fn peak(samples: [F64]) -> F64 {
  var highest = 0.0
  for sample in samples { highest = max(highest, sample.abs()) }
  highest
}

// How much of one frequency the samples have.
fn strength(samples: [F64], hertz: F64) -> F64 {
  var across = 0.0, up = 0.0
  for i, sample in samples {
    angle = tau * hertz * F64(i) / F64(rate)
    across += sample * angle.cos()
    up += sample * angle.sin()
  }

  (across * across + up * up).sqrt()
}

test "A4 and C5 are at 440 and 523 hertz, and not beside or below them" {
  var synth = playing([69, 72], 50)
  heard = listen(edit synth, 500)
  expect strength(heard, each(440.0, 523.25))
    > 10.0 * strength(heard, each(220.0, 415.3, 466.2, 554.4))
}

test "more pressure is louder" {
  var soft = playing([69], 30), loud = playing([69], 75)
  expect peak(listen(edit loud, 500)) > 2.0 * peak(listen(edit soft, 500))
}

test "there's complete silence a tenth of a second after the bellows stop" {
  var synth = playing([60, 64, 67], 100)
  expect peak(listen(edit synth, 50)) > 0.1
  synth.play(Sound {})
  _ = listen(edit synth, 100)
  expect peak(listen(edit synth, 100)) == 0.0
}

test "a note that's struck again has a gap before it" {
  var synth = playing([69], 50)
  synth.strike_again()
  _ = listen(edit synth, 30)
  gap = peak(listen(edit synth, 5))
  expect peak(listen(edit synth, 100)) > 10.0 * gap
}

test "a new note doesn't wait for that gap" {
  var synth = playing([69], 50)
  synth.strike_again()
  synth.play(Sound { pitches: [72], pressure: 50 })
  _ = listen(edit synth, 30)
  expect peak(listen(edit synth, 5)) > 0.1
}
