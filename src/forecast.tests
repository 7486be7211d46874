import ./helpers { steps }

const patient = Settings { patience: 1h }
const most = Int.max_value()

test "empty programs have figures of 0" {
  expect make([[]], 5, patient).report().lines() == [
    "channel 1: ended 0.000 ms, waited 0.000 ms, charge 0 nC, planned 0 nC",
    "supply: peak 0 uA, no waits from 0 uA",
  ]
}

test "the net charge includes part of a cut-off pulse, and is rounded toward zero" {
  // The last pulse is cut off after 70,185 µs, so the cell gets 1,001 - 70,255.185 nC.
  sign = each(1, -1)
  programs = [steps([(1001 * sign, 1), (-1001 * sign, 500)])]
  expect make(programs, 2000, Settings { patience: 1s, cutoff: 60 }).report().lines()[0]
    == "channel 1: ended 71.185 ms, waited 0.000 ms, charge {-69_254 * sign} nC, "
      + "planned {-499_499 * sign} nC"
}

test "a pulse that can't begin needs its current for an instant, and later steps need none" {
  programs = [steps([(100, 10)]), steps([(-5000, 10), (9000, 10)]), steps([(200, 1)])]
  forecast = make(programs, 10_000, Settings { patience: 1s, cutoff: 20 })
  expect forecast.peak == 5100 and forecast.no_waits_from == 5100
  expect forecast.totals[1] == Totals {}
}

test "ten years at one amp on every channel is exact" {
  programs = List.filled(8, steps([(-1_000_000, 315_576_000_000)]))
  lines = make(programs, 1_000_000, Settings { patience: 1_000_000h }).report().lines()
  expect lines[7]
    == "channel 8: ended 2524608000000.000 ms, waited 2209032000000.000 ms, "
      + "charge -315576000000000000 nC, planned -315576000000000000 nC"
  expect lines[8] == "supply: peak 1000000 uA, no waits from 8000000 uA"
}

test "the largest current for the longest time is exact" {
  expect make([steps([(most, 1_152_921_504_606_846)])], most, patient).report().lines() == [
    "channel 1: ended 1152921504606846.000 ms, waited 0.000 ms, charge 10633823966279317980066427007374722 nC, "
      + "planned 10633823966279317980066427007374722 nC",
    "supply: peak {most} uA, no waits from {most} uA",
  ]
}

test "a time or a figure that's too large is refused" {
  half = steps([(1, 600_000_000_000_000)])
  expect make([half, half], 1, Settings { patience: 300_000_000h }) fails TooLarge.time
  expect make([steps([(1, most)])], 0, patient) fails TooLarge.unhindered_time
  expect make([steps([(most, 1)]), steps([(1, 1)])], 1, patient) fails TooLarge.unhindered_limit
  expect make([steps(List.filled(3, (most, most)))], 1, Settings {
    patience: 0s,
    cutoff: 1,
  }) fails TooLarge.planned_charge
}

test "a step that's too long for the clock is rehearsed if it's cut off" {
  expect make([steps([(1000, most)])], 1000, Settings { patience: 0s, cutoff: 60 }).totals
    == [Totals { ended: 69_314us, picocoulombs: 69_314_000 }]
}
