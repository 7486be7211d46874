import ./helpers { joined, steps }

test "a schedule gives each step's place and duration, and what follows it" {
  schedule = Schedule.new(joined(steps([(100, 5), (-900, 7)])) + steps([(50, 9)]))
  places = [
    Place { channel: 4, number: 1, demand: Demand { current: 100, amount: 900 } },
    Place { channel: 4, number: 2, demand: Demand { current: -900, amount: 900 } },
    Place { channel: 4, number: 3, demand: Demand { current: 50, amount: 50 } },
  ]

  for index, place in places {
    expect schedule.place(4, index) == place
    expect schedule.after(place) == places.get(index + 1)
  }

  expect places.map(place => schedule.duration(place)) == [5ms, 7ms, 9ms]
  expect places.map(place => schedule.is_next_joined(place)) == [true, false, false]
  expect places.map(place => schedule.joined_after(place)) == [places[1], none, none]
}
