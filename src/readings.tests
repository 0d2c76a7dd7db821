const absent: Reading = :seen(0b001)
const small: Reading = :seen(0b010)
const large: Reading = :seen(0b100)
const small_or_large: Reading = :seen(0b110)

test "the state that most researchers saw wins" {
  expect merge([small, absent, small]) == small
  expect alternatives([small, absent, small, absent, small]) == [absent]
}

test "a tie becomes uncertainty, and each side is an alternative" {
  expect merge([small, large]) == small_or_large
  expect alternatives([small, large]) == [small, large]
}

test "an uncertain reading supports each of its states" {
  expect merge([small_or_large, large]) == large
  expect merge([small_or_large, large, absent]) == large
  expect alternatives([small_or_large, large]) == [small_or_large]
}

test "a feature is missing unless most of those who scored it saw it" {
  expect merge([]) == :missing
  expect merge([:missing, absent]) == :missing
  expect merge([:missing, :missing, absent]) == :missing
  expect merge([:missing, absent, absent]) == absent
  expect alternatives([:missing, absent, absent]) == [:missing]
}

test "missing isn't a vote for the first state" {
  expect merge([:missing, large, small]) == small_or_large
}

test "researchers who agree have no dispute" (reading: Reading) {
  readings = List.filled(each(1..=3), reading)
  expect merge(readings) == reading
  expect alternatives(readings).is_empty()
}

test "the order of the researchers doesn't matter" (readings: List<Reading>) {
  expect merge(readings.reversed()) == merge(readings)
}
