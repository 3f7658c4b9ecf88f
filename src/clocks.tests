import ./events { Kind }
import ./samples { event_at }

fn all_at(times: [Int], kind: Kind = :shot) -> List<Event> {
  times.map(seconds => event_at(seconds, kind))
}

test "landmarks that only one provider saw don't move the estimate" {
  found = estimate(all_at([100, 400, 900, 1500]), all_at([131, 250, 930, 1529]), :first)
  expect found == Estimate { offset_ms: 30_000, landmarks: 3 }
}

test "each half has its own offset" {
  arrow = [event_at(0, :kick_off), event_at(0, :kick_off, half: :second)]
  beacon = [event_at(12, :kick_off), event_at(-7, :kick_off, half: :second)]
  expect estimate(arrow, beacon, :first)?.offset_ms == 12_000
  expect estimate(arrow, beacon, :second)?.offset_ms == -7_000
  expect estimate(arrow, beacon, :extra_first) is none
}

test "only landmarks of the same kind and side are compared" {
  expect estimate(all_at([10], :pass), all_at([12], :pass), :first) is none
  expect estimate(all_at([10]), all_at([12], :corner), :first) is none
  expect estimate(all_at([10]), [event_at(12, :shot, :away)], :first) is none
}

test "there's no estimate if two offsets are as likely, or if most landmarks disagree" {
  expect estimate(all_at([100]), all_at([90, 300]), :first) is none
  expect estimate(all_at([0, 100, 350, 900, 2000]), all_at([5, 105, 520, 1330, 1700]), :first)
    is none
}

test "two different scrambles don't outvote the rest of the half" {
  arrow = all_at([0, 300, 700, 1200], :corner) + all_at([500, 501, 502])
  beacon = all_at([20, 320, 720, 1220], :corner) + all_at([900, 901, 902])
  expect estimate(arrow, beacon, :first) == Estimate { offset_ms: 20_000, landmarks: 4 }
}

type Shift = Int where -7200 <= it <= 7200
type Error = Int where -2 <= it <= 2

test "any offset is found, to within the providers' own errors" (shift: Shift, errors: [Error; 6]) {
  times = [0, 170, 410, 1000, 1830, 2600]
  seen = List.filled_by(times.size, i => times[i] + shift + errors[i])
  found = estimate(all_at(times), all_at(seen), :first) else panic("no estimate")
  expect found.landmarks == 6 and (found.offset_ms - shift * 1000).abs() <= 2000
}
