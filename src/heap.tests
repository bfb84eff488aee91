const x = Key.name("x")
const clock = Origin.of(:entropy("clock"))

fn number(n: Int) -> Value { Value.of(:constant(:integer(n))) }

// A heap with one frame, whose x is 1.
fn one_frame() -> (Heap, Id) {
  var heap = Heap.new()
  id = heap.create(0, :frame, 1)
  heap.write(id, x, number(1), true, 2)
  (heap, id)
}

test "only a certain write replaces a value" {
  (start, id) = one_frame()
  var heap = copy start
  heap.write(id, x, number(2), true, 3)
  expect heap.read(id, x) == number(2)
  heap.write(id, x, number(3), false, 4)
  expect heap.read(id, x) == number(2).plus(number(3))
  expect not start.covers(heap)
}

test "what two paths wrote differently depends on what chose between them" {
  (start, id) = one_frame()
  var left = copy start
  left.write(id, :name("y"), number(2), true, 3)
  left.join(start, clock, 4)
  expect left.read(id, x) == number(1)
  expect left.read(id, :name("y"))
    == Value { things: [:constant(:integer(2)), :absent], origin: clock, is_number: true }
  expect left.read(id, :name("y")).present() == number(2)
}

test "a test's two outcomes add up to the value that was tested" {
  (start, id) = one_frame()
  either = number(1).plus(Value.nothing())
  var yes = copy start
  yes.write(id, x, either, true, 3)
  var no = copy yes
  yes.narrow(id, x, number(1).things, 4)
  no.narrow(id, x, Value.nothing().things, 5)
  yes.join(no, clock, 6)
  expect yes.read(id, x) == either
}

test "a turn's objects join the older ones, unless nothing leads to them" {
  (start, frame) = one_frame()
  var heap = copy start
  for turn in 1..=2 {
    now = turn * 10
    kept = heap.create(1, :frame, now + 1)
    dropped = heap.create(2, :frame, now + 2)
    heap.write(kept, x, number(turn), true, now + 3)
    heap.write(frame, x, Value.object(kept), true, now + 4)
    expect heap.age(now, now + 5) == [kept]
    expect not heap.has(kept) and not heap.has(dropped)
  }

  older = Id { site: 1, is_older: true }
  expect heap.read(frame, x) == Value.object(older)
  heap.write(older, x, number(3), true, 30)
  expect heap.read(older, x) == number(2).plus(number(1)).plus(number(3))
}

test "a long table of constants becomes plain data, and keeps its None" {
  var value = Value.nothing()
  for n in 0..20 { value.add(number(n)) }
  expect value.things == [:constant(:nothing), :plain]
}
